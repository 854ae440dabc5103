# Accessible Holiday Altered

This library decides what travelers are owed when a booked holiday's suppliers change. Another hotel
room can be a small change for one traveler and the end of the trip for a wheelchair user, so it
judges each substitute against the access needs that were confirmed in writing.

A holiday specialist enters the booking, its needs, the contract's terms and the suppliers' notices
in one **dossier**. The library classifies each change, follows it to the services that depend on
it, and prices traveling and canceling. It also compares any offers that could save the holiday. A
small command reads a dossier in JSON and prints the answer.

To get started, read [Running it](#running-it) and [Writing a dossier](#writing-a-dossier). Before
you rely on an answer, read [Limits](#limits) and
[What's proved, and what's tested](#whats-proved-and-whats-tested).

## Running it

Save this dossier as trip.json. Maya needs a door of at least 850 mm, and the hotel has replaced her
room with one whose door is 780 mm.

```json
{
  "assessed_on": "2027-05-01",
  "booking": {
    "reference": "AH-1", "currency": "GBP", "departure": "2027-06-12", "paid": 500,
    "services": [
      {
        "id": "flight", "kind": "travel", "price": 600, "places": ["Gatwick", "Faro"],
        "period": {"starts": "2027-06-12T08:00:00+01:00", "ends": "2027-06-12T11:00:00+01:00"}
      },
      {
        "id": "hotel", "kind": "stay", "price": 1150, "places": ["Hotel Mar"],
        "period": {"starts": "2027-06-12T14:00:00+01:00", "ends": "2027-06-19T10:00:00+01:00"},
        "needs": [
          {"traveler": "Maya", "feature": "door_width_mm", "must_be": {"at_least": 850},
           "confirmed_in": "letter of 4 January"}
        ]
      }
    ]
  },
  "terms": {
    "main_services": ["travel", "stay"], "max_shift_minutes": 720, "max_downgrade_percent": 20,
    "max_price_increase_percent": 8, "cancellation_fee_percent": 50
  },
  "changes": [
    {
      "service": "hotel", "notified": "2027-04-28",
      "what": {"substitution": {
        "worth": 1150, "places": ["Hotel Mar"], "survey": {"measurements": {"door_width_mm": 780}}
      }}
    }
  ]
}
```

Then build the command in this folder, and give it the file.

```sh
stet build src/holiday-altered/main.stet -o tmp/holiday-altered
tmp/holiday-altered trip.json
```

It prints this report.

```text
Booking AH-1, departing 2027-06-12, assessed on 2027-05-01
Original price: 1,750.00. Paid: 500.00. Amounts are in GBP.

Changes
  1. 2027-04-28 hotel, substituted: a confirmed access need is lost
     Maya needs door_width_mm of at least 850 (letter of 4 January): not met, at 780
     Loses: hotel

Services
  flight: usable
  hotel: the substitute isn't known to be suitable, 1,150.00 off
     Lost: Maya needs door_width_mm of at least 850 (letter of 4 January)

Price increases total 0.00, within the limit of 140.00.

Options
  Travel without: hotel
     Price reduction: 1,150.00. Increases: 0.00. New price: 600.00.
     Still to pay: 100.00.
  Cancel without a fee
     Because a confirmed access need is lost: hotel
     Because a main service is lost: hotel
     Refund: 500.00.
```

With `--json` it prints the same assessment as JSON, and with no file it reads standard input. It
exits with 1 for a mistake in the dossier, 2 for a wrong option or an unreadable file, and 3 if the
output can't be written.

[examples/algarve.json](examples/algarve.json) is a fuller dossier, in which a flight is an hour
late for a step-free transfer. Beside it are [its report](examples/algarve.txt) and
[its JSON](examples/algarve.assessment.json).

### Calling it from Stet

Run `stet add DIR travel/holiday_altered` in your project, with this folder as DIR. Then build or
decode a `Dossier` and call `assess`, which reads no files and no clock.
[holiday_altered.stet](holiday_altered.stet) lists the types.

```stet
import json
import travel/holiday_altered { Amount, Dossier, assess }

pub fn refund_on_canceling(text: Str) -> Amount {
  assess(json.decode_strict<Dossier>(text)).options.cancel.settlement.refund
}
```

## Writing a dossier

Amounts, measurements and percentages have up to two decimal places, and times have an offset from
UTC. An unknown field is refused, and so are the mistakes that [NOTES.md](NOTES.md#mistakes) lists.

**The day.** `assessed_on` is the day on which the traveler would cancel, which sets the fee.

**The booking** has a `reference`, a `currency`, a `departure` date, what's been `paid`, and the
`services`. Each service has an `id`, a `kind`, a `price`, its `places` and its `period`. The kind
is `travel` for a journey such as a flight, or else `stay`, `transfer` or `excursion`. The original
price is the sum of the services' prices.

**Needs.** A service may have `needs`. Each gives the `traveler`, the `feature`, the document that
it's `confirmed_in`, and what it `must_be`, which is `{"at_least": 850}`, `{"at_most": 15}` or
`"provided"`. Put the unit in the feature's name, as in `door_width_mm`. Enter a range as two needs
for the same feature, one with `at_least` and one with `at_most`. One need with both is refused.

**Dependencies.** A service may list others that it `depends_on`. Each entry names the other
`service`, and its `timing` says whether this one is `after`, `before` or `during` it, or at
`any_time`. `same_place` says whether the two need a place in common. It may also give
`gap_minutes`, the least time to spare, and for `after` or `before` it may give `max_wait_minutes`,
the longest wait.

Enter each journey as `after` the one before it, with a `gap_minutes` of at least 1. Otherwise two
journeys can use up the stay between them without losing each other, as [Limits](#limits) explains.
Set `same_place` to false there, or another airport out loses the flight home. As with any
dependency, losing one journey then loses the later ones too. So a flight home has this:

    "depends_on": [{"service": "flight", "timing": "after", "gap_minutes": 1, "same_place": false}]

**The terms** list the kinds of service that are `main_services`. `max_shift_minutes` and
`max_downgrade_percent` say how far one of those may change, and `max_price_increase_percent` limits
all the increases together. Exactly reaching a limit gives no right to cancel, but passing it does.
The fee is `cancellation_fee_percent`, until any of the `late_cancellation_fees` applies, such as
`{"within_days": 14, "percent": 100}`. The terms may also give `days_to_answer`, a whole number from
1 to 365.

**The changes** are the suppliers' notices. Each names a `service`, the date it was `notified`, and
`what` it is: `"withdrawal"`, `{"price_increase": 45}`, `{"new_times": {…}}` with a period, or
`{"substitution": {…}}`.

A substitution gives what the substitute is `worth`, its `places`, and a `survey` such as
`{"measurements": {"door_width_mm": 900}, "facilities": {"step_free": true}}`. Give its `worth` for
the booked length, since a stay or an excursion that's also shortened is reduced again from that.
Whatever the survey leaves out or gives as `null` is unknown, and a need that's unknown counts as
lost until the answer is supplied.

A dossier may also have `offers`, which [Offers](#offers) describes.

## Reading the answer

A service is **lost** if it's withdrawn, its substitute isn't known to meet each of its needs, it no
longer connects with a service that it depends on, a journey keeps the traveler from it, or it
depends on one that's lost. Any other service is `usable`.

Each change gets one of four classes.

| A change is | If |
|-|-|
| `access_lost` | It loses a service that has a confirmed need. |
| `significant` | It loses a main service, moves one to another place, shifts or downgrades one by more than the terms allow, or is an increase that leaves the running total over the limit. |
| `superseded` | A later notice has replaced it, or it gives new times to a service that's withdrawn. |
| `minor` | None of those apply. |

The traveler may **travel** without the lost services, which aren't paid for, and with a reduction
for any cheaper substitute or shortened stay or excursion. No increase is charged on a service whose
substitute stands, whichever was notified first, though it counts toward the limit.

Or they may **cancel**. That's free after an `access_lost` or `significant` change, unless the right
has lapsed. Otherwise it costs the contract's fee, which is a share of the original price less the
reductions, without the increases. If the fee is more than was paid, the rest is owed.

## The finer rules

[NOTES.md](NOTES.md) has the rules that must always hold, and the small ones that aren't given here.

### Substitutes and times

A substitute keeps the service's current times. But a withdrawal supersedes all earlier new times
for its service, for good, so a later substitute has the booked times unless new ones were given
after the withdrawal. New times alone don't bring back a withdrawn service.

### Connections

Two services **no longer connect** if:
- There's less time to spare than `gap_minutes`.
- The wait between them is longer than `max_wait_minutes`. If that's left out, a transfer that's
  `after` or `before` anything but a stay may wait 180 minutes longer than as booked, and any other
  wait has no limit.
- They need the same place, and have fewer places in common than as booked. A place that's listed
  twice counts once.

### Time away

A journey that now ends later keeps the traveler **away** from its booked end until its new one. One
that now starts earlier keeps them away from its new start until its booked one. A withdrawn journey
does neither, and no dependency has to be entered. Time away is worked out for each service, so
moving a whole holiday takes nothing from it:
- A late end counts only against a service that was booked to end after that journey's booked end.
  If both ends of the service have moved later, the time away begins later by the smaller move.
- An early start counts only against a service that was booked to start before that journey's booked
  start. If both ends of the service have moved earlier, the time away stops earlier by the smaller
  move.

A journey that isn't withdrawn **keeps the traveler from** a service in these cases, whichever of
the two has moved:
- It's an excursion, a transfer or another journey, and overlaps a time away.
- It's an excursion or a transfer, and overlaps the journey itself, which it didn't as booked.
- It's a stay, and lies wholly within a time away.
- It's a stay that the journey leads to, and the journey now ends at or after the stay's end. Or the
  journey leads from it, and now starts at or before the stay's start. Neither counts if it was so
  as booked.

Just touching isn't overlapping. The service is `disconnected` from that journey, and the loss is
followed and blamed like any missed connection.

A journey **leads to** a stay if its booked middle is earlier than the stay's, and otherwise **leads
from** it. One that's booked inside the stay, more than 24 hours from both ends, does neither.

A stay that isn't lost is shortened by every hour that any journey keeps the traveler away, each
counted once. That alone gives no right to cancel. Even if nothing is left, the stay is `usable`,
and an offer that uses it up can be `open`, though the stay has a confirmed need.

### The time to answer

If the terms have `days_to_answer`, the **last day** is that many days after the latest `notified`
date. Any notice starts the time again, however small, and an offer doesn't. After that day the
right to cancel without a fee has **lapsed**, and canceling costs the usual fee for `assessed_on`.
Classes, grounds, the cost of traveling and the offers stay as they are.

**Three rights never lapse:** those after a confirmed access need is lost, after a main service is
lost, and after increases that together pass the limit. With any of them, there's no last day.

After a move, a shift or a downgrade alone, the cancellation has the last day as `answer_by`. With
14 days to answer a notice of 10 April, the report says this up to 24 April:

      Cancel without a fee
         Answer by 2027-04-24.
         Because a main service is downgraded by more than the contract allows: hotel
         Refund: 1,500.00.

On the day after, it says this:

      Cancel for a fee of 875.00 (50%)
         The time to cancel without a fee ended on 2027-04-24.
         Refund: 625.00.

### Offers

An offer is a replacement that the traveler hasn't accepted. It has an `id` and its `changes`, and
may have an `open_until` date and a `goodwill` amount. Each change names a `service` and `what` is
offered, which is a substitution or new times. In [examples/offers.json](examples/offers.json), the
hotel is withdrawn and there are six offers. This is one of them:

```json
"offers": [
  {
    "id": "annex", "open_until": "2027-05-08", "goodwill": 50,
    "changes": [
      {"service": "hotel", "what": {"substitution": {
        "worth": 1000, "places": ["Hotel Mar"],
        "survey": {"measurements": {"door_width_mm": 900, "shower_step_mm": 10}}
      }}}
    ]
  }
]
```

[Its report](examples/offers.txt) gives each open offer just before canceling, and ends with the
offers that can't be taken, and why.

      Take offer annex
         Replaces hotel with one worth 1,000.00, at Hotel Mar
            Maya needs door_width_mm of at least 850 (letter of 4 January): met, at 900
            Maya needs shower_step_mm of at most 15 (e-mail of 6 January): met, at 10
         Restores: transfer, hotel, boat
         Open until 2027-05-08.
         Goodwill: 50.00, which is part of the price reduction.
         Price reduction: 200.00. Increases: 0.00. New price: 1,800.00.
         Still to pay: 300.00.

An offered substitute has the times of any notice that no withdrawal follows, unless the offer gives
its own. The report shows a notice's times after "Replaces", as in
`Runs from 2027-06-12 13:00 UTC, until 2027-06-15 09:00 UTC`. In Stet, the offer's `inherited_times`
returns them.

Each offer is judged alone, by all the rules above, as if its changes were notified on `assessed_on`
and listed last. It **works** if every service that it changes is then usable, and it loses no
usable service that has a confirmed need. Its `verdict` is the first of these that applies.

| An offer is | If |
|-|-|
| `expired` | `assessed_on` is after `open_until`. |
| `open` | It works. |
| `unverified` | It would work if its own substitutes met each need that they're unknown for. |
| `unsuitable` | None of those apply. |

An open offer costs what traveling would with its changes, less its goodwill, down to nothing. Open
offers come first, and are ranked by fewest lost needs, then fewest lost services, then lowest cost,
and then as entered. The others follow as entered. A cancellation fee is never more than the
cheapest open offer costs, and offers change nothing else in the assessment.

Each of the assessment's `offers` has its `id` and `verdict`, the services that it `restores` and
`loses`, the `need_checks` of its own substitutes, the `services` as they'd be with it and, only if
it's open, `travel`. In Stet, the assessment's `offer_lowering_fee()` names any that lowers the fee.

## Limits

A dossier doesn't say everything about a holiday, so in these places the rules have to guess.

- **The 180 minutes** take no account of how long this traveler can wait. Without
  `max_wait_minutes`, an onward flight or an excursion can be days after what it follows and still
  be usable, and so can a transfer that depends only on a stay.
- **Places are only counted,** since a dossier doesn't say where two services meet or in what order
  they visit their places. A boat that still lists the marina, but now ends elsewhere, keeps its
  van. One that drops a shared stop loses the van, even if they'd have met at another.
- **Time away** takes a late end for an arrival and an early start for a departure, wherever the
  journey goes. A late transfer or a withdrawn flight takes nothing from a stay, and nor does the
  way from the airport.
- **Which way a journey leads** goes by its times, and not its places. A day trip by `travel` within
  24 hours of either end of a stay is taken for the way there or back. A real arrival or departure
  that's more than 24 hours inside the stay, or on the wrong side of its middle, isn't. A stay
  that's left with a minute is kept, with its needs, and nights after the flight home are still paid
  for.
- **Everyone is taken to be on every journey.** If a party flies on two planes, a delay to the one
  that lands first can lose the other. A transfer or an excursion that overlapped a journey as
  booked may overlap it by any amount. One that's moved to before the flight out or after the flight
  home is only lost by a dependency or a time away. A journey that's moved onto an unchanged one is
  kept, and it's the unchanged one that can be lost.
- **A service that moves** is taken to move with the journeys around it, so a journey is excused as
  far as the stay has moved. If a stay moves a day later, any journey can be up to a day late and
  take nothing from it. That goes even for a ferry in mid-stay that's late for its own reasons,
  though the traveler may really lose those hours. If just one end of the stay moves, no time away
  is excused.
- **Two journeys can use up a stay** without losing it. Unless each journey is entered as `after`
  the one before, with a gap, an offer can be `open` though its journey onward leaves just as the
  one before it arrives. Even then, a late journey in the middle of a stay can help to use it up.
- **An increase on a substitute** is taken to be its cost, so it's waived even if it had another
  cause, such as a tax, or the traveler asked for the upgrade.
- **The departure** may be a day either side of the earliest service's date in UTC, to allow for
  time zones. So a slip of one day isn't caught, and can change the fee at the edge of a late fee's
  band.

## What's proved, and what's tested

These are proved of `assess`, for every dossier, as long as memory and time don't run out. The
claims are at the top of that function, in [src/assessment.stet](src/assessment.stet), under the
same headings as here. Those about particular dossiers, or that compare assessments, are in
[src/assessment_guarantees.stet](src/assessment_guarantees.stet).

Here, "lost" and "time away" mean just what the rules above say. It isn't proved
that a traveler can really use whatever is called usable, or can't use what's called lost. A stay
that's moved or cut short keeps its needs, even for nights when the traveler has no room, unless
that loses it by those rules. An offer that does this can be `open`. The other [limits](#limits)
apply too.

**Refusals**
- It always ends, without a panic. It refuses a dossier with one of the mistakes that NOTES.md
  lists, and answers any other.

**Losses**
- A service is lost if the latest notice about its supply withdraws it, or offers a substitute that
  fails a confirmed need or is unknown for one. So is a service that misses a connection, by too
  little time, too long a wait or too few places in common. So is one that a journey keeps the
  traveler from, and everything that depends on a lost service.
- Whatever was booked for after a journey, other than a stay, is lost if it now starts before the
  journey ends, unless it was brought forward itself or the journey is withdrawn. The same goes the
  other way round, for what was booked before a journey and wasn't put back.
- A stay is lost if the traveler was to arrive no later than 24 hours into it, or than its middle if
  that's sooner, and that journey now ends at or after the stay's end and isn't withdrawn. The same
  goes the other way round, for leaving.
- Nothing else is lost, and the reason that's given for a loss is true. Following the reasons always
  leads to a service that was withdrawn, is unsuitable, missed a connection or was ruled out by a
  journey.
- The needs that are named as lost are those that an unsuitable substitute isn't known to meet, or
  else all of a lost service's needs.
- If every service moves by the same time, and there's no other notice, nothing is lost or reduced,
  and traveling costs the original price.

**The right to cancel**
- Losing a service with a confirmed need allows free cancellation, on any day and whatever the
  terms. So does losing a main service, and so do increases that together pass the contract's share
  of the original price, charged or not.
- A main service that's moved, or shifted or downgraded by more than the terms allow, also allows
  it, but that right can lapse. Nothing else makes canceling free.
- `answer_by` is given just when the terms have `days_to_answer` and the traveler's only right is
  one that can lapse. It's that many days after the latest notice, and is left out if that's after
  the year 9999. Canceling is free up to and including that day, and not after it.
- Having `days_to_answer` takes away no right until the last day has passed, and never changes what
  traveling costs.
- A free cancellation refunds all that was paid, and leaves nothing to pay.

**Each change**
- A notice is `superseded` just when a later one replaces it, or it gives new times to a withdrawn
  service. A withdrawal replaces earlier new times, and a later substitute doesn't get them back.
- A substitute that stands is checked against each need, and a check only says `met` if the survey
  shows it. If one fails or is unknown, the change is `access_lost`.
- Every service in a change's `loses` is lost. The change's class follows the table of classes,
  taking that list as what it loses.
- After an `access_lost` change, canceling is free. After a `significant` one, it's free unless the
  time to answer has run out, and then `answer_by` is given.

**Money**
- A lost service's whole price is taken off, and no increase on it is charged. Any other costs
  what it's now worth, up to its booked price, with a stay shortened by time away as above. Its own
  increases are added, unless it's a substitute or a stay with no time left.
- A substitute never costs more than the booked price, or more than it's worth, even with increases.
- If a journey leaves the traveler only part of the hours that were booked for a stay, they pay at
  most that part of its price, before increases. Hours added by the stay's new times count as left.
- Traveling is offered if any service is usable, and leaves out those that aren't.
- A fee is at the contract's rate for the day, on the original price less the reductions, or is what
  the cheapest open offer costs, if that's less.
- For each option, what was paid, less the refund, plus what's still to pay, is its cost. Canceling
  never costs more than traveling.

**Offers**
- Each is judged once, and its `services` are just what they'd be if its changes had been notified.
  It's `expired` or `open` just when the table of verdicts says, and names the services that it
  restores and loses.
- An open offer loses no need that the traveler still has, and each of its substitutes is known to
  meet every need of the service that it replaces.
- Each open offer costs what traveling would with it, less its goodwill, down to nothing. No other
  offer is priced. The money adds up for each, and canceling never costs more than any of them.
- Open offers come first, in order of lost needs, lost services and cost.
- Being made offers doesn't change the assessment's `services`, the right to cancel, `answer_by` or
  the cost of traveling, and never makes canceling cost more.

The proofs stop there. Each of these statements is only tested:

- The right change is blamed for a missed connection, or for what a journey keeps the traveler from,
  and a change's `loses` is complete. So a delay that loses a step-free transfer is proved to allow
  free cancellation, but it's only tested that the delay is the change that's called `access_lost`.
- An offer that doesn't work is rightly called `unverified` or `unsuitable`. An offer's
  `need_checks` are right, and its `restores` and `loses` are in the booking's order. Offers that
  tie or can't be taken stay as entered, and the right one is named for lowering the fee.
- `days_to_answer` changes nothing else in an assessment, down to its last field.
- `inherited_times`, and so the report, gives the times that an offered substitute is priced by.
- A refusal names the right mistake, in the right words.
- The command reads the JSON, prints the report or the JSON, and exits with the right code.

Losses, rights, last days, costs, classes, blame and offers are also compared with a plain model, on
generated terms and holidays of four services. The limits on single values, such as that a period
ends after it starts, are checked at run time, when a dossier is read or built. Nothing can check
that a dossier is true to the booking, so a need or a dependency that isn't entered isn't protected.

## Speed

Time grows with the square of a dossier's size. One with 2,000 services and 4,000 changes takes
about a fifth of a second. Each offer has the services judged again, or twice if it has an unknown,
so 200 offers on 2,000 services take about five seconds. On two services, 10,000 take under a tenth
of a second.
