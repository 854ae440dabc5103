# Accessible Holiday Altered

A library, with a small command, that decides what travelers are owed when a booked holiday's
suppliers change. It judges each substitute against the access needs that were confirmed in
writing, follows each change to the services that depend on it, totals the price increases, and
prices the traveler's options.

## Running it

    stet build
    tmp/main examples/algarve.json           # a report, as in examples/algarve.txt
    tmp/main --json < examples/algarve.json  # the same assessment as JSON

In that example, a flight is an hour late for a step-free transfer, and the report ends:

    Options
      Travel without: transfer
         Price reduction: 150.00. Increases: 45.00. New price: 1,895.00.
         Still to pay: 395.00.
      Cancel without a fee
         Because a confirmed access need is lost: transfer
         Refund: 1,500.00.

The command exits with 1 for a mistake in the dossier, 2 for a wrong option or an unreadable file,
and 3 if the output can't be written.

From Stet, build or decode a `Dossier` and call `assess`, which reads no files and no clock:

```stet
import json
import /src/assessment { assess }
import /src/dossier { Dossier }
import /src/money { Amount }

pub fn refund_on_canceling(text: Str) -> Amount {
  assess(json.decode_strict<Dossier>(text)).options.cancel.settlement.refund
}
```

## The dossier

Start from [examples/algarve.json](examples/algarve.json). Amounts, measurements and percentages
have up to two decimal places, and times have an offset from UTC. An unknown field is refused.

| Part | What it holds |
|-|-|
| `assessed_on` | The day on which the traveler would cancel, which sets the fee. |
| `booking` | `reference`, `currency`, `departure`, what's been `paid`, and the `services`. The original price is the sum of theirs. |
| A service | `id`, `kind` (`travel`, `stay`, `transfer` or `excursion`), `price`, `places`, `period`, and any `needs` and `depends_on`. |
| A need | `traveler`, `feature`, the document that it's `confirmed_in`, and what it `must_be`: `{"at_least": 850}`, `{"at_most": 15}` or `"provided"`. Put the unit in the feature's name. |
| A dependency | The other `service`, whether this one is `after`, `before` or `during` it or at `any_time` (`timing`), any `gap_minutes` to spare, and whether they need a place in common (`same_place`). |
| `terms` | The kinds that are `main_services`, `max_shift_minutes`, `max_downgrade_percent`, `max_price_increase_percent`, `cancellation_fee_percent` and any `late_cancellation_fees`. |
| `changes` | Each has a `service`, the date it was `notified`, and `what` it is: `"withdrawal"`, `{"price_increase": 45}`, `{"new_times": {…}}` or `{"substitution": {…}}`. |
| A substitution | What it's `worth`, its `places`, and a `survey` such as `{"measurements": {"door_width_mm": 900}, "facilities": {"step_free": true}}`. What's left out or `null` is unknown. |

## How it decides

A service is **lost** if it's withdrawn, its substitute isn't known to meet each of its needs, it
no longer connects with a service that it depends on, or it depends on one that's lost.

| A change is | If |
|-|-|
| `access_lost` | it loses a service that has a confirmed need |
| `significant` | it loses a main service, moves one to another place, shifts or downgrades one by more than the terms allow, or is an increase that leaves the running total over the limit |
| `superseded` | a later notice has replaced it |
| `minor` | none of those apply |

The traveler may **travel** without the lost services, which aren't paid for, and with a reduction
for any cheaper substitute or shortened stay or excursion. Or they may **cancel**, for free after
an `access_lost` or `significant` change, and otherwise for the contract's fee.
[NOTES.md](NOTES.md) has the finer rules and the open questions.

## What's proved, and what's tested

These are proved of every assessment that `assess` returns:

- A service is lost if the latest notice about its supply withdraws it, or offers a substitute that
  fails a confirmed need or is unknown for one. So is everything that depends on a lost service.
- Losing a service with a confirmed need allows free cancellation, whatever the terms. So do
  increases that together pass the contract's share of the original price.
- A free cancellation refunds all that was paid, and leaves nothing to pay.
- A lost service's whole price is taken off, and no increase on it is charged.
- Each option's refund or balance squares its cost with what was paid, and canceling never costs
  more than traveling.

The rest is only tested: finding missed connections, the other grounds for canceling, that nothing
is lost or made free without cause, the amounts of fees, charged increases and partial reductions,
each change's class, which dossiers are refused, and the command's input and output. Losses, rights
and costs are compared with a plain model on generated holidays.

Time grows with the square of a dossier's size. One with 2,000 services and 4,000 changes takes
about a fifth of a second.
