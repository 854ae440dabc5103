# Notes

## Open questions
1. **Should a journey in mid-stay be excused when the stay moves?** If both ends of a stay move a
   day later, a ferry in the middle of it can be up to a day late, and nothing comes off the stay.
   That's the ticket's rule for time away, so rule 5 below is read by it. But the traveler may
   really lose those hours.

## Rules that must always hold
1. If I lose an access need that was confirmed in writing, I can cancel without a fee, on any day,
   and I get back all that I've paid. No term of the contract takes that away.
2. A substitute is never called suitable for me unless it's known to meet each of my needs.
3. Every price increase counts, however small, and whether it's charged or not. If together they
   pass the contract's share of the price that I first agreed to, I can cancel without a fee, on any
   day.
4. When I lose a service, everything that depends on it is counted as lost too.
5. I never pay for a service that I can't use, for time that a changed journey keeps me from, or
   extra for a substitute.
6. The money adds up: what I've paid, less my refund, plus what's left to pay, is what my option
   costs. Canceling never costs more than traveling.
7. No offer is put to me as an option if it would lose a confirmed need that I still have, or its
   substitute isn't known to meet each of my needs.
8. Being made an offer never takes away my right to cancel, or makes traveling or canceling cost
   more.
9. The money adds up for each open offer, and canceling never costs more than any of them.
10. Up to and including my last day to answer, I can cancel just as I could with no time limit.
11. If my contract sets no time to answer, no right of mine lapses.
12. If a main service is lost, in any way, I can cancel without a fee, on any day.
13. If every service moves by the same time, and nothing else changes, I lose nothing and the price
    is the same.

## Other rules
- A right to cancel ends with the change that gave it, since the holiday is judged as it now stands.
  A traveler who has already canceled should be assessed on the changes known that day.
- The last day to answer is `days_to_answer` after the latest notice's date. A minor or superseded
  notice counts, even one that comes after the right had lapsed, which brings it back. An offer
  doesn't count.
- If one reason to cancel never lapses, there's no last day, and the report gives every reason.
- A last day that would be after 9999-12-31 is left out, since no assessment can be later than it.
- An unknown measurement is a lost need until it's supplied. Only those that a confirmed need asks
  about count.
- A party doesn't split. A service that fails one traveler's need is lost for the whole booking, and
  the options are for the whole booking.
- Blame compares changes with the booking. If a transfer is moved to meet a late flight and then
  moved back, that last notice is `minor`, and the flight's is `access_lost`.
- Nothing is deducted for services that were already used. If `assessed_on` is after `departure`,
  the report's third line says so.
- Of a service's substitutions and withdrawals, the one with the latest date stands, and so do its
  latest new times. On one date, the one that's listed later stands. Increases all add up.
- A withdrawal supersedes all earlier new times for its service, for good. A later substitute,
  notified or offered, has the booked times, unless new ones were given after the withdrawal.
- A substitute otherwise keeps the service's current times, and inherits no measurements. Enter a
  room that has itself been altered as a substitution.
- New times don't bring back a withdrawn service, and are shown as superseded while it's withdrawn.
  A substitute still takes them, if they came after the withdrawal.
- A shift is the larger move of the start or the end from the booked times, earlier or later.
- A service has moved if a place that was booked isn't among its substitute's places.
- Ids, places and features are compared exactly as they're spelled. A misspelling in a substitute
  reads as another place, or an unknown measurement.
- Exactly reaching a limit in the terms gives no right to cancel. Passing it does.
- Reductions neither offset increases nor lower their limit. An increase on a lost service counts
  toward the limit, though it isn't charged.
- A better substitute or a longer stay costs nothing more.
- A shortened stay or excursion is reduced in proportion to the time lost. A journey or a transfer
  isn't. Time away is taken from a stay's current times, so a longer stay can make up for it.
- A stay loses every hour that any changed journey keeps the traveler from, and each hour only once.
  One that several times away use up between them is `usable`, and gives no right to cancel. Nothing
  is charged for it, not even its increases. If any of it is left, they're charged in full.
- A journey that's lost but not withdrawn still keeps the traveler from other services, so two
  journeys can lose each other.
- A service that misses several others is said to be disconnected from the first of its
  dependencies that it misses, or else from the first such journey in the booking.
- The fee is a share of the original price less the reductions, without the increases. If it's more
  than was paid, the rest is owed.
- A fee is never more than the cheapest open offer costs. Even if that's nothing, canceling isn't
  called free, and `fee_percent` is the contract's. The report names the offer only if it lowers the
  fee, and of several that are as cheap, the one that it lists first.
- The narrowest late fee that covers the day applies, and of two that are as narrow, the cheaper.
- Fractions of a cent are rounded in the traveler's favor.
- Traveling isn't offered if every service is lost.
- If both ends of a broken connection have changed, both changes are blamed, unless one is harmless
  alone and the other isn't. The same goes for a service and a journey that keeps the traveler from
  it.
- Services may depend on each other in a circle.
- A service that depends on several lost ones is said to be lost along with just one of them.
- A dossier is refused if it repeats an id, names a service that isn't booked, has a service that
  depends on itself or a connection that didn't work as booked, has a change that's dated after the
  assessment, or has prices and increases that add up to more than 92,233,720,368,547,758.07.
- It's also refused if `max_wait_minutes` is on a `during` or `any_time` dependency, or is less than
  the booked wait, or if `departure` is more than a day from the date, in UTC, on which the earliest
  service was booked to start.
- It's refused, naming the offer, if one repeats another's id, has no changes, names a service that
  isn't booked, has a withdrawal or an increase, or gives one service two substitutions or two new
  times. That goes for an expired offer too. An offer may have the same id as a service.
- An offer whose journeys use up a stay can be `open`, even if the stay has a confirmed need.
- An offer can still be taken on its `open_until` day.
- An offer is `unverified` if it would work with each unknown need met, even if no one measurement
  could meet them all.
- Offers are ranked by the needs that their `services` name as lost. Two travelers with the same
  need count as two.
- An offer's `services` are priced without its goodwill. Their `grounds` are those that its changes
  would give as notices, and are no right to cancel now.
- The report gives an offer's times in UTC. It has "Runs from" for an offer that can't be taken too,
  and even if the notice only repeats the booked times.
