# Notes

## Rules that must always hold
1. If I lose an access need that was confirmed in writing, or lose a main service in any way, I can
   cancel without a fee, on any day, and I get back all that I've paid. No term of the contract
   takes that away.
2. Every price increase counts, however small, and whether it's charged or not. If together they
   pass the contract's share of the price that I first agreed to, I can cancel without a fee, on any
   day.
3. Up to and including my last day to answer, I can cancel just as I could with no time limit. If my
   contract sets no time to answer, no right of mine lapses.
4. A substitute is never called suitable for me, or put to me in an offer that I can take, unless
   it's known to meet each of my needs.
5. When I lose a service, everything that depends on it is counted as lost too.
6. I never pay for a service that I can't use, for time that a changed journey keeps me from (which
   README.md defines as time away), or extra for a substitute.
7. The money adds up for each option, including each open offer: what I've paid, less my refund,
   plus what's left to pay, is what it costs. Canceling never costs more than any other option.
8. No offer is put to me as an option if it would lose a confirmed need that I still have.
9. Being made an offer never takes away my right to cancel, or makes traveling or canceling cost
   more.
10. If every service moves by the same time, and nothing else changes, I lose nothing and the price
    is the same.

## Other rules
These are the rules that neither SPEC.md nor README.md gives.

### Notices
- Of a service's substitutions and withdrawals, the one with the latest date stands, and so do its
  latest new times. On one date, the one that's listed later stands.
- A substitute inherits no measurements. Enter a room that has itself been altered as a
  substitution.
- Ids, places and features are compared exactly as they're spelled. A misspelling in a substitute
  reads as another place, or an unknown measurement.
- A shift is the larger move of the start or the end from the booked times, earlier or later.
- A service has moved if a place that was booked isn't among its substitute's places.

### Losses and blame
- A party doesn't split. A service that fails one traveler's need is lost for the whole booking, and
  the options are for the whole booking.
- Services may depend on each other in a circle.
- A journey that's lost but not withdrawn still keeps the traveler from other services, so two
  journeys can lose each other.
- A lost service names just one other as the reason. If it misses several, that's the first of its
  dependencies that it misses, or else the first such journey in the booking. If it depends on
  several lost ones, it's one of those.
- If one service misses another and both have changed, both changes are blamed, unless one is
  harmless alone and the other isn't. Each is compared with the booking. So if a transfer is moved
  to meet a late flight and then moved back, that last notice is `minor`, and the flight's is
  `access_lost`.

### The right to cancel
- A right to cancel ends with the change that gave it, since the holiday is judged as it now stands.
  A traveler who has already canceled should be assessed on the changes known that day.
- Even a superseded notice starts the time to answer again, and a notice that comes after the right
  has lapsed brings it back.
- If one reason to cancel never lapses, the report gives every reason, even those that would have.

### Money
- A shortened stay or excursion is reduced in proportion to the time lost. A journey or a transfer
  isn't.
- Reductions don't offset increases.
- The narrowest late fee that covers the day applies, and of two that are as narrow, the cheaper.
- Fractions of a cent are rounded in the traveler's favor.
- Nothing is deducted for services that were already used. If `assessed_on` is after `departure`,
  the report's third line says so.

### Offers
- Even if an offer lowers the fee to nothing, canceling isn't called free, and `fee_percent` is the
  contract's. The report names the offer only if it lowers the fee, and of several that are as
  cheap, the one that it lists first.
- An offer can be `unverified` even if no one measurement could meet all of its unknown needs.
- Offers are ranked by the needs that their `services` name as lost. Two travelers with the same
  need count as two.
- An offer's `services` are priced without its goodwill. Their `grounds` are those that its changes
  would give as notices, and are no right to cancel now.
- The report gives an offer's times in UTC. It has "Runs from" for an offer that can't be taken too,
  and even if the notice only repeats the booked times.

### Mistakes
A dossier is refused if:
- It repeats a service's id, or names a service that isn't booked.
- A service depends on itself, or has a connection that didn't work as booked.
- `max_wait_minutes` is on a `during` or `any_time` dependency, or is less than the booked wait.
- A change is dated after the assessment.
- Its prices and increases add up to more than 92,233,720,368,547,758.07.
- `departure` is more than a day from the date, in UTC, on which the earliest service was booked to
  start.
- An offer repeats another's id, has no changes, names a service that isn't booked, has a withdrawal
  or an increase, or gives one service two substitutions or two new times. The refusal names the
  offer, even one that has expired. An offer may have the same id as a service.
