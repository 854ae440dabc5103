# Notes

## Open questions
SPEC.md is a brief, so these were decided here. The owner may want another answer.

1. **Does a right to cancel outlive the change that gave it?** Here it doesn't. The holiday is
   judged as it now stands, so a suitable room that's offered after an unsuitable one ends the
   right. A traveler who has already canceled should be assessed on the changes known that day.
2. **Is an unknown measurement a lost need?** Here it is, until the measurement is supplied, so it
   allows free cancellation. Only measurements that a confirmed need asks about count.
3. **What is owed once the trip has begun?** Here the same as on the day of departure. Nothing is
   deducted for services that were already used.
4. **Can a party split up?** Here it can't. A service that fails one traveler's need is lost for the
   whole booking, and the options are for the whole booking.

## Rules that must always hold
1. If I lose an access need that was confirmed in writing, I can cancel without a fee, and I get
   back all that I've paid. No term of the contract takes that away.
2. A substitute is never called suitable for me unless it's known to meet each of my needs.
3. Every price increase counts, however small. If together they pass the contract's share of the
   price that I first agreed to, I can cancel without a fee.
4. When I lose a service, everything that depends on it is counted as lost too.
5. I never pay for a service that I can't use, nor extra for a substitute that I didn't ask for.
6. The money adds up: what I've paid, less my refund, plus what's left to pay, is what my option
   costs. Canceling never costs more than traveling.
