# Reviews

## 9 January 2027, of 95103ce

Two bugs, both in time away. In each, the program keeps to the letter of README.md's rule for it, so
mending them changes that rule.

Each input is examples/algarve.json with its notices replaced by those given, dated 2027-04-28.
Times are in June 2027, at +01:00. `home` is an added journey for 400.00, at Faro and Gatwick, on the
19th from 14:00 to 17:00.

### Bugs

**1. A step-free transfer that runs before the traveler has landed is usable and charged, and
canceling costs a fee.**
- Input: add a transfer, `van`, for 50.00, at Hotel Mar and Old Town, on the 12th from 17:00 to 18:00.
  It has Maya's step-free need, and is `during` the hotel, in the same place. The flight moves to the
  12th, 16:00 to 19:00, and the airport transfer to the 12th, 21:00 to 22:00.
- Right answer: Maya is in the air when the van runs, so it's lost, and the flight's change is
  `access_lost`. Traveling costs 1,964.93, and canceling is free and refunds 1,500.00. By rules 1 and
  5 in NOTES.md, a lost need makes canceling free, and she never pays for a service that she can't
  use or for time that a changed journey keeps her from. The program gives just this answer if the
  van's kind is `excursion`.
- What it did: the van is `usable`, and both changes are `minor`. Traveling costs 2,014.93, and
  canceling costs 1,007.46, though it takes those same hours off the hotel. The van also stays
  usable if its kind is `travel`, or if it's on the 13th and the flight is three days late.

**2. Moving a whole holiday to other dates takes away a stay that the traveler has in full.**
- Input: add `home`, and move all five services by the same number of days.
- Right answer: everything connects just as it was booked, and the traveler has all seven nights and
  the boat. So nothing is lost, and traveling costs 2,400.00. The shift is `significant`. As an offer,
  the same move is `open`, at 2,400.00.
- What it did:

  | Moved by | Hotel | Also | Traveling costs |
  |-|-|-|-|
  | 1 day later | 119.21 off | | 2,280.79 |
  | 1 day earlier | 126.22 off | | 2,273.78 |
  | 7 days later | 1,128.97 off, of 1,150.00 | The boat "no longer connects with home" | 1,121.03 |
  | 8 days later | Lost, with the transfer and the boat | All three of Maya's needs are called lost | 1,000.00 |

  As an offer, going 7 or 8 days later is `unsuitable`. If no boat was booked, going 7 days later is
  `open` at 1,121.03 for a holiday of 2,250.00, and on 1 June it lowers the fee from 2,250.00 to that.
  Entering `home` as `after` the flight and the hotel doesn't help.

### For the owner to decide

These follow from gaps that README.md or NOTES.md names. Each could hurt a user.
- **A stay's new times lose no need, unless a dependency breaks.** If the accessible room isn't ready
  until the 13th at 01:00, that's `minor`, and canceling costs 961.43. If the hotel moves to the 20th
  to the 27th, after `home` has left, it's usable and charged in full. That right can lapse: with 14
  days to answer, canceling on 1 June costs 2,250.00.
- **The right after a withdrawn flight can lapse.** If the transfer has no need, and there are 14 days
  to answer, canceling on 1 June costs 1,300.00, for a hotel and a boat that there's no flight to.
- **A transfer that's only `after` a stay can wait for ever.** A step-free van from the hotel at
  check-out on the 19th moves to the 25th. That's `minor`, and canceling costs 1,025.00.
- **Places are only counted.** A boat that still lists the marina but now ends at Old Port keeps its
  step-free van from the marina. That's `minor`, and canceling costs 1,025.00.
- **A departure that's a day out isn't caught.** With 11 June for 12 June, canceling on 28 May costs
  2,000.00 and not 1,000.00.
- **Any notice brings back a lapsed right.** A downgrade of 10 April, with 14 days to answer, gives a
  free cancellation again after an increase of 0.00 on 30 May.
- **Increases over the limit never lapse,** though the ticket names no exception. This is the open
  question in NOTES.md.

### What was tried, and found sound
- About 110 odd dossiers: repeated keys, numbers at their limits or too exact, forms of dates and
  times, control characters in names, other encodings, a file cut short or given twice, and the
  program's own output. Also wrong arguments, a full disk, and the library from another project.
- 5,000 random holidays of up to nine services, with three offers each. None panicked. Every loss and
  right was traced to a change, and the order of the services changed no class and no fee. An offer
  was `unverified` just when filling in its unknowns opened it, and `days_to_answer` changed only the
  cancellation.
- Size: 50 services with 1,000 offers took 0.2 s, 10,000 services with 20,000 changes 9 s, and 2,000
  services with 4,000 changes and 200 offers 26 s.
