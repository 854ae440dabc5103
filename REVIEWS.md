# Reviews

Each review describes the program at the commit that it names. The four bugs below have since been
fixed, and so have the right that lapsed after a withdrawn flight and the extra days that counted as
time away. The owner has settled the other points as they stand.

## 9 January 2027, of 95103ce

Two bugs, both in time away. In each, the program keeps to the letter of README.md's rule for it, so
mending them changes that rule.

Each input is examples/algarve.json with its notices replaced by those given, dated 2027-04-28.
Times are in June 2027, at +01:00. `home` is an added journey for 400.00, at Faro and Gatwick, on the
19th from 14:00 to 17:00.

### Bugs

**1. A step-free transfer that runs before the traveler has landed is usable and charged, and
canceling costs a fee.**
- Input: add a transfer, `van`, for 50.00, at Hotel Mar and Old Town, on the 12th from 17:00 to 18:00.
  It has Maya's step-free need, and is `during` the hotel, in the same place. The flight moves to the
  12th, 16:00 to 19:00, and the airport transfer to the 12th, 21:00 to 22:00.
- Right answer: Maya is in the air when the van runs, so it's lost, and the flight's change is
  `access_lost`. Traveling costs 1,964.93, and canceling is free and refunds 1,500.00. By rules 1 and
  5 in NOTES.md, a lost need makes canceling free, and she never pays for a service that she can't
  use or for time that a changed journey keeps her from. The program gives just this answer if the
  van's kind is `excursion`.
- What it did: the van is `usable`, and both changes are `minor`. Traveling costs 2,014.93, and
  canceling costs 1,007.46, though it takes those same hours off the hotel. The van also stays
  usable if its kind is `travel`, or if it's on the 13th and the flight is three days late.

**2. Moving a whole holiday to other dates takes away a stay that the traveler has in full.**
- Input: add `home`, and move all five services by the same number of days.
- Right answer: everything connects just as it was booked, and the traveler has all seven nights and
  the boat. So nothing is lost, and traveling costs 2,400.00. The shift is `significant`. As an offer,
  the same move is `open`, at 2,400.00.
- What it did:

  | Moved by | Hotel | Also | Traveling costs |
  |-|-|-|-|
  | 1 day later | 119.21 off | | 2,280.79 |
  | 1 day earlier | 126.22 off | | 2,273.78 |
  | 7 days later | 1,128.97 off, of 1,150.00 | The boat "no longer connects with home" | 1,121.03 |
  | 8 days later | Lost, with the transfer and the boat | All three of Maya's needs are called lost | 1,000.00 |

  As an offer, going 7 or 8 days later is `unsuitable`. If no boat was booked, going 7 days later is
  `open` at 1,121.03 for a holiday of 2,250.00, and on 1 June it lowers the fee from 2,250.00 to that.
  Entering `home` as `after` the flight and the hotel doesn't help.

### For the owner to decide

These follow from gaps that README.md or NOTES.md names. Each could hurt a user.
- **A stay's new times lose no need, unless a dependency breaks.** If the accessible room isn't ready
  until the 13th at 01:00, that's `minor`, and canceling costs 961.43. If the hotel moves to the 20th
  to the 27th, after `home` has left, it's usable and charged in full. That right can lapse: with 14
  days to answer, canceling on 1 June costs 2,250.00.
- **The right after a withdrawn flight can lapse.** If the transfer has no need, and there are 14 days
  to answer, canceling on 1 June costs 1,300.00, for a hotel and a boat that there's no flight to.
- **A transfer that's only `after` a stay can wait for ever.** A step-free van from the hotel at
  check-out on the 19th moves to the 25th. That's `minor`, and canceling costs 1,025.00.
- **Places are only counted.** A boat that still lists the marina but now ends at Old Port keeps its
  step-free van from the marina. That's `minor`, and canceling costs 1,025.00.
- **A departure that's a day out isn't caught.** With 11 June for 12 June, canceling on 28 May costs
  2,000.00 and not 1,000.00.
- **Any notice brings back a lapsed right.** A downgrade of 10 April, with 14 days to answer, gives a
  free cancellation again after an increase of 0.00 on 30 May.
- **Increases over the limit never lapse,** though the ticket names no exception. This is the open
  question in NOTES.md.

### What was tried, and found sound
- About 110 odd dossiers: repeated keys, numbers at their limits or too exact, forms of dates and
  times, control characters in names, other encodings, a file cut short or given twice, and the
  program's own output. Also wrong arguments, a full disk, and the library from another project.
- 5,000 random holidays of up to nine services, with three offers each. None panicked. Every loss and
  right was traced to a change, and the order of the services changed no class and no fee. An offer
  was `unverified` just when filling in its unknowns opened it, and `days_to_answer` changed only the
  cancellation.
- Size: 50 services with 1,000 offers took 0.2 s, 10,000 services with 20,000 changes 9 s, and 2,000
  services with 4,000 changes and 200 offers 26 s.

## 9 January 2027, a second review, of 38f9826

Two more bugs. The code is as it was for the review above, so its two are still open. Inputs are
written as there, with the same `home` unless other times are given.

### Bugs

**1. If check-in is before the booked landing, an accessible room that the traveler never reaches is
usable and charged, and canceling costs a fee.**
- Input: book an evening flight and one night, with no boat. The flight is on the 12th from 19:00 to
  22:00, the transfer from 23:30 to 00:30, and the hotel from the 12th at 14:00 to the 13th at 10:00.
  The flight then moves to the 13th, 07:00 to 10:00, and the transfer to the 13th, 11:30 to 12:30.
- Right answer: Maya lands at check-out, so the hotel is lost with both of its needs, and the flight's
  change is `access_lost`. Traveling costs 600.00, and canceling is free and refunds 1,500.00, by
  rules 1 and 5 in NOTES.md. As an offer, the same move is `unsuitable`, by rule 7. The program gives
  just these answers if check-in is entered as 22:00, which makes no difference to her.
- What it did: the hotel is `usable` and costs 460.00, and both changes are `minor`. Traveling costs
  1,160.00, and canceling costs 580.00. As an offer, the move is `open`, and shows no lost need.
- The same goes for a week's stay. With the example's hotel and boat, and that flight and transfer
  seven days late, the hotel costs 56.09, no need is lost, and the right to cancel can lapse.
- It also goes for a flight home that's booked to leave before check-out. Add a step-free stay for
  200.00 at Faro, from the 19th at 20:00 to the 20th at 10:00, and `home` on the 20th from 07:00 to
  10:00. If `home` moves to the 19th, 19:00 to 22:00, that's `minor`, the stay costs 42.85, and
  canceling costs 1,221.42.
- Entering the hotel as `after` the evening flight is refused, since they don't connect as booked.
  The program keeps to the letter of README.md's rule for time away, so mending this changes that rule.

**2. A notice that's called `superseded` still decides an offer, and the report doesn't say so.**
- Input: on 1 April the hotel gets new times, from the 12th at 14:00 to the 15th at 10:00. On 28 April
  it's withdrawn. An offer, `twin`, has a room worth 1,150.00 at Hotel Mar, with a door of 900 and a
  step of 10, and no new times.
- Right answer: README.md says that a `superseded` notice has been replaced. If so, `twin` is for the
  booked week and costs 2,000.00, as it does without that notice. If the owner wants the old times to
  pass to the substitute, as NOTES.md can be read, the report has to say that the room ends on the 15th.
- What it did: the report says "hotel, new times: superseded", and then "Take offer twin", with both
  needs met and "Restores: transfer, hotel, boat". It prices the room up to the 15th only, for a total
  of 1,326.82. That date is nowhere in the report. So either Maya takes it and has no room for four
  nights, or the price is 673.18 too low.
- It can also rule out a good offer. The transfer moves to the 12th, 18:00 to 19:00, and is later
  withdrawn. An offer of a step-free van at Faro and Hotel Mar is `unsuitable`, as it "no longer
  connects with flight". Without the superseded notice, it's `open`.

### For the owner to decide

These follow from rules or gaps that README.md or NOTES.md names, and aren't in the list above.
- **Nights after the flight home make up for lost ones.** Add `home`, and move the flight and the
  transfer three days later. That takes 483.85 off the hotel. If the hotel then extends the stay to
  the 22nd, nothing is taken off, though Maya still leaves on the 19th.
- **Extra days count as time away.** `home` and the hotel's end move to the 21st, and a step-free boat
  to the 20th. Maya is there for it, but the boat is lost, and that's `access_lost`. So the second bug
  of the review above doesn't need the whole holiday to move.
- **Another airport out loses the flight home.** Enter `home` as `after` the flight, as README.md
  advises, with `same_place`. A substitute flight from Heathrow to Faro then loses `home`, which
  hasn't changed, and the traveler is offered the holiday without it, at 400.00 off.
- **A van needn't pick up where it was booked to.** A step-free taxi for 80.00, at Home and Gatwick
  and `before` the flight, is replaced by one at Victoria and Gatwick. That's `minor`, and canceling
  costs 1,040.00.
- **The 180 minutes depend on which service has the dependency.** `home` is `after` a step-free van
  to the airport, for 100.00, which moves from the 19th to the 13th. That's `minor`, and canceling
  costs 1,250.00.
- **A shorter substitute can be reduced twice.** A room worth 500.00, offered with new times that end
  on the 15th at 10:00, costs 207.31. README.md doesn't say to give its `worth` for the booked length.

### What was tried, and found sound
- 4,000 random holidays of one to seven nights, with flights from early morning to late evening, and
  up to three offers. None panicked. The report agreed with the JSON on prices, balances, the right to
  cancel, last days, and the offers' verdicts and need checks. It gave a reason for each offer that
  can't be taken. Other UTC offsets and another order of notices changed no answer. But in 28, a hotel
  at its booked times was usable though none of it fell between landing and leaving, as in bug 1.
- About 50 odd dossiers: two alterations or requirements in one object, `null`, strings and lists for
  numbers and facilities, and Unicode line breaks and direction marks in names. Also a dossier through
  a link, a broken link and a slow pipe.
- Size: 2,000 needs with 200 offers, 300 services that each depend on all those before, and 2,000
  shared places each took under a second.
