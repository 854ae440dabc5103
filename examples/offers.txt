Booking AH-1042, departing 2027-06-12, assessed on 2027-05-01
Original price: 2,000.00. Paid: 1,500.00. Amounts are in GBP.

Changes
  1. 2027-04-28 hotel, withdrawn: a confirmed access need is lost
     Loses: transfer, hotel, boat

Services
  flight: usable
  transfer: lost along with hotel, 100.00 off
     Lost: Maya needs step_free (letter of 4 January)
  hotel: withdrawn, 1,150.00 off
     Lost: Maya needs door_width_mm of at least 850 (letter of 4 January)
     Lost: Maya needs shower_step_mm of at most 15 (e-mail of 6 January)
  boat: lost along with hotel, 150.00 off

Price increases total 0.00, within the limit of 160.00.

Options
  Travel without: transfer, hotel, boat
     Price reduction: 1,400.00. Increases: 0.00. New price: 600.00.
     Refund: 900.00.
  Take offer annex
     Replaces hotel with one worth 1,000.00, at Hotel Mar
        Maya needs door_width_mm of at least 850 (letter of 4 January): met, at 900
        Maya needs shower_step_mm of at most 15 (e-mail of 6 January): met, at 10
     Restores: transfer, hotel, boat
     Open until 2027-05-08.
     Goodwill: 50.00, which is part of the price reduction.
     Price reduction: 200.00. Increases: 0.00. New price: 1,800.00.
     Still to pay: 300.00.
  Take offer sol-van
     Replaces hotel with one worth 900.00, at Hotel Sol
        Maya needs door_width_mm of at least 850 (letter of 4 January): met, at 900
        Maya needs shower_step_mm of at most 15 (e-mail of 6 January): met, at 10
     Replaces transfer with one worth 100.00, at Faro, Hotel Sol
        Maya needs step_free (letter of 4 January): met
     Restores: transfer, hotel
     Without boat: no longer connects with hotel
     Price reduction: 400.00. Increases: 0.00. New price: 1,600.00.
     Still to pay: 100.00.
  Take offer sol
     Replaces hotel with one worth 900.00, at Hotel Sol
        Maya needs door_width_mm of at least 850 (letter of 4 January): met, at 900
        Maya needs shower_step_mm of at most 15 (e-mail of 6 January): met, at 10
     Restores: hotel
     Without transfer: no longer connects with hotel
        Lost: Maya needs step_free (letter of 4 January)
     Without boat: no longer connects with hotel
     Price reduction: 500.00. Increases: 0.00. New price: 1,500.00.
     Still to pay: 0.00.
  Cancel without a fee
     Because a confirmed access need is lost: transfer
     Because a confirmed access need is lost: hotel
     Because a main service is lost: hotel
     Refund: 1,500.00.

Offers that can't be taken
  narrow: unsuitable
     Replaces hotel with one worth 1,150.00, at Hotel Mar
        Maya needs door_width_mm of at least 850 (letter of 4 January): not met, at 840
        Maya needs shower_step_mm of at most 15 (e-mail of 6 January): unknown, so not suitable
     Without hotel: the substitute isn't known to be suitable
        Lost: Maya needs door_width_mm of at least 850 (letter of 4 January)
        Lost: Maya needs shower_step_mm of at most 15 (e-mail of 6 January)
  unmeasured: unverified
     Replaces hotel with one worth 1,150.00, at Hotel Mar
        Maya needs door_width_mm of at least 850 (letter of 4 January): met, at 900
        Maya needs shower_step_mm of at most 15 (e-mail of 6 January): unknown, so not suitable
     Ask about shower_step_mm for hotel, which is unknown.
  suite: expired
     Replaces hotel with one worth 1,300.00, at Hotel Mar
        Maya needs door_width_mm of at least 850 (letter of 4 January): met, at 900
        Maya needs shower_step_mm of at most 15 (e-mail of 6 January): met, at 10
     It was only open until 2027-04-30.
