Booking AH-1042, departing 2027-06-12, assessed on 2027-05-01
Original price: 2,000.00. Paid: 1,500.00. Amounts are in GBP.

Changes
  1. 2027-03-02 flight, price up 45.00: minor
  2. 2027-04-20 hotel, substituted: minor
     Maya needs door_width_mm of at least 850 (letter of 4 January): met, at 900
     Maya needs shower_step_mm of at most 15 (e-mail of 6 January): met, at 10
  3. 2027-04-28 flight, new times: a confirmed access need is lost
     Loses: transfer

Services
  flight: usable, 45.00 more
  transfer: no longer connects with flight, 100.00 off
     Lost: Maya needs step_free (letter of 4 January)
  hotel: usable, 50.00 off
  boat: usable

Price increases total 45.00, within the limit of 160.00.

Options
  Travel without: transfer
     Price reduction: 150.00. Increases: 45.00. New price: 1,895.00.
     Still to pay: 395.00.
  Cancel without a fee
     Because a confirmed access need is lost: transfer
     Refund: 1,500.00.
