// Amounts of money, in the booking's one currency.
pub type Money = Decimal(2)
pub type Amount = Money where it >= 0

pub type Hundredths = Decimal(2)
pub type Percent = Hundredths where 0 <= it <= 100

// Rounds down to a whole cent. A share is always something that the traveler pays or has to put up
// with, so that's in their favor.
pub fn share(amount: Amount, percent: Percent) -> Amount {
  claim result.units == amount.units * percent.units / 10_000
  claim result <= amount

  amount.mul_div(percent.units, 10_000, :down) else never
}

// Returns how far `amount` is above `other`, or 0 if it isn't.
pub fn excess(amount: Amount, other: Amount) -> Amount {
  if amount > other { amount - other } else { 0 }
}

expect share(1000, 8) == 80
expect share(0.99, 50) == 0.49
expect share(92_233_720_368_547_758.07, 100) == 92_233_720_368_547_758.07
expect excess(5, 3) == 2 and excess(3, 5) == 0
