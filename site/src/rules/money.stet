// Exact amounts of money.

pub type Money = Decimal(2)

// A rate or a fee, as an agency quotes it.
pub type Price = Money where 0 <= it <= 10_000, "Enter an amount from 0 to 10,000."

// What some minutes cost at an hourly rate, to the nearest cent. Half a cent rounds up.
pub fn cost_of(minutes: Int, hourly: Price) -> Money {
  require minutes >= 0
  claim -30 < result.units * 60 - hourly.units * minutes <= 30

  Money.units((hourly.units * minutes + 30) / 60)
}

expect cost_of(50, 85.00) == 70.83
expect cost_of(15, 0.10) == 0.03
