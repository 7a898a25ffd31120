// Money is entered in euros, and worked out in whole cents.

pub type Euros = Decimal(2)
pub type Price = Euros where 0 <= it <= 1_000_000, "Enter an amount from 0 to 1,000,000."
pub type Percent = Int where 0 <= it <= 100, "Enter a percentage from 0 to 100."
pub type Cents = Int

// Takes a percentage off a price. The result is the nearest cent, and half a cent rounds up.
pub fn reduced(price: Price, percent_off: Percent) -> Cents {
  claim -50 < result * 100 - price.units * (100 - percent_off) <= 50
  claim 0 <= result <= price.units

  (price.units * (100 - percent_off) + 50) / 100
}

expect reduced(3.50, 50) == 175
expect reduced(2.45, 50) == 123
expect reduced(2.45, 100) == 0
