// Amounts of money, and how one is divided.
pub type Usd = Decimal(2)

pub type Cost = Usd where 0 <= it <= 100_000, "Enter an amount from $0 to $100,000."

// Divides `cost` among `count` schools, and gives the part of the one at `place`, counting from 0.
// Odd cents go to the first places, so that no part grows when another school joins at the end.
pub fn part_of(cost: Cost, count: Size, place: Size) -> Usd {
  require place < count
  claim 0 <= result <= cost

  // It's within a cent of an exactly even part.
  claim (result.units - 1) * count < cost.units < (result.units + 1) * count

  odd_cent = if place < cost.units % count { 1 } else { 0 }
  Usd.units(cost.units / count + odd_cent)
}

// Writes $1,250 or $416.67. The page, refusals and mail all use this, so they agree.
pub fn dollars(amount: Usd) -> Text {
  sign = if amount < 0 { "-" } else { "" }
  cents = amount.abs().units
  whole = "{sign}${(cents / 100).with_commas()}"
  if cents % 100 == 0 { whole } else { "{whole}.{(cents % 100).zero_pad(2)}" }
}
