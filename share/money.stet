// Amounts of money, and how one is divided.
pub type Usd = Decimal(2)

pub type Cost = Usd where 0 <= it <= 100_000, "Enter an amount from $0 to $100,000."

// Divides `cost` among `count` schools, and gives the part of the one at `place`, counting from 0.
// Odd cents go to the first places, so that no part grows when another school joins at the end.
pub fn part_of(cost: Cost, count: Size, place: Size) -> Usd {
  require place < count
  claim 0 <= result <= cost

  // It's within a cent of an exactly even part.
  claim (result.units - 1) * count < cost.units < (result.units + 1) * count

  odd_cent = if place < cost.units % count { 1 } else { 0 }
  Usd.units(cost.units / count + odd_cent)
}

// No cent is lost or made up in dividing a cost.
pub proof fn parts_add_up(cost: Cost, count: Size) {
  require count > 0
  claim sum_of_parts(cost, count, count) == cost.units

  first_parts_add_up(cost, count, count)
}

spec fn sum_of_parts(cost: Cost, count: Size, places: Size) -> Int {
  if places == 0 or places > count { return 0 }
  sum_of_parts(cost, count, places - 1) + part_of(cost, count, places - 1).units
}

proof fn first_parts_add_up(cost: Cost, count: Size, places: Size) {
  require count > 0 and places <= count
  claim sum_of_parts(cost, count, places)
    == places * (cost.units / count) + min(places, cost.units % count)

  if places > 0 { first_parts_add_up(cost, count, places - 1) }
}

// Writes $1,250 or $416.67. The page, refusals and mail all use this, so they agree.
pub fn dollars(amount: Usd) -> Text {
  sign = if amount < 0 { "-" } else { "" }
  cents = amount.abs().units
  whole = "{sign}${(cents / 100).with_commas()}"
  if cents % 100 == 0 { whole } else { "{whole}.{(cents % 100).zero_pad(2)}" }
}
