expect [0, 1, 2].map(place => part_of(100, 3, place)) == [33.34, 33.33, 33.33]
expect [0, 1, 2].map(place => part_of(0.02, 3, place)) == [0.01, 0.01, 0]

expect dollars(0) == "$0" and dollars(1250) == "$1,250"
expect dollars(416.05) == "$416.05" and dollars(-0.5) == "-$0.50"

test "the parts add up to the cost, and none grows when a school joins" (cost: Cost, others: u8) {
  count = Int(others) + 1
  var total: Usd = 0
  for place in 0..count {
    total += part_of(cost, count, place)
    expect part_of(cost, count + 1, place) <= part_of(cost, count, place)
  }

  expect total == cost
}
