// Lemmas about the prices when schools join, a group or several at a time.
part of fair

// Whether `after` has the same costs, and starts with the same times.
pub spec fn starts_like(before: Plan, after: Plan) -> Bool {
  before.costs == after.costs
    and before.visits.size <= after.visits.size
    and every i, visit in before.visits { visit.slot == after.visits[i].slot }
}

proof fn earlier_shares_stay(before: Plan, after: Plan, index: Size, count: Size) {
  require starts_like(before, after) and index < count <= before.visits.size
  claim share_among(after, index, count) == share_among(before, index, count)
}

pub proof fn share_is_among_all(plan: Plan, index: Size) {
  require index < plan.visits.size
  claim share(plan, index) == share_among(plan, index, plan.visits.size)
}

pub proof fn joining_raises_no_share(before: Plan, after: Plan, index: Size) {
  require starts_like(before, after) and index < before.visits.size
  claim share(after, index) <= share(before, index)

  (count, day) = (before.visits.size, after.visits[index].slot.day)
  earlier_shares_stay(before, after, index, count)
  (behind, joined) = (after.visits[index + 1..count], after.visits[count..])
  shorter_line_pays_more(
    after.costs.travel,
    index,
    after.visits.size - index - 1,
    index,
    count - index - 1,
  )
  ahead = count_on(after.visits[..index], day)
  shorter_line_pays_more(
    after.costs.night,
    ahead,
    count_on(after.visits[index + 1..], day),
    ahead,
    count_on(behind, day),
  )
}

// So any number of steps are as fair as one.
pub proof fn grows_again(first: Plan, second: Plan, third: Plan) {
  require has_grown(first, second) and has_grown(second, third) and has_fallen(second, third)
  require second.costs == third.costs
  claim has_grown(first, third)
  claim if has_fallen(first, second) { has_fallen(first, third) }

  prove starts_like(second, third)
  prove every i in 0..second.visits.size { share(third, i) <= share(second, i) } by {
    joining_raises_no_share(second, third, i)
  }
}

// A school's share in a group is the one that it has once the group has joined.
pub proof fn group_share_is_share(before: Plan, after: Plan, group: [Pledge], index: Size) {
  require starts_like(before, after) and after.visits.size == before.visits.size + group.size
  require every i, it in group { after.visits[before.visits.size + i].slot == it.slot }
  require index < group.size
  claim share(after, before.visits.size + index) == share_in(before, group, index)

  (start, day) = (before.visits.size, group[index].slot.day)
  at = start + index
  prove identical(after.visits[..at], after.visits[..start] + after.visits[start..at])
  counts_ignore_prices(before.visits, after.visits[..start], day)
  pledges_count_as_visits(group[..index], after.visits[start..at], day)
}

proof fn pledges_count_as_visits(pledges: [Pledge], visits: [Visit], day: Date) {
  require pledges.size == visits.size and every i, it in pledges { it.slot == visits[i].slot }
  claim pledged_on(pledges, day) == count_on(visits, day)

  if pledges.size > 0 { pledges_count_as_visits(pledges[1..], visits[1..], day) }
}
