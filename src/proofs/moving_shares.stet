// Lemmas about what a change to a plan does to the shares.
part of fair

import ../sound { is_within_shares }

pub proof fn shares_ignore_prices(one: Plan, other: Plan, index: Size) {
  require one.costs == other.costs and one.visits.size == other.visits.size
  require every i, visit in one.visits { visit.slot == other.visits[i].slot }
  require index < one.visits.size
  claim share(one, index) == share(other, index)

  day = one.visits[index].slot.day
  counts_ignore_prices(one.visits[..index], other.visits[..index], day)
  counts_ignore_prices(one.visits[index + 1..], other.visits[index + 1..], day)
}

proof fn counts_ignore_prices(one: [Visit], other: [Visit], day: Date) {
  require one.size == other.size and every i, visit in one { visit.slot == other[i].slot }
  claim count_on(one, day) == count_on(other, day)

  if one.size > 0 { counts_ignore_prices(one[1..], other[1..], day) }
}

// So after a withdrawal, no price has to be lowered.
pub proof fn leaving_lowers_no_share(before: Plan, after: Plan, stays: fn(Visit) -> Bool) {
  require after.costs == before.costs and identical(after.visits, before.visits.filter(stays))
  claim if is_within_shares(before) { is_within_shares(after) }

  if is_within_shares(before) {
    prove every i in 0..after.visits.size { after.visits[i].price.units <= share(after, i) } by {
      share_is_no_lower(before, after, stays, i)
    }
  }
}

proof fn share_is_no_lower(before: Plan, after: Plan, stays: fn(Visit) -> Bool, index: Size) {
  require after.costs == before.costs and identical(after.visits, before.visits.filter(stays))
  require index < after.visits.size and is_within_shares(before)
  claim after.visits[index].price.units <= share(after, index)

  was = index_before(before.visits, stays, index)
  (ahead, visit, behind) = (before.visits[..was], before.visits[was], before.visits[was + 1..])
  prove identical(before.visits, ahead + [visit] + behind)
  filter_join(ahead + [visit], behind, stays)
  filter_join(ahead, [visit], stays)
  prove identical(after.visits, ahead.filter(stays) + [visit] + behind.filter(stays))
  prove identical(after.visits[..index], ahead.filter(stays))
  prove identical(after.visits[index], visit)
  prove identical(after.visits[index + 1..], behind.filter(stays))

  day = visit.slot.day
  fewer_on(ahead, stays, day)
  fewer_on(behind, stays, day)
  shorter_line_pays_more(
    before.costs.travel,
    was,
    behind.size,
    index,
    after.visits.size - index - 1,
  )
  shorter_line_pays_more(
    before.costs.night,
    count_on(ahead, day),
    count_on(behind, day),
    count_on(after.visits[..index], day),
    count_on(after.visits[index + 1..], day),
  )
}

// Where a visit was, if it's at `index` among those that stay.
spec fn index_before(visits: [Visit], stays: fn(Visit) -> Bool, index: Int) -> Int {
  require 0 <= index < visits.filter(stays).size
  claim 0 <= result < visits.size and stays(visits[result])
  claim visits[..result].filter(stays).size == index

  rest = visits[..visits.size - 1]
  if index < rest.filter(stays).size { index_before(rest, stays, index) } else { rest.size }
}

proof fn fewer_on(visits: [Visit], stays: fn(Visit) -> Bool, day: Date) {
  claim count_on(visits.filter(stays), day) <= count_on(visits, day)
}

proof fn shorter_line_pays_more(
  cost: Cost,
  ahead: Size,
  behind: Size,
  still_ahead: Size,
  still_behind: Size,
) {
  require still_ahead <= ahead and still_behind <= behind
  claim part(cost, ahead, behind) <= part(cost, still_ahead, still_behind)
}
