// Lemmas about which pledges can join together. They all come down to this: when there are fewer
// schools, no share is lower.
part of fair

import ../group { has_every_group }
import ../preview { has_cut }
import ../sound { among, are_settled }

proof fn filter_twice(
  pledges: [Pledge],
  first: fn(Pledge) -> Bool,
  second: fn(Pledge) -> Bool,
  both: fn(Pledge) -> Bool,
) {
  require every it in pledges { both(it) == (first(it) and second(it)) }
  claim identical(pledges.filter(first).filter(second), pledges.filter(both))

  if pledges.size > 0 {
    filter_twice(pledges[..pledges.size - 1], first, second, both)
  }
}

proof fn fewer_pledged_on(pledges: [Pledge], chosen: [Pledge], day: Date) {
  claim pledged_on(among(pledges, chosen), day) <= pledged_on(pledges, day)
}

// Nobody pays more than the first in a line that's no longer.
proof fn first_pays_most(cost: Cost, ahead: Size, behind: Size, others: Size) {
  require others <= ahead + behind
  claim part(cost, ahead, behind) <= part(cost, 0, others)
}

// In a group, a school pays no more than it would alone, or at the head of a group that's no
// larger.
pub proof fn group_share_is_at_most(
  plan: Plan,
  group: [Pledge],
  index: Size,
  others: Size,
  others_on_day: Size,
) {
  require index < group.size and others < group.size
  require others_on_day < pledged_on(group, group[index].slot.day)
  claim share_in(plan, group, index) <= quote(plan, group[index].slot)
  claim share_in(plan, group, index)
    <= fee(plan.costs, group[index].slot)
      + part(plan.costs.travel, 0, plan.visits.size + others)
      + part(plan.costs.night, 0, count_on(plan.visits, group[index].slot.day) + others_on_day)

  (day, start) = (group[index].slot.day, plan.visits.size)
  booked = count_on(plan.visits, day)
  (ahead, behind) = (pledged_on(group[..index], day), pledged_on(group[index + 1..], day))
  prove pledged_on(group, day) == ahead + 1 + behind
  shorter_line_pays_more(plan.costs.travel, start + index, group.size - index - 1, start, 0)
  shorter_line_pays_more(plan.costs.night, booked + ahead, behind, booked, 0)
  first_pays_most(plan.costs.travel, start + index, group.size - index - 1, start + others)
  first_pays_most(plan.costs.night, booked + ahead, behind, booked + others_on_day)
}

proof fn larger_group_pays_less(plan: Plan, group: [Pledge], index: Size, chosen: [Pledge]) {
  require index < group.size and chosen.has(group[index]) and can_join(plan, among(group, chosen))
  claim is_within_limit(plan, group, index)

  (ahead, member, behind) = (group[..index], group[index], group[index + 1..])
  fewer = among(group, chosen)
  at = among(ahead, chosen).size
  prove identical(fewer, among(ahead, chosen) + [member] + among(behind, chosen))

  day = member.slot.day
  booked = count_on(plan.visits, day)
  fewer_pledged_on(ahead, chosen, day)
  fewer_pledged_on(behind, chosen, day)
  shorter_line_pays_more(
    plan.costs.travel,
    plan.visits.size + index,
    group.size - index - 1,
    plan.visits.size + at,
    fewer.size - at - 1,
  )
  shorter_line_pays_more(
    plan.costs.night,
    booked + pledged_on(ahead, day),
    pledged_on(behind, day),
    booked + pledged_on(fewer[..at], day),
    pledged_on(fewer[at + 1..], day),
  )
  prove is_within_limit(plan, fewer, at)
}

pub proof fn dropping_keeps_order(
  pledges: [Pledge],
  before: [Pledge],
  after: [Pledge],
  dropped: Pledge,
) {
  require identical(before, among(pledges, before))
  require identical(after, before.filter(it => it != dropped))
  claim identical(after, among(pledges, after))

  filter_twice(pledges, it => before.has(it), it => it != dropped, it => after.has(it))
}

pub proof fn dropping_loses_no_group(
  plan: Plan,
  pledges: [Pledge],
  before: [Pledge],
  index: Size,
  after: [Pledge],
) {
  require index < before.size and not is_within_limit(plan, before, index)
  require identical(after, before.filter(it => it != before[index]))
  require has_every_group(plan, pledges, before)
  claim has_every_group(plan, pledges, after)

  prove every chosen: List<Pledge> {
    if can_join(plan, among(pledges, chosen)) {
      identical(among(after, chosen), among(pledges, chosen))
    }
  } by {
    if chosen.has(before[index]) { larger_group_pays_less(plan, before, index, chosen) }
    dropped = before[index]
    filter_twice(before, it => it != dropped, it => chosen.has(it), it => chosen.has(it))
  }
}

// So no group has to be looked for when a pledge is taken back, or lapses.
pub proof fn fewer_pledges_stay_settled(plan: Plan, pledges: [Pledge], stays: fn(Pledge) -> Bool) {
  claim if are_settled(plan, pledges) { are_settled(plan, pledges.filter(stays)) }

  prove every chosen: List<Pledge> {
    if are_settled(plan, pledges) {
      among(pledges.filter(stays), chosen).size == 0
        or not can_join(plan, among(pledges.filter(stays), chosen))
    }
  } by {
    fewer = chosen.filter(stays)
    filter_twice(pledges, stays, it => chosen.has(it), it => fewer.has(it))
  }
}

// Nor after an edit that lowers no cost.
pub proof fn no_cut_readies_no_group(before: Plan, after: Plan, pledges: [Pledge]) {
  require identical(after.held, before.held) and after.visits.size == before.visits.size
  require every i, was in before.visits { after.visits[i].slot == was.slot }
  claim if are_settled(before, pledges) and not has_cut(before.costs, after.costs) {
    are_settled(after, pledges)
  }

  if not has_cut(before.costs, after.costs) {
    prove every chosen: List<Pledge> {
      if can_join(after, among(pledges, chosen)) { can_join(before, among(pledges, chosen)) }
    } by {
      group = among(pledges, chosen)
      prove every i in 0..group.size { is_within_limit(before, group, i) } by {
        no_cut_lowers_no_group_share(before, after, group, i)
      }
    }
  }
}

proof fn no_cut_lowers_no_group_share(before: Plan, after: Plan, group: [Pledge], index: Size) {
  require not has_cut(before.costs, after.costs) and after.visits.size == before.visits.size
  require every i, was in before.visits { after.visits[i].slot == was.slot }
  require index < group.size
  claim share_in(before, group, index) <= share_in(after, group, index)

  day = group[index].slot.day
  prove count_on(after.visits, day) == count_on(before.visits, day)
}

// Nor when a school leaves, even if its price is then held.
pub proof fn leaving_readies_no_group(
  before: Plan,
  after: Plan,
  stays: fn(Visit) -> Bool,
  pledges: [Pledge],
) {
  require after.costs == before.costs and identical(after.visits, before.visits.filter(stays))
  require every was in after.held {
    before.held.has(was) or every it in pledges { it.school_id != was.school_id }
  }

  require are_settled(before, pledges)
  claim are_settled(after, pledges)

  prove every chosen: List<Pledge> {
    if can_join(after, among(pledges, chosen)) { can_join(before, among(pledges, chosen)) }
  } by {
    group = among(pledges, chosen)
    prove every i in 0..group.size { is_within_limit(before, group, i) } by {
      leaving_lowers_no_group_share(before, after, stays, group, i)
    }
  }
}

proof fn leaving_lowers_no_group_share(
  before: Plan,
  after: Plan,
  stays: fn(Visit) -> Bool,
  group: [Pledge],
  index: Size,
) {
  require after.costs == before.costs and identical(after.visits, before.visits.filter(stays))
  require index < group.size
  claim share_in(before, group, index) <= share_in(after, group, index)

  day = group[index].slot.day
  (ahead, behind) = (pledged_on(group[..index], day), pledged_on(group[index + 1..], day))
  shorter_line_pays_more(
    before.costs.travel,
    before.visits.size + index,
    group.size - index - 1,
    after.visits.size + index,
    group.size - index - 1,
  )
  shorter_line_pays_more(
    before.costs.night,
    count_on(before.visits, day) + ahead,
    behind,
    count_on(after.visits, day) + ahead,
    behind,
  )
}
