// Proves that the shares add up, and so that the schools never pay more than the tour costs.
part of fair

import ../sound { are_in_order, has_booked_days, is_sound }

// Every cent of a tour's cost is in some school's share, unless there's no school to share it.
pub proof fn shares_add_up(plan: Plan) {
  require are_in_order(plan.days) and has_booked_days(plan)
  claim first_shares(plan, plan.visits.size) + unshared_travel(plan) + empty_nights(plan)
    == cost(plan)

  count = plan.visits.size
  first_shares_add_up(plan, count)
  prove identical(plan.visits[..count], plan.visits)
  nights_add_up(plan, plan.days)
}

pub proof fn gap_adds_up(plan: Plan) {
  require is_sound(plan)
  claim cost(plan) - owed(plan) == unshared_travel(plan) + empty_nights(plan) + guarantee_cost(plan)
  claim guarantee_cost(plan) >= 0 and owed(plan) <= cost(plan)

  shares_add_up(plan)
  first_prices_fit(plan, plan.visits.size)
}

proof fn first_prices_fit(plan: Plan, count: Size) {
  require is_within_shares(plan) and count <= plan.visits.size
  claim plan.visits[..count].sum(visit => visit.price.units) <= first_shares(plan, count)

  if count > 0 { first_prices_fit(plan, count - 1) }
}

// What the first `places` in a line of `count` schools are dealt in all.
spec fn dealt(amount: Cost, count: Int, places: Int) -> Int {
  opaque

  claim if places == 0 { result == 0 }
  claim if places == count and count > 0 { result == amount.units }

  if count <= 0 { return 0 }
  places * (amount.units / count) + min(places, amount.units % count)
}

proof fn deal_next(amount: Cost, ahead: Size, behind: Size) {
  claim dealt(amount, ahead + 1 + behind, ahead + 1)
    == dealt(amount, ahead + 1 + behind, ahead) + part(amount, ahead, behind)

  count = ahead + 1 + behind
  prove part(amount, ahead, behind)
    == amount.units / count + if ahead < amount.units % count { 1 } else { 0 }
}

// How much of one night the first `count` schools on the tour are dealt.
spec fn night_dealt(plan: Plan, count: Size, day: Date) -> Int {
  require count <= plan.visits.size

  dealt(plan.costs.night, count_on(plan.visits, day), count_on(plan.visits[..count], day))
}

proof fn first_shares_add_up(plan: Plan, count: Size) {
  require are_in_order(plan.days) and has_booked_days(plan) and count <= plan.visits.size
  claim first_shares(plan, count)
    == plan.visits[..count].sum(visit => fee(plan.costs, visit.slot))
      + dealt(plan.costs.travel, plan.visits.size, count)
      + plan.days.sum(day => night_dealt(plan, count, day))

  if count == 0 {
    sum_bounds(plan.days, day => night_dealt(plan, count, day), 0, 0)
  } else {
    first_shares_add_up(plan, count - 1)
    deal_next(plan.costs.travel, count - 1, plan.visits.size - count)
    deal_next_night(plan, count - 1, count)
  }
}

// A school is dealt part of its own night, and of no other.
proof fn deal_next_night(plan: Plan, index: Size, next: Size) {
  require are_in_order(plan.days) and has_booked_days(plan)
  require index < plan.visits.size and next == index + 1
  claim plan.days.sum(day => night_dealt(plan, next, day))
    == plan.days.sum(day => night_dealt(plan, index, day)) + night(plan, index)

  own_day = plan.visits[index].slot.day
  (ahead, behind) =
    (count_on(plan.visits[..index], own_day), count_on(plan.visits[next..], own_day))
  prove count_on(plan.visits, own_day) == ahead + 1 + behind
  prove count_on(plan.visits[..next], own_day) == ahead + 1
  deal_next(plan.costs.night, ahead, behind)
  if plan.days.find(own_day) is some(at) {
    prove every i, day in plan.days {
      i == at or count_on(plan.visits[..next], day) == count_on(plan.visits[..index], day)
    }

    sum_differs_at(
      plan.days,
      at,
      day => night_dealt(plan, next, day),
      day => night_dealt(plan, index, day),
    )
  }
}

proof fn nights_add_up(plan: Plan, days: [Date]) {
  claim days.sum(day => night_dealt(plan, plan.visits.size, day))
    == plan.costs.night.units * (days.size - days.count(day => count_on(plan.visits, day) == 0))

  prove identical(plan.visits[..plan.visits.size], plan.visits)

  if days.size > 0 { nights_add_up(plan, days[..days.size - 1]) }
}

pub proof fn fees_add_up(costs: Costs, visits: [Visit]) {
  claim visits.sum(visit => fee(costs, visit.slot))
    == costs.fee.units * visits.sum(visit => visit.slot.session.half_days)

  if visits.size > 0 { fees_add_up(costs, visits[..visits.size - 1]) }
}
