// The brief's way of dividing costs, in cents. Claims and the store's rules judge plan.stet by
// this, so it mustn't call any of the code that works out a price.
part proofs/adding_shares
part proofs/choosing_groups
part proofs/joining_groups
part proofs/moving_shares

import time { Date }
import ../share/money { Cost }
import ../share/slots { Slot }
import ./plan { Costs, Plan, Visit }
import ./pledge { Pledge }

// What a school gets if `cost` is dealt out a cent at a time, along a line that has `ahead` schools
// before it and `behind` after it.
pub fn part(cost: Cost, ahead: Size, behind: Size) -> Int {
  claim 0 <= result <= cost.units

  (cost.units + behind) / (ahead + 1 + behind)
}

pub fn count_on(visits: [Visit], day: Date) -> Size { visits.count(it => it.slot.day == day) }

pub fn fee(costs: Costs, slot: Slot) -> Int {
  if slot.session is :full_day { 2 * costs.fee.units } else { costs.fee.units }
}

// Travel is divided among all the schools.
pub fn travel(plan: Plan, index: Size) -> Int {
  require index < plan.visits.size

  part(plan.costs.travel, index, plan.visits.size - index - 1)
}

// A night is divided among that day's schools.
pub fn night(plan: Plan, index: Size) -> Int {
  require index < plan.visits.size

  day = plan.visits[index].slot.day
  (ahead, behind) = (plan.visits[..index], plan.visits[index + 1..])
  part(plan.costs.night, count_on(ahead, day), count_on(behind, day))
}

pub fn share(plan: Plan, index: Size) -> Int {
  require index < plan.visits.size

  fee(plan.costs, plan.visits[index].slot) + travel(plan, index) + night(plan, index)
}

// The share of one more school, at the end of both lines.
pub fn quote(plan: Plan, slot: Slot) -> Int {
  fee(plan.costs, slot)
    + part(plan.costs.travel, plan.visits.size, 0)
    + part(plan.costs.night, count_on(plan.visits, slot.day), 0)
}

// Whether the price of a visit that the author `canceled` is held for this school and this time.
pub fn is_held(canceled: Visit, school_id: Str, slot: Slot) -> Bool {
  canceled.school_id == school_id
    and (canceled.slot.session is :full_day or slot.session is not :full_day)
}

// A school joins at the lowest of a newcomer's share and any price that's held for it.
pub fn is_joining_price(plan: Plan, school_id: Str, slot: Slot, cents: Int) -> Bool {
  is_lowest(plan.held, school_id, slot, quote(plan, slot), cents)
}

// Whether `cents` is the lowest of a school's `full_share` and any price that's held for it.
pub fn is_lowest(held: [Visit], school_id: Str, slot: Slot, full_share: Int, cents: Int) -> Bool {
  cents <= full_share
    and held.all(was => not is_held(was, school_id, slot) or cents <= was.price.units)
    and (cents == full_share
      or held.any(was => is_held(was, school_id, slot) and cents == was.price.units))
}

// ## Groups

// The share that the school at `index` had when only the first `count` schools had joined.
pub fn share_among(plan: Plan, index: Size, count: Size) -> Int {
  require index < count <= plan.visits.size

  slot = plan.visits[index].slot
  (ahead, behind) = (plan.visits[..index], plan.visits[index + 1..count])
  fee(plan.costs, slot)
    + part(plan.costs.travel, index, count - index - 1)
    + part(plan.costs.night, count_on(ahead, slot.day), count_on(behind, slot.day))
}

pub fn pledged_on(pledges: [Pledge], day: Date) -> Size { pledges.count(it => it.slot.day == day) }

// The share of the school at `index`, if its whole group went on the end of both lines.
pub spec fn share_in(plan: Plan, group: [Pledge], index: Size) -> Int {
  require index < group.size

  slot = group[index].slot
  ahead = count_on(plan.visits, slot.day) + pledged_on(group[..index], slot.day)
  fee(plan.costs, slot)
    + part(plan.costs.travel, plan.visits.size + index, group.size - index - 1)
    + part(plan.costs.night, ahead, pledged_on(group[index + 1..], slot.day))
}

pub spec fn is_within_limit(plan: Plan, group: [Pledge], index: Size) -> Bool {
  require index < group.size

  Pledge { school_id, slot, limit, .. } = group[index]
  share_in(plan, group, index) <= limit.units
    or any was in plan.held { is_held(was, school_id, slot) and was.price <= limit }
}

pub spec fn can_join(plan: Plan, group: [Pledge]) -> Bool {
  every i in 0..group.size { is_within_limit(plan, group, i) }
}

// Whether a school's ceiling is its share among the first `count` schools, or a lower held price.
pub fn has_ceiling_among(plan: Plan, index: Size, count: Size) -> Bool {
  require index < count <= plan.visits.size

  Visit { school_id, slot, ceiling, .. } = plan.visits[index]
  is_lowest(plan.held, school_id, slot, share_among(plan, index, count), ceiling.units)
}

// A newcomer's ceiling counts its own group. A later one in the same change may lower its price.
pub spec fn has_fair_prices(plan: Plan, index: Size) -> Bool {
  opaque

  require index < plan.visits.size

  plan.visits[index].price.units == min(plan.visits[index].ceiling.units, share(plan, index))
    and any count in index + 1..plan.visits.size + 1 { has_ceiling_among(plan, index, count) }
}

// Whether `after` keeps each visit, and adds only new schools, at fair prices.
pub spec fn has_grown(before: Plan, after: Plan) -> Bool {
  identical(before.held, after.held)
    and before.visits.size <= after.visits.size
    and (every i, was in before.visits { after.visits[i].honors(was) })
    and every i in before.visits.size..after.visits.size {
      has_fair_prices(after, i) and not before.has_school(after.visits[i].school_id)
    }
}

// Whether each earlier price has fallen to its share, and no further.
pub spec fn has_fallen(before: Plan, after: Plan) -> Bool {
  before.visits.size <= after.visits.size and every i, was in before.visits {
    after.visits[i].price.units == min(was.price.units, share(after, i))
  }
}

// ## Totals

pub spec fn cost(plan: Plan) -> Int {
  plan.costs.travel.units
    + plan.costs.night.units * plan.days.size
    + plan.visits.sum(visit => fee(plan.costs, visit.slot))
}

pub spec fn owed(plan: Plan) -> Int { plan.visits.sum(visit => visit.price.units) }

pub spec fn unshared_travel(plan: Plan) -> Int {
  if plan.visits.size == 0 { plan.costs.travel.units } else { 0 }
}

pub spec fn empty_nights(plan: Plan) -> Int {
  plan.costs.night.units * plan.days.count(day => count_on(plan.visits, day) == 0)
}

// What the guarantee costs the author.
pub spec fn guarantee_cost(plan: Plan) -> Int { first_shares(plan, plan.visits.size) - owed(plan) }

pub spec fn first_shares(plan: Plan, count: Size) -> Int {
  require count <= plan.visits.size

  if count == 0 { 0 } else { first_shares(plan, count - 1) + share(plan, count - 1) }
}
