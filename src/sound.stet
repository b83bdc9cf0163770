// What's true of every saved tour. `State.rules` proves that no mutation breaks it, and
// `State.invariants` tests each part, which also covers the rows that a server starts with.
import time { Date }
import ../share/slots { Slot }
import ./fair
import ./group
import ./plan { Plan, Visit }
import ./pledge { Pledge }

pub spec fn is_sound(plan: Plan) -> Bool {
  are_in_order(plan.days)
    and has_booked_days(plan)
    and are_all_apart(plan.visits)
    and is_within_shares(plan)
}

// So no night is counted twice, and the last day in the list is the one on which the tour ends.
pub spec fn are_in_order(days: [Date]) -> Bool {
  every j in 0..days.size {
    every i in 0..j { days[i] < days[j] }
  }
}

pub spec fn are_all_apart(visits: [Visit]) -> Bool {
  every j in 0..visits.size {
    every i in 0..j { are_apart(visits[i], visits[j]) }
  }
}

pub fn are_apart(one: Visit, other: Visit) -> Bool {
  one.school_id != other.school_id and can_both_be_booked(one.slot, other.slot)
}

// This doesn't call `Slot.overlaps`, which is what a commitment goes by.
pub fn can_both_be_booked(one: Slot, other: Slot) -> Bool {
  one.day != other.day
    or (one.session, other.session) is (:morning, :afternoon) | (:afternoon, :morning)
}

pub spec fn is_within_shares(plan: Plan) -> Bool {
  every i in 0..plan.visits.size { plan.visits[i].price.units <= fair.share(plan, i) }
}

// ## Pledges

// Any or all of these could be booked, if their limits allowed.
pub spec fn are_open(plan: Plan, pledges: [Pledge]) -> Bool {
  (every it in pledges { is_open(plan, it) }) and are_all_compatible(pledges)
}

pub fn is_open(plan: Plan, made: Pledge) -> Bool {
  plan.days.has(made.slot.day) and plan.visits.all(visit => {
    visit.school_id != made.school_id and can_both_be_booked(visit.slot, made.slot)
  })
}

pub spec fn are_all_compatible(pledges: [Pledge]) -> Bool {
  every j in 0..pledges.size {
    every i in 0..j { are_compatible(pledges[i], pledges[j]) }
  }
}

pub fn are_compatible(one: Pledge, other: Pledge) -> Bool {
  one.school_id != other.school_id and can_both_be_booked(one.slot, other.slot)
}

// However some of these are chosen, they can't join together, each within its limit.
pub spec fn are_settled(plan: Plan, pledges: [Pledge]) -> Bool {
  opaque

  every chosen: List<Pledge> {
    among(pledges, chosen).size == 0 or not fair.can_join(plan, among(pledges, chosen))
  }
}

pub spec fn among(pledges: [Pledge], chosen: [Pledge]) -> [Pledge] {
  pledges.filter(it => chosen.has(it))
}

// ## The tests that run

pub fn has_no_flaw(plan: Plan) -> Bool {
  claim result == is_sound(plan)

  has_days_in_order(plan)
    and has_booked_days(plan)
    and has_no_double_booking(plan)
    and has_no_price_above_share(plan)
}

pub fn has_days_in_order(plan: Plan) -> Bool {
  claim result == are_in_order(plan.days)

  for j, later in plan.days {
    if not plan.days[..j].all(day => day < later) { return false }
  }

  true
}

pub fn has_booked_days(plan: Plan) -> Bool {
  plan.visits.all(visit => plan.days.has(visit.slot.day))
}

pub fn has_no_double_booking(plan: Plan) -> Bool {
  claim result == are_all_apart(plan.visits)

  for j, later in plan.visits {
    if not plan.visits[..j].all(visit => are_apart(visit, later)) { return false }
  }

  true
}

pub fn has_no_price_above_share(plan: Plan) -> Bool {
  claim result == is_within_shares(plan)

  for i, visit in plan.visits {
    if visit.price.units > fair.share(plan, i) { return false }
  }

  true
}

pub fn has_open_pledges(plan: Plan, pledges: [Pledge]) -> Bool {
  claim result == are_open(plan, pledges)

  for j, later in pledges {
    if not is_open(plan, later) { return false }
    if not pledges[..j].all(it => are_compatible(it, later)) { return false }
  }

  true
}

pub fn has_no_ready_group(plan: Plan, pledges: [Pledge]) -> Bool {
  claim result == are_settled(plan, pledges)

  group.largest_group(plan, pledges).is_empty()
}

// This doesn't call `coverage_of`, which is what the author is shown.
pub fn has_no_profit(plan: Plan) -> Bool {
  claim result == (fair.owed(plan) <= fair.cost(plan))
  claim if is_sound(plan) { result } by { fair.gap_adds_up(plan) }

  Plan { costs, days, visits, held: _ } = plan
  fees = visits.sum(visit => fair.fee(costs, visit.slot))
  visits.sum(visit => visit.price.units)
    <= costs.travel.units + costs.night.units * days.size + fees
}
