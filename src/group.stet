// Finds the pledges that can be committed together.
import ./fair
import ./plan { Plan }
import ./pledge { Pledge }
import ./sound { among, are_all_compatible, are_open, are_settled, is_sound, is_within_shares }

// Commits groups until none is left. A school that was left out of one then comes later in line,
// which can save it an odd cent.
pub fn commit_all(edit plan: Plan, edit pledges: List<Pledge>) {
  claim are_settled(plan, pledges)
  claim has_taken_in(old plan, old pledges, plan, pledges)
  claim if plan.visits.size == (old plan).visits.size { identical(plan, old plan) }
  claim if are_settled(old plan, old pledges) { identical(plan, old plan) }
  claim if are_bookable(old plan, old pledges) { is_sound(plan) and are_open(plan, pledges) }

  loop {
    invariant has_taken_in(old plan, old pledges, plan, pledges)
    invariant if are_bookable(old plan, old pledges) { are_bookable(plan, pledges) }
    invariant if plan.visits.size == (old plan).visits.size { identical(plan, old plan) }
    invariant if are_settled(old plan, old pledges) {
      identical(plan, old plan) and are_settled(plan, pledges)
    }

    proof fair.fewer_pledges_stay_settled(plan, pledges, it => not plan.has_school(it.school_id))
    pledges.retain(it => not plan.has_school(it.school_id))
    prove has_taken_in(old plan, old pledges, plan, pledges)
    prove if are_bookable(old plan, old pledges) { is_sound(plan) and are_open(plan, pledges) }
    group = largest_group(plan, pledges)
    if group.is_empty() { return }
    spec before = plan
    plan.commit_group(group)
    proof fair.grows_again(old plan, before, plan)
  }
}

// Each of these pledges is for a free time, unless its school is already on the tour.
pub spec fn are_bookable(plan: Plan, pledges: [Pledge]) -> Bool {
  is_sound(plan)
    and are_all_compatible(pledges)
    and every it in pledges { plan.has_school(it.school_id) or sound.is_open(plan, it) }
}

// Whether `after` is `before` with some of the `pledges` committed, and the rest `left`.
pub spec fn has_taken_in(before: Plan, pledges: [Pledge], after: Plan, left: [Pledge]) -> Bool {
  identical(after, Plan { ..before, visits: after.visits })
    and fair.has_grown(before, after)
    and (not is_within_shares(before) or fair.has_fallen(before, after))
    and (every i in before.visits.size..after.visits.size {
      any it in pledges { it.allows(after.visits[i]) }
    })
    and (every it in left { pledges.has(it) })
    and every it in pledges { left.has(it) or after.has_school(it.school_id) }
}

// The most of these `pledges` that can join together, each within its limit, in their order.
//
// No price falls when a school drops out. So one that's over its limit now is over it in any
// smaller group, and can be left out for good.
pub fn largest_group(plan: Plan, pledges: [Pledge]) -> List<Pledge> {
  claim identical(result, among(pledges, result)) and fair.can_join(plan, result)
  claim has_every_group(plan, pledges, result)

  var group: List<Pledge> = pledges
  while first_over_limit(plan, group) is some(index) {
    // What's left is in order, and no school that could be part of a group has been left out.
    invariant identical(group, among(pledges, group)) and has_every_group(plan, pledges, group)

    over = copy group[index]
    spec before = group
    group.retain(it => it != over)
    proof fair.dropping_keeps_order(pledges, before, group, over)
    prove has_every_group(plan, pledges, group) by {
      fair.dropping_loses_no_group(plan, pledges, before, index, group)
    }
  }

  group
}

// Whether any of the `pledges` that can join together are all in `group`.
pub spec fn has_every_group(plan: Plan, pledges: [Pledge], group: [Pledge]) -> Bool {
  every chosen: List<Pledge> {
    if fair.can_join(plan, among(pledges, chosen)) {
      identical(among(group, chosen), among(pledges, chosen))
    }
  }
}

fn first_over_limit(plan: Plan, group: [Pledge]) -> Size? {
  claim match result {
    none => fair.can_join(plan, group)
    some(index) => index < group.size and not fair.is_within_limit(plan, group, index)
  }

  for index, member in group {
    invariant every i in 0..index { fair.is_within_limit(plan, group, i) }

    if plan.price_in(group, index) > member.limit { return index }
  }

  none
}
