// Finds the pledges that can be committed together.
import ./plan { Plan }
import ./pledge { Pledge }

// Commits groups until none is left. A school that was left out of one then comes later in line,
// which can save it an odd cent.
pub fn commit_all(edit plan: Plan, edit pledges: List<Pledge>) {
  loop {
    group = largest_group(plan, pledges)
    if group.is_empty() { return }
    plan.commit_group(group)
    pledges.retain(it => not group.has(it))
  }
}

// The most of these `pledges` that can join together, each within its limit, in their order.
//
// No price falls when a school drops out. So one that's over its limit now is over it in any
// smaller group, and can be left out for good.
pub fn largest_group(plan: Plan, pledges: [Pledge]) -> List<Pledge> {
  var group: List<Pledge> = pledges
  while first_over_limit(plan, group) is some(index) { _ = group.remove(index) }
  group
}

fn first_over_limit(plan: Plan, group: [Pledge]) -> Size? {
  for index, member in group {
    if plan.price_in(group, index) > member.limit { return index }
  }

  none
}
