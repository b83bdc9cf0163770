// What `State.rules` asks of a change to a tour. No mutation calls these, so a slip in one isn't
// repeated in its rule.
import time { Date }
import ./fair
import ./plan { Plan }
import ./tour { Tour }

// A school that stays on a tour keeps its time and its ceiling, at a price that's no higher.
pub fn keeps_promises(earlier: Plan, current: Plan) -> Bool {
  current.visits.all(visit => {
    not earlier.has_school(visit.school_id) or earlier.visits.any(was => visit.honors(was))
  })
}

pub fn joins_fairly(earlier: Tour, current: Plan, user_id: Str, today: Date) -> Bool {
  current.visits.all(visit => {
    earlier.plan.has_school(visit.school_id)
      or (visit.school_id == user_id
        and visit.ceiling.units == fair.quote(earlier.plan, visit.slot)
        and visit.slot.day > today
        and not earlier.is_canceled)
  })
}

pub fn keeps_other_schools(earlier: Plan, current: Plan, user_id: Str) -> Bool {
  earlier.visits.all(visit => visit.school_id == user_id or current.has_school(visit.school_id))
}
