// What `State.rules` asks of a change to a tour. No mutation calls these, so a slip in one isn't
// repeated in its rule.
import time { Date }
import ./fair
import ./plan { Plan, Visit }
import ./pledge { Pledge }
import ./sound
import ./tour { Tour }

// A school that stays on a tour keeps its time and its ceiling, at a price that's no higher.
pub fn keeps_promises(earlier: Plan, current: Plan) -> Bool {
  current.visits.all(visit => {
    not earlier.has_school(visit.school_id) or earlier.visits.any(was => visit.honors(was))
  })
}

// When a school joins or the costs change, each price becomes its school's share if that's lower.
// Any other change, such as a withdrawal, leaves every price alone.
pub fn follows_shares(earlier: Plan, current: Plan) -> Bool {
  has_newcomer = current.visits.any(visit => not earlier.has_school(visit.school_id))
  if has_newcomer or current.costs != earlier.costs { return falls_to_shares(earlier, current) }
  current.visits.all(visit => {
    earlier.visits.any(was => was.school_id == visit.school_id and was.price == visit.price)
  })
}

fn falls_to_shares(earlier: Plan, current: Plan) -> Bool {
  claim result == every i in 0..current.visits.size { falls_to_share(earlier, current, i) }

  for i in 0..current.visits.size {
    if not falls_to_share(earlier, current, i) { return false }
  }

  true
}

fn falls_to_share(earlier: Plan, current: Plan, index: Size) -> Bool {
  require index < current.visits.size

  (visit, share) = (current.visits[index], fair.share(current, index))
  not earlier.has_school(visit.school_id) or earlier.visits.any(was => {
    was.school_id == visit.school_id and visit.price.units == min(was.price.units, share)
  })
}

pub fn joins_fairly(earlier: Tour, current: Plan, user_id: Str, today: Date) -> Bool {
  current.visits.all(visit => {
    earlier.plan.has_school(visit.school_id)
      or ((visit.school_id == user_id or earlier.pledges.any(it => allows(it, visit, today)))
        and visit.slot.day > today
        and not earlier.is_canceled)
  }) and prices_newcomers(earlier.plan, current)
}

pub fn allows(made: Pledge, visit: Visit, today: Date) -> Bool {
  visit.school_id == made.school_id
    and visit.slot == made.slot
    and visit.ceiling <= made.limit
    and today <= made.last_day
}

pub fn prices_newcomers(earlier: Plan, current: Plan) -> Bool {
  claim result == every i, visit in current.visits {
    earlier.has_school(visit.school_id)
      or (i >= earlier.visits.size and fair.has_fair_prices(current, i))
  }

  for i, visit in current.visits {
    if earlier.has_school(visit.school_id) { continue }
    if i < earlier.visits.size or not is_priced_fairly(current, i) { return false }
  }

  true
}

fn is_priced_fairly(current: Plan, index: Size) -> Bool {
  require index < current.visits.size
  claim result == fair.has_fair_prices(current, index)

  Visit { ceiling, price, .. } = current.visits[index]
  if price.units != min(ceiling.units, fair.share(current, index)) { return false }
  for count in index + 1..current.visits.size + 1 {
    if fair.has_ceiling_among(current, index, count) { return true }
  }

  false
}

// So nobody else can bring back a pledge that has lapsed or been taken back.
pub fn adds_only_own_pledge(earlier: Tour, current: Tour, user_id: Str) -> Bool {
  current.pledges.all(it => earlier.pledges.has(it) or it.school_id == user_id)
}

// Whether someone other than its school may end this pledge, by a change that gives `current`.
pub fn may_end(made: Pledge, current: Tour, today: Date) -> Bool {
  made.last_day < today or current.is_canceled or not sound.is_open(current.plan, made)
}

// A visit that the author ends has its price held for good, unless the whole tour is off.
pub fn holds_prices(earlier: Tour, current: Tour, user_id: Str) -> Bool {
  is_by_author = user_id == earlier.author_id and not current.is_canceled
  earlier.plan.held.all(was => current.plan.held.has(was)) and earlier.plan.visits.all(was => {
    not is_by_author
      or was.school_id == user_id
      or current.plan.has_school(was.school_id)
      or current.plan.held.has(was)
  })
}

// So a school can't hold a price for itself, as by withdrawing.
pub fn holds_nothing_else(earlier: Tour, current: Plan, user_id: Str) -> Bool {
  current.held.all(was => {
    earlier.plan.held.has(was)
      or (user_id == earlier.author_id
        and earlier.plan.visits.has(was)
        and not current.has_school(was.school_id))
  })
}

pub fn keeps_other_schools(earlier: Plan, current: Plan, user_id: Str) -> Bool {
  earlier.visits.all(visit => visit.school_id == user_id or current.has_school(visit.school_id))
}

// A school has until its day begins. The author, and whoever cancels the tour, until it ends.
pub fn ends_visits_in_time(earlier: Tour, current: Tour, user_id: Str, today: Date) -> Bool {
  may_end_todays = user_id == earlier.author_id or current.is_canceled
  earlier.plan.visits.all(visit => {
    current.plan.has_school(visit.school_id)
      or visit.slot.day > today
      or (visit.slot.day == today and may_end_todays)
  })
}

pub fn calls_off_the_rest(earlier: Tour, current: Tour, today: Date) -> Bool {
  earlier.is_canceled == current.is_canceled
    or current.plan.visits.all(visit => visit.slot.day < today)
}

pub fn stays_final(earlier: Tour, current: Tour, today: Date) -> Bool {
  is_over = earlier.is_canceled or earlier.plan.days.all(day => day < today)
  not is_over or (current.plan == earlier.plan and current.is_canceled == earlier.is_canceled)
}

// Any change that only adds schools, at fair prices, passes the rules about prices.
pub proof fn growing_keeps_rules(earlier: Plan, current: Plan) {
  require fair.has_grown(earlier, current)
  claim keeps_promises(earlier, current) and prices_newcomers(earlier, current)
  claim every visit in earlier.visits { current.has_school(visit.school_id) }
  claim if sound.is_within_shares(earlier) and fair.has_fallen(earlier, current) {
    follows_shares(earlier, current)
  }

  if current.costs == earlier.costs and current.visits.size == earlier.visits.size {
    prove every i in 0..current.visits.size { fair.share(current, i) == fair.share(earlier, i) }
  }
}
