// What an edit would do to a tour, which its author is shown before it's saved. Nothing here may
// depend on a pledge's limit, so the figures leave out any pledge that saving would commit.
import fields
import time { Date }
import ../share/money { Usd }
import ../share/slots { Session, Slot }
import ./access
import ./coverage { Coverage }
import ./plan { Costs, Plan }
import ./pledge { Pledge }
import ./state { State }
import ./tour { Tour }

pub data Totals { costs: Costs, coverage: Coverage }

pub data PriceChange {
  key visit_id: Text,
  school: Text,
  day: Date,
  session: Session,
  before: Usd,
  after: Usd,
}

pub PriceChange is fields.Fields

pub data Pledger { school: Text, slot: Slot }

pub data Preview {
  before: Totals,
  after: Totals,
  added_days: List<Date>,
  dropped_days: List<Date>,
  prices: List<PriceChange>,
  falls: Usd,
  lapsing: List<Pledger>,

  // The pledges that lower costs could commit, and what `falls` would be if all of them joined.
  may_join: List<Pledger>,
  most_falls: Usd,
}

// `after` is the edited tour, before its pledges are settled. This is none if the edit changes
// neither the costs nor the days.
pub fn of_edit(db: State, before: Tour, after: Tour, today: Date) -> Preview? {
  require before.plan.visits.size == after.plan.visits.size

  (was, now) = (before.plan, after.plan)
  if now.costs == was.costs and now.days == was.days { return none }
  (totals_before, totals_after) = (totals_of(before), totals_of(after))
  waiting = before.waiting(today)
  may_join = waiting.filter(it => has_cut(was.costs, now.costs) and now.days.has(it.slot.day))
  Preview {
    before: totals_before,
    after: totals_after,
    added_days: now.days.filter(day => not was.days.has(day)),
    dropped_days: was.days.filter(day => not now.days.has(day)),
    prices: price_changes(db, was, now),
    falls: totals_before.coverage.owed - totals_after.coverage.owed,
    lapsing: pledgers(db, waiting.filter(it => not now.days.has(it.slot.day))),
    may_join: pledgers(db, may_join),
    most_falls: totals_before.coverage.owed - owed_if_joined(now, may_join.map(it => it.slot)),
  }
}

fn has_cut(before: Costs, after: Costs) -> Bool {
  after.travel < before.travel or after.night < before.night or after.fee < before.fee
}

// What this plan's schools would owe, if others took all of `slots`.
fn owed_if_joined(plan: Plan, slots: [Slot]) -> Usd {
  List.filled_by(plan.visits.size, index => plan.price_if_joined(index, slots)).sum()
}

fn totals_of(saved: Tour) -> Totals {
  Totals { costs: saved.plan.costs, coverage: saved.coverage() }
}

fn price_changes(db: State, before: Plan, after: Plan) -> List<PriceChange> {
  require before.visits.size == after.visits.size

  var changes = List<PriceChange>()
  for index, visit in before.visits {
    changes.push(PriceChange {
      visit_id: visit.id,
      school: access.profile_of(db, visit.school_id).name,
      day: visit.slot.day,
      session: visit.slot.session,
      before: visit.price,
      after: after.visits[index].price,
    })
  }

  changes.sort_by(it => (it.day, Int(it.session)))
  changes
}

// They go by time, since their own order would show that a school has changed its limit.
fn pledgers(db: State, pledges: [Pledge]) -> List<Pledger> {
  pledges
    .map(it => Pledger { school: access.profile_of(db, it.school_id).name, slot: it.slot })
    .sorted_by(it => (it.slot.day, Int(it.slot.session)))
}
