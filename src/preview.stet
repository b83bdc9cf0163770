// What an edit would do to a tour, which its author is shown before it's saved.
import fields
import time { Date }
import ../share/money { Usd }
import ../share/slots { Session, Slot }
import ./access
import ./coverage { Coverage }
import ./plan { Costs, Plan }
import ./pledge { Pledge }
import ./state { State }
import ./tour { Tour }

pub data Totals { costs: Costs, coverage: Coverage }

pub data PriceChange {
  key visit_id: Text,
  school: Text,
  day: Date,
  session: Session,
  before: Usd,
  after: Usd,
}

pub PriceChange is fields.Fields

pub data Pledger { school: Text, slot: Slot }

pub data Preview {
  before: Totals,
  after: Totals,
  added_days: List<Date>,
  dropped_days: List<Date>,
  prices: List<PriceChange>,
  falls: Usd,
  lapsing: List<Pledger>,
}

// `after` is the edited tour, before its pledges are settled. This is none if the edit changes
// neither the costs nor the days.
pub fn of_edit(db: State, before: Tour, after: Tour, today: Date) -> Preview? {
  require before.plan.visits.size == after.plan.visits.size

  (was, now) = (before.plan, after.plan)
  if now.costs == was.costs and now.days == was.days { return none }
  (totals_before, totals_after) = (totals_of(before), totals_of(after))
  Preview {
    before: totals_before,
    after: totals_after,
    added_days: now.days.filter(day => not was.days.has(day)),
    dropped_days: was.days.filter(day => not now.days.has(day)),
    prices: price_changes(db, was, now),
    falls: totals_before.coverage.owed - totals_after.coverage.owed,
    lapsing: pledgers(db, before.waiting(today).filter(it => not now.days.has(it.slot.day))),
  }
}

fn totals_of(saved: Tour) -> Totals {
  Totals { costs: saved.plan.costs, coverage: saved.coverage() }
}

fn price_changes(db: State, before: Plan, after: Plan) -> List<PriceChange> {
  require before.visits.size == after.visits.size

  var changes = List<PriceChange>()
  for index, visit in before.visits {
    changes.push(PriceChange {
      visit_id: visit.id,
      school: access.profile_of(db, visit.school_id).name,
      day: visit.slot.day,
      session: visit.slot.session,
      before: visit.price,
      after: after.visits[index].price,
    })
  }

  changes.sort_by(it => (it.day, Int(it.session)))
  changes
}

// They go by time, since their own order would show that a school has changed its limit.
fn pledgers(db: State, pledges: [Pledge]) -> List<Pledger> {
  pledges
    .map(it => Pledger { school: access.profile_of(db, it.school_id).name, slot: it.slot })
    .sorted_by(it => (it.slot.day, Int(it.slot.session)))
}
