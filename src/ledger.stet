// What only a tour's author sees: each school's price, and what's uncovered.
import fields
import time { Date }
import server/backend { Now, User }
import ../share/money { Usd }
import ../share/slots { Session, Slot }
import ./access
import ./coverage { Coverage, coverage_of }
import ./plan { schools_on }
import ./state { State }

pub data Entry {
  key visit_id: Text,
  school: Text,
  day: Date,
  session: Session,
  ceiling: Usd,
  price: Usd,
  gap: Usd,
  may_cancel: Bool,
}

pub Entry is fields.Fields

pub data Ledger { coverage: Coverage, entries: List<Entry> }

// This is none for anyone but the tour's author.
export query of_tour(user: User, db: State, now: Now, tour_id: Text) -> Ledger? {
  saved = try access.tour_for_ledger(db, user.id, tour_id)
  today = saved.today(now)

  // The author of a canceled tour doesn't stay for its empty nights.
  var plan = copy saved.plan
  if saved.is_canceled {
    plan.days.retain(day => schools_on(saved.plan.visits, day) > 0)
  }

  var entries = List<Entry>()
  for index, visit in plan.visits {
    Slot { day, session } = visit.slot
    entries.push(Entry {
      visit_id: visit.id,
      school: access.profile_of(db, visit.school_id).name,
      day,
      session,
      ceiling: visit.ceiling,
      price: visit.price,
      gap: plan.share(index).total - visit.price,
      may_cancel: day >= today,
    })
  }

  entries.sort_by(entry => (entry.day, Int(entry.session)))
  Ledger { coverage: coverage_of(plan), entries }
}
