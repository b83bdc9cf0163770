// What only a tour's author sees: each school's price, and what's uncovered.
import fields
import time { Date }
import server/backend { Now, User }
import ../share/money { Usd }
import ../share/slots { Session, Slot }
import ./access
import ./coverage { Coverage, coverage_of }
import ./state { State }

pub data Entry {
  key visit_id: Text,
  school: Text,
  day: Date,
  session: Session,
  ceiling: Usd,
  price: Usd,
  gap: Usd,
  may_cancel: Bool,
}

pub Entry is fields.Fields

pub data Ledger { coverage: Coverage, entries: List<Entry> }

// This is none for anyone but the tour's author.
export query of_tour(user: User, db: State, now: Now, tour_id: Text) -> Ledger? {
  saved = try access.tour_for_ledger(db, user.id, tour_id)
  today = saved.today(now)
  var entries = List<Entry>()
  for index, visit in saved.plan.visits {
    Slot { day, session } = visit.slot
    entries.push(Entry {
      visit_id: visit.id,
      school: access.profile_of(db, visit.school_id).name,
      day,
      session,
      ceiling: visit.ceiling,
      price: visit.price,
      gap: saved.plan.share(index).total - visit.price,
      may_cancel: day >= today and not saved.is_canceled,
    })
  }

  entries.sort_by(entry => (entry.day, Int(entry.session)))
  Ledger { coverage: saved.coverage(), entries }
}
