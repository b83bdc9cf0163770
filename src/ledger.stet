// What only a tour's author sees: each school's price, and what's uncovered.
import fields
import time { Date }
import server/backend { Now, User }
import ../share/money { Usd }
import ../share/slots { Session, Slot }
import ./access
import ./coverage { Coverage }
import ./fair
import ./plan { Plan }
import ./state { State }
import ./tour { Tour }

pub data Entry {
  key visit_id: Text,
  school: Text,
  day: Date,
  session: Session,
  ceiling: Usd,
  price: Usd,
  gap: Usd,
  may_cancel: Bool,
  may_rejoin: Bool,  // if it's canceled
}

pub Entry is fields.Fields

spec fn Entry.shows(self, plan: Plan, index: Size) -> Bool {
  require index < plan.visits.size

  visit = plan.visits[index]
  @visit_id == visit.id
    and @ceiling == visit.ceiling
    and @price == visit.price
    and @gap.units == fair.share(plan, index) - visit.price.units
}

pub data Ledger { coverage: Coverage, entries: List<Entry> }

// This is none for anyone but the tour's author.
export query of_tour(user: User, db: State, now: Now, tour_id: Text) -> Ledger? {
  claim succeeds == (db.tours.row(tour_id) is not none)
  claim if succeeds {
    (result is not none) == (db.tours.row(tour_id)?.author_id == user.id)
  }

  claim if succeeds
      and db.is_valid()
      and result is some(shown)
      and db.tours.row(tour_id) is some(row) {
    row.is_summed_up_by(shown.coverage)
  }

  claim if succeeds and result is some(shown) and db.tours.row(tour_id) is some(row) {
    shown.entries.size == row.plan.visits.size and every i in 0..row.plan.visits.size {
      any entry in shown.entries { entry.shows(row.plan, i) }
    }
  }

  saved = try access.tour_for_ledger(db, user.id, tour_id)
  Ledger { coverage: saved.coverage(), entries: entries_of(db, saved, saved.today(now)) }
}

fn entries_of(db: State, saved: Tour, today: Date) -> List<Entry> {
  var entries = List<Entry>()
  for index, visit in saved.plan.visits {
    invariant entries.size == index and every i in 0..index { entries[i].shows(saved.plan, i) }

    Slot { day, session } = visit.slot
    entries.push(Entry {
      visit_id: visit.id,
      school: access.profile_of(db, visit.school_id).name,
      day,
      session,
      ceiling: visit.ceiling,
      price: visit.price,
      gap: saved.plan.share(index).total - visit.price,
      may_cancel: day >= today and not saved.is_canceled,
      may_rejoin: not access.is_last_stay(saved, visit.school_id),
    })
  }

  entries.sort_by(entry => (entry.day, Int(entry.session)))
  entries
}
