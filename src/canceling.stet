// How an author calls off one visit, or the rest of a tour.
import calls { Seen }
import server/backend { Tx }
import ./access
import ./saving { save_tour }
import ./state { State }
import ./tour { Tour }

export mutation cancel_visit(edit db: State, edit tx: Tx, tour_id: Text, visit_id: Text) {
  // The store's rules would let the author end any visit, and not just the one that they chose.
  claim if succeeds
      and ((old db).tours.row(tour_id), db.tours.row(tour_id)) is (some(was), some(now)) {
    any chosen in was.plan.visits {
      chosen.id == visit_id
        and now.plan.visits == was.plan.visits.filter(it => it.school_id != chosen.school_id)
    }
  }

  saved = access.own_tour(db, tx.user_id, tour_id)
  visit = saved.plan.visits.first_where(it => it.id == visit_id)
    else fail calls.not_found("That visit has already been called off.")

  // The visits that a canceled tour keeps have happened, even if the clock has since been set back.
  if saved.is_canceled or visit.slot.day < saved.today(tx.now) {
    fail calls.invalid("That visit's day has passed, so it can't be canceled.")
  }

  // So the tour hasn't ended.
  prove if db.is_valid() {
    any day in saved.plan.days { day >= saved.today(tx.now) }
  }

  var changed = copy saved
  changed.cancel_school(visit.school_id)
  prove changed.plan.visits == saved.plan.visits.filter(it => it.school_id != visit.school_id)
  save_tour(edit db, edit tx, tour_id, saved, changed)
  prove db.tours.row(tour_id) is some(row) and identical(row, changed)
}

// What someone saw when they chose to cancel a tour. A school that has joined since might change
// their mind.
pub data Stakes { tour_id: Text, visit_ids: List<Text> }

pub fn Stakes.new(tour_id: Str, saved: Tour) -> Stakes {
  Stakes { tour_id, visit_ids: saved.plan.visits.map(visit => visit.id) }
}

export mutation cancel_tour(edit db: State, edit tx: Tx, seen: Seen<Stakes>) {
  tour_id = seen.value.tour_id
  saved = access.tour_to_cancel(db, tx, tour_id)
  today = saved.today(tx.now)
  if saved.is_over(today) {
    fail calls.invalid("This tour has already ended or been canceled.")
  }

  seen.check_unchanged(
    Stakes(tour_id, saved),
    message: "A school has just joined or left. Please look again.",
  )

  var changed = copy saved
  changed.cancel_from(today)
  changed.lapse_pledges(today)
  save_tour(edit db, edit tx, tour_id, saved, changed)

  // The store's rules about deadlines need these, and their own search doesn't always find them.
  prove saved.today(tx.now) == today
  prove db.tours.row(tour_id) is some(row) and identical(row, changed)
  prove changed.is_canceled and changed.plan.visits.all(it => it.slot.day < today)
}
