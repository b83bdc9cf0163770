// How a school pledges to a tour.
import calls
import time { Date }
import server/backend { Tx }
import ../share/days { day_and_year }
import ../share/money { Usd, dollars }
import ../share/slots { Slot }
import ./access
import ./announcing { save_tour }
import ./pledge { Pledge }
import ./state { State }
import ./tour { Tour }
import ./visits

// Returns the school's ceiling if it's committed at once, or none if its pledge waits.
export mutation make(
  edit db: State,
  edit tx: Tx,
  tour_id: Text,
  slot: Slot,
  limit: Usd,
  last_day: Date,
) -> Usd? {
  saved = access.tour_to_pledge_to(db, tx.user_id, tour_id)
  today = saved.today(tx.now)
  if access.own_pledge(saved, tx.user_id, today) is not none {
    fail calls.invalid("Your school already has a pledge on this tour.")
  }

  check_time(saved, tx.user_id, slot, today)
  if not (today <= last_day < slot.day) {
    fail calls.invalid("Pick a day from today to the day before the visit.", field: "last_day")
  }

  least = saved.least_price(tx.user_id, slot, today)
  if limit < least {
    fail calls.invalid("That time can't cost less than {dollars(least)}.", field: "limit")
  }

  var changed = copy saved
  changed.add_pledge(Pledge { id: tx.new_id(), school_id: tx.user_id, slot, limit, last_day })
  changed.settle_pledges(today)
  save_tour(edit db, edit tx, tour_id, saved, changed)
  changed.plan.visits.first_where(it => it.school_id == tx.user_id)?.ceiling
}

fn check_time(saved: Tour, school_id: Str, slot: Slot, today: Date) {
  if slot.day <= today {
    fail calls.invalid("It's too late to book {day_and_year(slot.day)}.")
  }

  _ = saved.plan.check_open(school_id, slot) catch refusal {
    fail calls.invalid(visits.explain(refusal))
  }

  if saved.rival_pledges(school_id, today).any(it => it.slot.overlaps(slot)) {
    fail calls.invalid("Another school has pledged to that time.")
  }
}
