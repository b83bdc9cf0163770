// How a school pledges to a tour, changes its pledge and takes it back.
import calls
import time { Date }
import server/backend { Now, Tx, User }
import ../share/money { Usd, dollars }
import ../share/slots { Slot }
import ./access
import ./booking
import ./pledge { Pledge }
import ./saving { save_tour, settle_and_save }
import ./state { State }
import ./tour { Tour }
import ./tour_rules

pub data OwnPledge { id: Text, slot: Slot, limit: Usd, last_day: Date }

pub fn own_pledge(saved: Tour, user_id: Str, today: Date) -> OwnPledge? {
  Pledge { id, slot, limit, last_day, .. } = try access.find_waiting_pledge(saved, user_id, today)
  OwnPledge { id, slot, limit, last_day }
}

// A time that the school could pledge to, and the limit that's enough for it: today, with all the
// other pledges, and with a school at each other free half-day.
pub data Choice { slot: Slot, price: Usd, after_pledges: Usd, least: Usd }

// `lapse` says why the school's latest pledge has lapsed, if it has.
pub data Standing { today: Date, waiting: OwnPledge?, lapse: Text?, choices: List<Choice> }

export query mine_on(user: User, db: State, now: Now, tour_id: Text) -> Standing {
  saved = access.tour_to_show(db, user.id, tour_id)
  today = saved.today(now)
  may_join = access.join_refusal(db, user.id, saved) is none and not saved.plan.has_school(user.id)
  Standing {
    today,
    waiting: own_pledge(saved, user.id, today),
    lapse: access.own_lapse(saved, user.id, today).map(it => it.explain()),
    choices: if may_join { choices_for(saved, user.id, today) } else { [] },
  }
}

fn choices_for(saved: Tour, school_id: Str, today: Date) -> List<Choice> {
  pledged = saved.rival_pledges(school_id, today).map(it => it.slot)
  unpledged = saved.open_slots(today).filter(slot => not pledged.any(it => it.overlaps(slot)))
  unpledged.map(slot => Choice {
    slot,
    price: saved.plan.price_for(school_id, slot),
    after_pledges: saved.plan.enough_beside(school_id, slot, pledged),
    least: saved.least_price(school_id, slot, today),
  })
}

// Whether the school is booked or has a pledge, and either way on no other terms than these.
spec fn has_as_given(saved: Tour, school_id: Str, slot: Slot, limit: Usd, last_day: Date) -> Bool {
  (saved.plan.has_school(school_id) or any it in saved.pledges { it.school_id == school_id })
    and (every visit in saved.plan.visits {
      visit.school_id != school_id or (visit.slot == slot and visit.ceiling <= limit)
    })
    and every it in saved.pledges {
      it.school_id != school_id
        or (it.slot == slot and it.limit == limit and it.last_day == last_day)
    }
}

spec fn is_waiting(db: State, user_id: Str, now: Moment, tour_id: Text, pledge_id: Str) -> Bool {
  saved = db.tours.row(tour_id) else return false
  any it in saved.pledges {
    it.id == pledge_id and it.school_id == user_id and it.last_day >= saved.today(now)
  }
}

// Returns the school's ceiling if it's committed at once, or none if its pledge waits.
export mutation make(
  edit db: State,
  edit tx: Tx,
  tour_id: Text,
  slot: Slot,
  limit: Usd,
  last_day: Date,
) -> Usd? {
  claim if succeeds {
    db.tours.row(tour_id) is some(row) and has_as_given(row, tx.user_id, slot, limit, last_day)
  }

  saved = access.tour_to_pledge_to(db, tx.user_id, tour_id)
  if access.find_waiting_pledge(saved, tx.user_id, saved.today(tx.now)) is not none {
    fail calls.invalid("Your school already has a pledge on this tour.")
  }

  save_pledge(edit db, edit tx, tour_id, saved, slot, limit, last_day)
}

// The changed pledge has a new id, so an old screen can't undo a change that it hasn't shown.
export mutation change(
  edit db: State,
  edit tx: Tx,
  tour_id: Text,
  pledge_id: Text,
  slot: Slot,
  limit: Usd,
  last_day: Date,
) -> Usd? {
  claim if succeeds { is_waiting(old db, tx.user_id, tx.now, tour_id, pledge_id) }
  claim if succeeds {
    db.tours.row(tour_id) is some(row) and has_as_given(row, tx.user_id, slot, limit, last_day)
  }

  saved = access.tour_to_pledge_to(db, tx.user_id, tour_id)
  check_is_waiting(saved, tx.user_id, pledge_id, saved.today(tx.now))
  save_pledge(edit db, edit tx, tour_id, saved, slot, limit, last_day)
}

export mutation take_back(edit db: State, edit tx: Tx, tour_id: Text, pledge_id: Text) {
  claim if (old db).is_valid() {
    (fails calls.CallError) != is_waiting(old db, tx.user_id, tx.now, tour_id, pledge_id)
  }

  claim if succeeds
      and ((old db).tours.row(tour_id), db.tours.row(tour_id)) is (some(was), some(now)) {
    now.plan == was.plan
      and now.leavers == was.leavers
      and every it in now.pledges { it.school_id != tx.user_id }
  }

  saved = access.any_tour(db, tour_id)
  check_is_waiting(saved, tx.user_id, pledge_id, saved.today(tx.now))
  var changed = copy saved
  changed.forget_pledge(tx.user_id)
  save_tour(edit db, edit tx, tour_id, saved, changed)
}

fn check_is_waiting(saved: Tour, school_id: Str, pledge_id: Str, today: Date) {
  if saved.plan.has_school(school_id) {
    fail calls.invalid("Your school has been committed to this tour, and its visit stays.")
  }

  current = access.find_waiting_pledge(saved, school_id, today)
    else fail calls.not_found("Your school has no pledge waiting on this tour.")

  if current.id != pledge_id {
    fail calls.invalid("Your school's pledge has changed since then. Please look again.")
  }
}

fn save_pledge(
  edit db: State,
  edit tx: Tx,
  tour_id: Str,
  saved: Tour,
  slot: Slot,
  limit: Usd,
  last_day: Date,
) -> Usd? {
  proved require not saved.is_canceled
  claim if succeeds {
    db.tours.row(tour_id) is some(row) and has_as_given(row, tx.user_id, slot, limit, last_day)
  }

  // The store's rules need these.
  claim if succeeds and db.tours.row(tour_id) is some(row) {
    tour_rules.joins_fairly(saved, row.plan, tx.user_id, saved.today(tx.now))
      and (not saved.is_valid() or row.is_valid())
  }

  claim db.tours.differs_only_at(old db.tours, tour_id)

  today = saved.today(tx.now)
  check_time(saved, tx.user_id, slot, today)
  if not (today <= last_day < slot.day) {
    fail calls.invalid("Pick a day from today to the day before the visit.", field: "last_day")
  }

  least = saved.least_price(tx.user_id, slot, today)
  if limit < least {
    fail calls.invalid(
      "The least that you can pledge for that time is {dollars(least)}.",
      field: "limit",
    )
  }

  var changed = copy saved
  changed.add_pledge(Pledge { id: tx.new_id(), school_id: tx.user_id, slot, limit, last_day })
  prove if saved.is_valid() { changed.has_no_rivals(today) }
  spec made = changed.pledges[changed.pledges.size - 1]
  prove changed.pledges.has(made)
  settle_and_save(edit db, edit tx, tour_id, saved, edit changed, today)
  prove changed.pledges.has(made) or changed.plan.has_school(tx.user_id)
  prove if saved.is_valid() { changed.is_valid() }
  prove has_as_given(changed, tx.user_id, slot, limit, last_day)
  changed.plan.visits.first_where(it => it.school_id == tx.user_id)?.ceiling
}

fn check_time(saved: Tour, school_id: Str, slot: Slot, today: Date) {
  booking.check_not_begun(slot, today)
  _ = saved.plan.check_open(school_id, slot) catch refusal {
    fail calls.invalid(booking.explain(refusal))
  }

  if saved.rival_pledges(school_id, today).any(it => it.slot.overlaps(slot)) {
    fail calls.invalid("Another school has pledged to that time.")
  }
}

pub spec fn has_no_pledge(db: State, tour_id: Text, school_id: Str) -> Bool {
  saved = db.tours.row(tour_id) else return true
  every it in saved.pledges { it.school_id != school_id }
}

spec fn has_lost_only(before: State, after: State, tour_id: Text, school_id: Str) -> Bool {
  was = before.tours.row(tour_id) else return after.tours.row(tour_id) is none
  now = after.tours.row(tour_id) else return false
  identical(now, Tour { ..was, pledges: now.pledges, lapses: now.lapses })
    and (every it in now.pledges { was.pledges.has(it) })
    and every it in was.pledges { now.pledges.has(it) or it.school_id == school_id }
}

// For a school that has been disabled. Its pledges don't come back if it's enabled again.
pub fn lapse_all_of(edit db: State, edit tx: Tx, school_id: Str) {
  claim if succeeds {
    every id: Text { has_no_pledge(db, id, school_id) }
  }

  tour_ids = db.tours.all_with_key(it => it.pledged, school_id).keys()
  for done, tour_id in tour_ids {
    invariant every id: Text { has_no_pledge(db, id, school_id) or tour_ids[done..].has(id) }
    invariant if (old db).is_valid() { db.is_valid() }
    invariant every id: Text { has_lost_only(old db, db, id, school_id) }

    saved = access.find_tour(db, tour_id) else panic("an index only lists rows that are there")
    var changed = copy saved
    changed.lapse_disabled(school_id, saved.today(tx.now))
    save_tour(edit db, edit tx, tour_id, saved, changed)
  }
}
