// How a school commits to a tour, and how it withdraws.
import calls
import server/backend { Now, Tx, User }
import ../share/money { Usd }
import ../share/slots { Slot }
import ./access
import ./booking
import ./fair
import ./plan { Share }
import ./saving { save_tour, settle_and_save }
import ./sound
import ./state { State }
import ./tour { Tour }

pub data OwnVisit {
  id: Text,
  slot: Slot,
  ceiling: Usd,
  price: Usd,
  share: Share,
  price_if_full: Usd,
  may_withdraw: Bool,
  may_rejoin: Bool,  // if it withdraws
}

pub fn own_visit(saved: Tour, user: User, now: Moment) -> OwnVisit? {
  index = try access.own_visit_index(saved, user.id)
  visit = saved.plan.visits[index]
  today = saved.today(now)
  OwnVisit {
    id: visit.id,
    slot: visit.slot,
    ceiling: visit.ceiling,
    price: visit.price,
    share: saved.plan.share(index),
    price_if_full: saved.plan.price_if_joined(index, saved.open_half_days(today)),
    may_withdraw: visit.slot.day > today and not saved.is_canceled,
    may_rejoin: not access.is_last_stay(saved, user.id),
  }
}

export query mine_on(user: User, db: State, now: Now, tour_id: Text) -> OwnVisit? {
  claim if succeeds and db.tours.row(tour_id) is some(row) {
    (result is not none) == row.plan.has_school(user.id)
  }

  claim if succeeds and result is some(shown) and db.tours.row(tour_id) is some(row) {
    any visit in row.plan.visits {
      visit.school_id == user.id
        and shown.slot == visit.slot
        and shown.ceiling == visit.ceiling
        and shown.price == visit.price
    }
  }

  own_visit(access.tour_to_show(db, user.id, tour_id), user, now)
}

// All that the rules ask of a commitment. This calls none of the code that decides.
spec fn may_commit(
  db: State,
  user_id: Str,
  now: Moment,
  tour_id: Text,
  slot: Slot,
  accepted: Usd,
) -> Bool {
  saved = db.tours.row(tour_id) else return false
  db.profiles.row(user_id)?.kind == :school
    and not saved.is_canceled
    and not db.disabled.has(saved.author_id)
    and saved.leavers.count(id => id == user_id) < 2
    and saved.plan.days.has(slot.day)
    and slot.day > saved.today(now)
    and (fair.quote(saved.plan, slot) <= accepted.units
      or any was in saved.plan.held { fair.is_held(was, user_id, slot) and was.price <= accepted })
    and every visit in saved.plan.visits {
      visit.school_id != user_id and sound.can_both_be_booked(visit.slot, slot)
    }
}

// `accepted` is the price on the librarian's screen, which may be old. It's only compared, and the
// school gets today's price, which this returns.
export mutation commit(
  edit db: State,
  edit tx: Tx,
  tour_id: Text,
  slot: Slot,
  accepted: Usd,
) -> Usd {
  // Its only other failure is the store's, as when the disk can't be read.
  claim (fails calls.CallError) != may_commit(old db, tx.user_id, tx.now, tour_id, slot, accepted)
  claim if succeeds {
    result <= accepted and db.tours.row(tour_id) is some(row) and any visit in row.plan.visits {
      visit.school_id == tx.user_id and visit.slot == slot and visit.ceiling == result
    }
  }

  // Any group that it brings in comes afterward.
  claim if succeeds and (old db).tours.row(tour_id) is some(row) {
    fair.is_joining_price(row.plan, tx.user_id, slot, result.units)
  }

  // A school whose visit the author canceled pays no more than it did, unless it stays longer.
  claim if succeeds and (old db).tours.row(tour_id) is some(row) {
    every was in row.plan.held {
      was.school_id != tx.user_id
        or slot.session.half_days > was.slot.session.half_days
        or result <= was.price
    }
  }

  saved = access.tour_to_join(db, tx.user_id, tour_id)
  today = saved.today(tx.now)
  booking.check_not_begun(slot, today)

  var changed = copy saved
  price = changed.plan.commit(tx.new_id(), tx.user_id, slot, accepted) catch refusal {
    fail calls.invalid(booking.explain(refusal))
  }

  changed.forget_pledge(tx.user_id)
  settle_and_save(edit db, edit tx, tour_id, saved, edit changed, today)
  price
}

spec fn may_withdraw(db: State, user_id: Str, now: Moment, tour_id: Text, visit_id: Str) -> Bool {
  saved = db.tours.row(tour_id) else return false
  not saved.is_canceled and any visit in saved.plan.visits {
    visit.id == visit_id and visit.school_id == user_id and visit.slot.day > saved.today(now)
  }
}

// This names the visit, so that an old screen can't withdraw one that has been booked since.
export mutation withdraw(edit db: State, edit tx: Tx, tour_id: Text, visit_id: Text) {
  claim if (old db).is_valid() {
    (fails calls.CallError) != may_withdraw(old db, tx.user_id, tx.now, tour_id, visit_id)
  }

  claim if succeeds {
    db.tours.row(tour_id) is some(row) and not row.plan.has_school(tx.user_id)
  }

  saved = access.any_tour(db, tour_id)
  index = access.own_visit_index(saved, tx.user_id)
    else fail calls.not_found("Your school isn't on this tour.")

  visit = saved.plan.visits[index]
  if visit.id != visit_id {
    fail calls.invalid("Your school has booked again since then, so nothing was withdrawn.")
  }

  if saved.is_canceled or visit.slot.day <= saved.today(tx.now) {
    fail calls.invalid("It's too late to withdraw. Please talk to the author.")
  }

  // So the tour hasn't ended.
  prove if db.is_valid() {
    any day in saved.plan.days { day >= saved.today(tx.now) }
  }

  var changed = copy saved
  changed.remove_school(tx.user_id)
  prove not changed.plan.has_school(tx.user_id)  // Otherwise the second claim takes a long search.
  save_tour(edit db, edit tx, tour_id, saved, changed)
}
