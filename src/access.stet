// Who may see and do what. Queries and mutations get their rows from these functions, and don't
// test the user themselves.
import calls
import time { Date }
import server/backend { Tx }
import server/private_rows { Private }
import ../share/money { Usd }
import ../share/slots { Slot }
import ./plan { Plan, Visit }
import ./pledge { Lapse, Pledge }
import ./roles { Role }
import ./state { Contact, Notice, Profile, State }
import ./tour { Status, Tour }

// ## Profiles

// This is none until the user has said whether they're an author or a librarian.
pub fn own_profile(db: State, user_id: Str) -> Profile? { db.profiles.get(user_id) }

// The profile of a tour's author, or of a school that has been on one or pledged to one.
// Everyone may see those.
pub fn profile_of(db: State, id: Str) -> Profile {
  db.profiles.get(id) else panic("nobody is part of a tour without a profile")
}

pub fn check_is_author(db: State, user_id: Str) {
  if db.profiles.get(user_id)?.kind != :author {
    fail calls.forbidden("Only an author can post a tour.")
  }
}

// ## Tours
// Everyone may see a tour's listing, costs and schedule.

pub fn find_tour(db: State, id: Str) -> Tour? { db.tours.get(id) }

pub fn any_tour(db: State, id: Str) -> Tour {
  find_tour(db, id) else fail calls.not_found("There's no tour at this address.")
}

// A query gets its tours from the next four functions, which wipe the prices and limits that the
// user may not see. A mutation needs those, so it uses `any_tour`.
pub fn tour_to_show(db: State, user_id: Str, id: Str) -> Tour {
  hide_prices(any_tour(db, id), user_id)
}

pub fn find_tour_to_show(db: State, user_id: Str, id: Str) -> Tour? {
  hide_prices(try find_tour(db, id), user_id)
}

pub fn unfinished_tours(db: State, user_id: Str, now: Moment) -> List<(Text, Tour)> {
  claim if succeeds { are_as_seen_by(db, user_id, result) }

  // No zone is more than a day behind UTC.
  var found = db.tours.all_by(it => it.last_day).from(time.date(now - 24h)).to_list()
  found.retain(((_, saved)) => not saved.has_passed(now))
  found.map(((id, saved)) => (id, hide_prices(saved, user_id)))
}

// Those that the user has posted, or that their school is or was on, or has ever pledged to.
pub fn tours_of(db: State, user_id: Str) -> List<(Text, Tour)> {
  claim if succeeds { are_as_seen_by(db, user_id, result) }

  found = db.tours.all_with_key(it => it.people, user_id).to_list()
  found.map(((id, saved)) => (id, hide_prices(saved, user_id)))
}

fn hide_prices(take saved: Tour, user_id: Str) -> Tour {
  claim identical(result, seen_by(old saved, user_id))

  // The author could otherwise raise the fee to match.
  for edit it in saved.pledges {
    if it.school_id != user_id { it.limit = 0 }
  }

  if is_author_of(saved, user_id) { return saved }
  for edit visit in saved.plan.visits {
    if visit.school_id != user_id { (visit.price, visit.ceiling) = (0, 0) }
  }

  for edit visit in saved.plan.held {
    if visit.school_id != user_id { (visit.price, visit.ceiling) = (0, 0) }
  }

  saved
}

pub spec fn seen_by(saved: Tour, user_id: Str) -> Tour {
  visits = saved.plan.visits.map(visit => visit_seen_by(visit, saved.author_id, user_id))
  held = saved.plan.held.map(visit => visit_seen_by(visit, saved.author_id, user_id))
  pledges = saved.pledges.map(it => pledge_seen_by(it, user_id))
  Tour { ..saved, plan: Plan { ..saved.plan, visits, held }, pledges }
}

spec fn pledge_seen_by(made: Pledge, user_id: Str) -> Pledge {
  if user_id == made.school_id { made } else { Pledge { ..made, limit: 0 } }
}

spec fn visit_seen_by(visit: Visit, author_id: Str, user_id: Str) -> Visit {
  may_see = user_id == visit.school_id or user_id == author_id
  if may_see { visit } else { Visit { ..visit, ceiling: 0, price: 0 } }
}

spec fn are_as_seen_by(db: State, user_id: Str, found: [(Text, Tour)]) -> Bool {
  every pair in found {
    db.tours.row(pair.0) is some(saved) and identical(pair.1, seen_by(saved, user_id))
  }
}

pub fn is_author_of(saved: Tour, user_id: Str) -> Bool { saved.author_id == user_id }

pub fn has_disabled_author(db: State, saved: Tour) -> Bool { db.disabled.has(saved.author_id) }

// The tour's status as everyone is shown it.
pub fn status_of(db: State, saved: Tour, today: Date) -> Status {
  is_suspended = has_disabled_author(db, saved) and not saved.is_over(today)
  if is_suspended { :suspended } else { saved.status(today) }
}

pub fn offered_slots(db: State, saved: Tour, today: Date) -> List<Slot> {
  if has_disabled_author(db, saved) { [] } else { saved.open_slots(today) }
}

pub fn own_tour(db: State, user_id: Str, id: Str) -> Tour {
  saved = any_tour(db, id)
  if not is_author_of(saved, user_id) {
    fail calls.forbidden("Only this tour's author can do that.")
  }

  saved
}

pub fn tour_to_edit(db: State, user_id: Str, id: Str) -> Tour {
  saved = own_tour(db, user_id, id)

  // An edit can be on its way as its author is disabled, and it could commit pledges.
  if has_disabled_author(db, saved) { fail calls.forbidden("Your account is disabled.") }
  saved
}

// Looking is free, so figures that went by a pledge's limit would let an author search for it.
pub fn tour_to_preview(db: State, user_id: Str, id: Str) -> Tour {
  hide_prices(tour_to_edit(db, user_id, id), user_id)
}

// Staff can too, so that they can take down a tour that isn't real.
pub fn may_cancel(saved: Tour, user_id: Str, role: Int) -> Bool {
  is_author_of(saved, user_id) or role >= Role.staff.rank()
}

pub fn tour_to_cancel(db: State, tx: Tx, id: Str) -> Tour {
  saved = any_tour(db, id)
  if not may_cancel(saved, tx.user_id, tx.role) {
    fail calls.forbidden("Only this tour's author can cancel it.")
  }

  saved
}

// ## Visits

// Each time that a school joins a day, it lowers its neighbor's price for good.
const most_leavings = 2

fn leavings(saved: Tour, user_id: Str) -> Size { saved.leavers.count(id => id == user_id) }

// Whether leaving this tour now would bar the user's school from it.
pub fn is_last_stay(saved: Tour, user_id: Str) -> Bool {
  leavings(saved, user_id) + 1 >= most_leavings
}

pub fn has_left(saved: Tour, user_id: Str) -> Bool { leavings(saved, user_id) > 0 }

pub fn is_barred(saved: Tour, user_id: Str) -> Bool { leavings(saved, user_id) >= most_leavings }

// What the user is shown as the price of a free time. A school that can't take it is promised
// nothing, and sees what the next school would pay.
pub fn price_to_show(saved: Tour, user_id: Str, slot: Slot) -> Usd {
  if saved.plan.has_school(user_id) or is_barred(saved, user_id) {
    return saved.plan.quote(slot).total
  }

  saved.plan.price_for(user_id, slot)
}

// Says why the user may not join this tour, or gives none if they may. The page shows this too, so
// it offers only what the server would allow.
pub fn join_refusal(db: State, user_id: Str, saved: Tour) -> Text? {
  if db.profiles.get(user_id)?.kind != :school { return "Only a school can commit to a tour." }
  if saved.is_canceled { return "This tour has been canceled." }
  if has_disabled_author(db, saved) {
    return "The author's account is disabled, so no school can commit to this tour."
  }

  if is_barred(saved, user_id) {
    return "Your school has left this tour twice, so it can't join again."
  }

  none
}

pub fn tour_to_join(db: State, user_id: Str, id: Str) -> Tour {
  saved = any_tour(db, id)
  if join_refusal(db, user_id, saved) is some(reason) { fail calls.forbidden(reason) }
  saved
}

// A school is shown the price of no visit but this one.
pub fn own_visit_index(saved: Tour, user_id: Str) -> Size? {
  saved.plan.visits.find_where(visit => visit.school_id == user_id)
}

// A ledger has every school's price, so it's only for the tour's author.
pub fn tour_for_ledger(db: State, user_id: Str, tour_id: Str) -> Tour? {
  saved = tour_to_show(db, user_id, tour_id)
  if is_author_of(saved, user_id) { saved } else { none }
}

// ## Pledges

pub fn tour_to_pledge_to(db: State, user_id: Str, id: Str) -> Tour {
  // A call can be on its way as its school is disabled, and its pledge would then never lapse.
  if db.disabled.has(user_id) { fail calls.forbidden("Your account is disabled.") }
  tour_to_join(db, user_id, id)
}

pub fn find_waiting_pledge(saved: Tour, user_id: Str, today: Date) -> Pledge? {
  saved.waiting(today).first_where(it => it.school_id == user_id)
}

pub fn own_lapse(saved: Tour, user_id: Str, today: Date) -> Lapse? {
  latest =
    saved.pledges.first_where(it => it.school_id == user_id) else return saved.lapses.get(user_id)
  if latest.last_day < today { Lapse { slot: latest.slot, cause: :ran_out } } else { none }
}

// ## Private rows

// Returns none if the row is someone else's.
pub fn own<T>(user_id: Str, stored: Private<T>) -> read T? {
  from stored

  claim if result is not none { stored.owner == user_id }

  stored.read(private_rows.read_as(user_id))
}

pub fn own_notice(db: State, user_id: Str, tour_id: Str, id: Str) -> Notice? {
  stored = try db.notices.get((user_id, tour_id, id))
  own(user_id, stored)
}

// The user's latest 200 notices about a tour, newest first, with their ids.
pub fn own_notices(db: State, user_id: Str, tour_id: Str) -> List<(Text, Notice)> {
  latest = db.notices.all().under((user_id, tour_id)).reversed().limit(200).to_list()
  latest.filter_map(((key, stored)) => some((key.2, try own(user_id, stored))))
}

pub fn own_contact(db: State, user_id: Str) -> Contact? {
  stored = try db.contacts.get(user_id)
  own(user_id, stored)
}

// Someone else's contact details, if the user has a visit with them on this tour. A disabled
// author's are withheld, since they say how to pay.
pub fn contact(db: State, saved: Tour, user_id: Str, stored: Private<Contact>) -> Contact? {
  claim (result is not none) == any visit in saved.plan.visits {
    (user_id == saved.author_id and stored.owner == visit.school_id)
      or (user_id == visit.school_id
        and stored.owner == saved.author_id
        and not db.disabled.has(saved.author_id))
  }

  is_visiting = is_author_of(saved, user_id) and saved.plan.has_school(stored.owner)
  is_hosting = is_author_of(saved, stored.owner)
    and saved.plan.has_school(user_id)
    and not has_disabled_author(db, saved)
  if not (is_visiting or is_hosting) { return none }
  stored.read(private_rows.read_as(stored.owner))
}
