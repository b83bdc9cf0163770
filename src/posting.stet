// How an author posts a tour and changes it.
import calls { Edit }
import time { Date }
import server/backend { Now, Tx, User }
import ../share/days { day_text }
import ../share/zones { Zone }
import ./access
import ./fair
import ./plan { Costs, Plan, school_count_on }
import ./preview { Preview }
import ./saving { settle_and_save }
import ./sound { are_settled, is_sound }
import ./state { State }
import ./tour { Listing, Tour, max_days, today_in }

// All that an author can edit.
pub data Terms { listing: Listing, costs: Costs, days: List<Date> = [] }

fn Terms.new(saved: Tour) -> Terms {
  Terms { listing: saved.listing, costs: saved.plan.costs, days: saved.plan.days }
}

export query terms_of(user: User, db: State, id: Text) -> Terms {
  Terms(access.own_tour(db, user.id, id))
}

export mutation post(edit db: State, edit tx: Tx, terms: Terms, zone: Zone) -> Text {
  access.check_is_author(db, tx.user_id)
  check_has_room(db, tx.user_id, tx.now)
  var new_plan = Plan { costs: terms.costs, days: [] }
  new_plan.days = checked_days(new_plan, terms.days, today_in(zone, tx.now))
  id = tx.new_id()
  db.tours.insert(id, Tour { author_id: tx.user_id, listing: terms.listing, zone, plan: new_plan })
  id
}

// That's about two a week, for as far ahead as a tour can be.
const max_tours_ahead = 200

// Anyone can be an author, and no tour is ever erased. So without a limit that counts canceled
// tours too, one account could fill the store.
fn check_has_room(db: State, author_id: Str, now: Moment) {
  ahead = access.tours_of(db, author_id).count(((_, saved)) => not saved.has_passed(now))
  if ahead >= max_tours_ahead {
    fail calls.invalid(
      "You can have at most {max_tours_ahead} tours whose last day hasn't passed, counting canceled ones."
    )
  }
}

// What saving this edit would do, or none if it changes neither the costs nor the days.
export query preview_edit(
  user: User,
  db: State,
  now: Now,
  id: Text,
  change: Edit<Terms>,
) -> Preview? {
  claim if succeeds { db.tours.row(id)?.author_id == user.id }

  saved = access.tour_to_preview(db, user.id, id)
  today = saved.today(now)
  preview.of_edit(db, saved, with_edit(saved, change, today), today)
}

// For new costs or days, `confirmed` has to be what `preview_edit` would give now.
export mutation update(
  edit db: State,
  edit tx: Tx,
  id: Text,
  change: Edit<Terms>,
  confirmed: Preview? = none,
) -> Terms {
  claim if succeeds { db.tours.row(id) is some(row) and Terms(row) == result }
  claim if succeeds and ((old db).tours.row(id), db.tours.row(id)) is (some(was), some(now)) {
    preview.is_confirmed(was.plan, now.plan, confirmed)
  }

  // Unless it commits a pledge, it saves the very amounts that were confirmed.
  claim if succeeds
      and (old db).is_valid()
      and ((old db).tours.row(id), db.tours.row(id)) is (some(was), some(now))
      and (now.plan.costs != was.plan.costs or now.plan.days != was.plan.days)
      and now.plan.visits.size == was.plan.visits.size {
    confirmed is some(shown) and shown.has_amounts_of(was, now)
  }

  // And it only commits one after a warning that it might.
  claim if succeeds
      and (old db).is_valid()
      and ((old db).tours.row(id), db.tours.row(id)) is (some(was), some(now))
      and now.plan.visits.size != was.plan.visits.size {
    confirmed is some(shown) and shown.may_join.size > 0
  }

  saved = access.tour_to_edit(db, tx.user_id, id)
  today = saved.today(tx.now)
  var edited = with_edit(saved, change, today)
  figures = preview.of_edit(db, saved, edited, today)
  if figures is not none and figures != confirmed { fail unconfirmed() }
  settle_and_save(edit db, edit tx, id, saved, edit edited, today, confirmed)
  Terms(edited)
}

// The tour with its new terms and prices. Its pledges still have to be settled.
fn with_edit(saved: Tour, change: Edit<Terms>, today: Date) -> Tour {
  claim if succeeds and is_sound(saved.plan) { is_sound(result.plan) }

  // Only a cut can commit a pledge.
  claim if succeeds
      and saved.is_valid()
      and not preview.has_cut(saved.plan.costs, result.plan.costs) {
    are_settled(result.plan, result.pledges)
  }

  check_not_over(saved, today)
  terms = change.over(Terms(saved))

  var edited = Tour { ..saved, listing: terms.listing }
  edited.plan.days = checked_days(saved.plan, terms.days, today)
  prove if is_sound(saved.plan) { is_sound(edited.plan) }  // No share depends on the empty days.
  edited.plan.change_costs(terms.costs)
  proof fair.no_cut_readies_no_group(saved.plan, edited.plan, saved.pledges)
  edited
}

// The page goes by the code, so only a tab from an earlier release shows these words.
fn unconfirmed() -> calls.CallError {
  calls.invalid("New costs or days have to be confirmed. Reload the page, and save them again.")
    .with_code("unconfirmed")
}

fn check_not_over(saved: Tour, today: Date) {
  match saved.status(today) {
    :canceled => fail calls.invalid("This tour has been canceled, so it can't be changed.")
    :finished => fail calls.invalid("This tour has ended, so it can't be changed.")
    :open | :closed | :suspended => {}
  }
}

// Returns the `wanted` days in order, if they can take the place of the `current` plan's.
fn checked_days(current: Plan, wanted: [Date], today: Date) -> List<Date> {
  claim if succeeds {
    every j in 0..result.size {
      every i in 0..j { result[i] < result[j] }
    }
  }

  claim if succeeds {
    every visit in current.visits {
      if current.days.has(visit.slot.day) { result.has(visit.slot.day) }
    }
  }

  if not (1 <= wanted.size <= max_days) { fail bad_days("Pick from 1 to {max_days} days.") }

  for day in wanted {
    if wanted.count(other => other == day) > 1 { fail bad_days("Pick each day only once.") }
    if current.days.has(day) { continue }
    if day <= today {
      fail bad_days("{day_text(day)} has already begun. Pick a later day.")
    }

    if today.months_until(day) >= 24 { fail bad_days("Pick days in the next two years.") }
  }

  for day in current.days {
    if not wanted.has(day) and school_count_on(current.visits, day) > 0 {
      fail bad_days("A school has booked {day_text(day)}, so that day has to stay.")
    }
  }

  wanted.sorted()
}

fn bad_days(message: Str) -> calls.CallError { calls.invalid(message, field: "days") }
