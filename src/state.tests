// These tests break each rule in `State.rules` on purpose. The mutations never do, so nothing else
// would notice if a rule were weakened or removed.
import ../share/money { Usd }
import ./plan { Visit, april, plan_for_three, slot_on }
import ./tour { Listing }

// Oak and Elm share April 5 at $675 each, and Ash has the morning of April 6 at $750.
fn adas_tour() -> Tour {
  listing = Listing { title: "Moon Soup", region: "Hudson Valley" }
  Tour { author_id: "ada", listing, zone: :eastern, plan: plan_for_three() }
}

fn oaks_notice(text: Str) -> Private<Notice> {
  Private("oak", Notice { at: Moment.epoch(), text, price: none })
}

// Returns whether the rules let `user_id` make this edit to a State that has Ada's tour, on
// April 1.
fn is_allowed(user_id: Str, role: Int = 0, make_edit: fn(edit State)) -> Bool {
  var before = State {}
  before.tours.insert("1", adas_tour())
  before.notices.insert(("oak", "1", "1"), oaks_notice("You committed."))
  var after = copy before, tx = saved_state.fake_tx(user_id, april(2).start_of_day(), role)
  make_edit(edit after)
  saved_state.run_rules(before, after, edit tx)
  tx.broken_rule is none  // It's an Error, whose text() is the rule's message, or else its name.
}

fn may_change_tour(user_id: Str, role: Int = 0, change: fn(edit Tour)) -> Bool {
  var changed = adas_tour()
  change(edit changed)
  is_allowed(user_id, role, current => current.tours.put("1", changed))
}

test "only staff can set someone else's name" {
  expect is_allowed("ann", current => current.names.put("ann", "Ann"))
  expect not is_allowed("bo", current => current.names.put("ann", "Ann"))
  expect is_allowed("bo", Role.staff.rank(), current => current.names.put("ann", "Ann"))
}

test "nobody changes someone else's profile" {
  profile = Profile { kind: :school, name: "Oak", town: "Hudson" }
  expect is_allowed("oak", current => current.profiles.put("oak", profile))
  expect not is_allowed("elm", current => current.profiles.put("oak", profile))

  contact = Private("oak", Contact { email: "oak@example.com", phone: "", address: "", notes: "" })
  expect is_allowed("oak", current => current.contacts.put("oak", contact))
  expect not is_allowed("elm", current => current.contacts.put("oak", contact))
}

test "a notice is never changed or removed" {
  expect is_allowed("ada", current => current.notices.put(("oak", "1", "2"), oaks_notice("Hello")))
  expect not is_allowed("ada", current => current.notices.put(("oak", "1", "1"), oaks_notice("")))
  expect not is_allowed("oak", current => current.notices.remove(("oak", "1", "1")))
}

test "only its author sets a tour's terms, and nobody erases it" {
  expect may_change_tour("ada", it => { it.plan.costs.travel = 900 })
  expect not may_change_tour("oak", it => { it.plan.costs.travel = 900 })
  expect not may_change_tour("oak", it => it.plan.days.push(april(7)))
  expect not may_change_tour("oak", it => { it.listing.title = "Mine" })
  expect not may_change_tour(each("ada", "oak"), it => { it.author_id = "oak" })
  expect not is_allowed("ada", current => current.tours.remove("1"))
}

test "a price never rises, and a visit never moves" {
  user = each("ada", "oak", "elm")
  expect may_change_tour(user, it => { it.plan.visits[0].price = 600 })
  expect not may_change_tour(user, it => {
    it.plan.visits[1].price = 600
    it.plan.visits[0].price = 675.01
  })

  expect not may_change_tour(user, it => { it.plan.visits[0].ceiling = 2000 })
  expect not may_change_tour(user, it => { it.plan.visits[0].slot = slot_on(6, :afternoon) })
}

// Its price is 0, so that it can't break the rule about the total.
fn firs_visit(day: Int, ceiling: Usd) -> Visit {
  Visit { id: "4", school_id: "fir", slot: slot_on(day, :afternoon), ceiling, price: 0 }
}

test "a school commits for itself, in time, at the quote" {
  expect may_change_tour("fir", it => it.plan.visits.push(firs_visit(6, 625)))
  expect not may_change_tour("ada", it => it.plan.visits.push(firs_visit(6, 625)))
  expect not may_change_tour("fir", it => it.plan.visits.push(firs_visit(6, each(624, 626))))
  expect not may_change_tour("fir", it => it.plan.visits.push(firs_visit(1, 700)))
  expect not is_allowed("ada", current => current.tours.put("2", adas_tour()))
}

test "no school joins a canceled tour" {
  var joined = plan_for_three()
  joined.visits.push(firs_visit(6, 625))
  is_canceled = each(false, true)
  earlier = Tour { ..adas_tour(), is_canceled }
  expect tour_rules.joins_fairly(earlier, joined, "fir", april(1)) != is_canceled
}

test "only its school, its author or staff end a visit" {
  expect may_change_tour(each("oak", "ada"), it => it.remove_school("oak"))
  expect may_change_tour("clerk", Role.staff.rank(), it => it.remove_school("oak"))
  expect not may_change_tour("elm", it => it.remove_school("oak"))
}

test "no half-day and no school is booked twice" {
  expect not may_change_tour("fir", it => it.plan.visits.push(firs_visit(5, 600)))
  expect not may_change_tour("fir", it => it.plan.visits.extend([
    firs_visit(6, 625), firs_visit(7, 700),
  ]))
}

test "the schools never pay more than the tour costs" {
  expect not may_change_tour("ada", it => { it.plan.costs.travel = 599.99 })
}

test "a tour's days are in order, each once" {
  expect may_change_tour("ada", it => it.plan.days.push(april(7)))
  expect not may_change_tour("ada", it => it.plan.days.push(april(each(4, 6))))
}

test "a booked day is on its tour" {
  expect not may_change_tour("ada", it => { it.plan.days = [april(each(5, 6))] })
  expect not may_change_tour("fir", it => it.plan.visits.push(firs_visit(7, 700)))
}
