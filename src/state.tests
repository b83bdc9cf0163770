// These tests break each rule in `State.rules` on purpose. The mutations never do, so nothing else
// would notice if a rule were weakened or removed. A bad change often breaks several rules, so each
// test names the one that has to refuse it first. They're grouped as the rules are.
import ../share/money { Usd }
import ../share/slots { Slot }
import ./plan { Costs, Visit }
import ./pledge { Pledge }
import ./testing/samples { adas_tour, april, empty_plan, pledge_by, slot_on }

fn oaks_notice(text: Str) -> Private<Notice> {
  Private("oak", Notice { at: Moment.epoch(), text, price: none })
}

// Who makes a change, on which day of April, and to which tour.
data Attempt { user_id: Text, role: Role, day: Int, saved: Tour, disabled_id: Text = "bea" }

fn by(user_id: Str, role: Role = :member, day: Int = 1) -> Attempt {
  Attempt { user_id, role, day, saved: adas_tour() }
}

// Sets the tour up first, without asking the rules.
fn Attempt.given(self, set_up: fn(edit Tour)) -> Attempt {
  var attempt = copy self
  set_up(edit attempt.saved)
  attempt
}

const allowed = "allowed"

// Returns the name of the first rule that this edit breaks, or else `allowed`.
fn Attempt.edit_state(self, make_edit: fn(edit State)) -> Text {
  var before = State {}
  before.tours.insert("1", @saved)
  before.disabled.insert(@disabled_id, ())
  before.notices.insert(("oak", "1", "1"), oaks_notice("You committed."))
  evening = april(@day + 1).start_of_day()  // It's already the next day in UTC.
  var after = copy before, tx = saved_state.fake_tx(@user_id, evening, @role.rank())
  make_edit(edit after)
  saved_state.run_rules(before, after, edit tx)
  if tx.broken_rule is some(broken) { "{broken}" } else { allowed }
}

fn Attempt.change(self, make_change: fn(edit Tour)) -> Text {
  changed = @given(make_change).saved
  @edit_state(it => it.tours.put("1", changed))
}

// ## Accounts

test "only staff can set someone else's name" {
  rule = "only staff can set someone else's name"
  expect by("ann").edit_state(it => it.names.put("ann", "Ann")) == allowed
  expect by("bo").edit_state(it => it.names.put("ann", "Ann")) == rule
  expect by("bo", :staff).edit_state(it => it.names.put("ann", "Ann")) == allowed
}

test "nobody changes someone else's profile" {
  rule = "nobody changes someone else's profile"
  profile = Profile { kind: :school, name: "Oak", town: "Hudson" }
  expect by("oak").edit_state(it => it.profiles.put("oak", profile)) == allowed
  expect by("elm").edit_state(it => it.profiles.put("oak", profile)) == rule

  contact = Private("oak", Contact { email: "oak@example.com", phone: "", address: "", notes: "" })
  expect by("oak").edit_state(it => it.contacts.put("oak", contact)) == allowed
  expect by("elm").edit_state(it => it.contacts.put("oak", contact)) == rule
}

test "an account is only listed as disabled if it is" {
  rule = "an account is only listed as disabled if it is"
  expect by("clerk", :staff).edit_state(it => it.disabled.remove("bea")) == allowed
  expect by("clerk", :staff).edit_state(it => it.disabled.put("ada", ())) == rule
}

// ## Notices

test "a notice is never changed or removed" {
  rule = "a notice is never changed or removed"
  hello = oaks_notice("Hello")
  expect by("ada").edit_state(it => it.notices.put(("oak", "1", "2"), hello)) == allowed
  expect by("ada").edit_state(it => it.notices.put(("oak", "1", "1"), hello)) == rule
  expect by("oak").edit_state(it => it.notices.remove(("oak", "1", "1"))) == rule
}

// ## Terms

test "only its author sets a tour's terms, and nobody erases it" {
  rule = "only its author sets a tour's terms, and nobody erases it"
  expect by("ada").change(it => { it.plan.costs.travel = 900 }) == allowed
  expect by("oak").change(it => { it.plan.costs.travel = 900 }) == rule
  expect by("oak").change(it => it.plan.days.push(april(7))) == rule
  expect by("oak").change(it => { it.listing.title = "Mine" }) == rule
  expect by(each("ada", "oak")).change(it => { it.author_id = "oak" }) == rule
  expect by("ada").edit_state(it => it.tours.remove("1")) == rule
}

test "a tour's time zone never changes" {
  expect by("ada").change(it => { it.zone = :hawaii }) == "a tour's time zone never changes"
}

// ## Visits

fn firs_visit(day: Int, ceiling: Usd) -> Visit {
  Visit { id: "4", school_id: "fir", slot: slot_on(day, :afternoon), ceiling, price: ceiling }
}

fn set_prices(edit saved: Tour, prices: [Usd]) {
  for i, price in prices { saved.plan.visits[i].price = price }
}

// Gives Fir an afternoon, and the schools these prices, of which Fir's is the last.
fn add_fir(edit saved: Tour, day: Int, prices: [Usd]) {
  saved.plan.visits.push(firs_visit(day, prices[3]))
  set_prices(edit saved, prices)
}

test "a school commits for itself, in time, at the quote" {
  rule = "a school commits for itself or by its pledge, in time, at its share"
  expect by("fir", day: each(1, 5)).change(it => add_fir(edit it, 6, [625; 4])) == allowed
  expect by("fir", day: 6).change(it => it.plan.visits.push(firs_visit(6, 625))) == rule
  expect by("ada").change(it => it.plan.visits.push(firs_visit(6, 625))) == rule
  expect by("fir").change(it => it.plan.visits.push(firs_visit(6, each(624, 626)))) == rule
  expect by("fir").change(it => it.plan.visits.push(firs_visit(1, 700))) == rule
  expect by("ada").edit_state(it => it.tours.put("2", adas_tour())) == rule

  cut = Visit { ..firs_visit(6, 625), price: 624.99 }
  expect by("fir").change(it => it.plan.visits.push(cut)) == rule

  on_canceled = by("fir").given(it => { it.is_canceled = true })
  expect on_canceled.change(it => it.plan.visits.push(firs_visit(6, 625))) == rule
}

// Oak's morning is canceled at $675, and a newcomer would then pay $975 for it.
fn cancel_oak_and_raise_fee(edit saved: Tour) {
  saved.cancel_school("oak")
  saved.plan.change_costs(Costs { ..saved.plan.costs, fee: 700 })
}

fn add_visit(edit saved: Tour, school_id: Str, slot: Slot, price: Usd) {
  saved.plan.visits.push(Visit { id: "4", school_id, slot, ceiling: price, price })
}

test "a school commits at its own held price, and only for a visit that's no longer" {
  rule = "a school commits for itself or by its pledge, in time, at its share"
  (oak, morning) = (by("oak").given(cancel_oak_and_raise_fee), slot_on(5, :morning))
  expect oak.change(it => add_visit(edit it, "oak", morning, 675)) == allowed
  expect oak.change(it => add_visit(edit it, "oak", morning, each(674.99, 675.01, 975))) == rule
  expect oak.change(it => add_visit(edit it, "oak", slot_on(5, :full_day), 675)) == rule

  fir = by("fir").given(cancel_oak_and_raise_fee)
  expect fir.change(it => add_visit(edit it, "fir", morning, 675)) == rule
}

// On an empty tour, Oak has pledged $775 for Monday morning, until April 1.
fn only_oaks_pledge(edit saved: Tour) {
  saved.plan = empty_plan()
  saved.add_pledge(pledge_by("oak", 5, :morning, 775))
}

// Commits Oak, whatever it has pledged, and then Elm for the other half of that day.
fn commit_pair(edit saved: Tour, day: Int) {
  saved.pledges.clear()
  saved.plan.commit_group([
    pledge_by("oak", day, :morning, 0),
    pledge_by("elm", day, :afternoon, 0),
  ])
}

test "a pledge commits its school only to its time, within its limit, until its last day" {
  rule = "a school commits for itself or by its pledge, in time, at its share"
  elm = by("elm").given(only_oaks_pledge)
  expect elm.change(it => commit_pair(edit it, 5)) == allowed
  expect elm.change(it => commit_pair(edit it, 6)) == rule
  expect Attempt { ..elm, day: 2 }.change(it => commit_pair(edit it, 5)) == rule
  expect elm.given(it => { it.pledges[0].limit = 774.99 }).change(it => commit_pair(edit it, 5))
    == rule
  expect elm.given(it => it.forget_pledge("oak")).change(it => commit_pair(edit it, 5)) == rule
  expect elm.given(it => { it.pledges[0].school_id = "ash" }).change(it => commit_pair(edit it, 5))
    == rule

  // Its limit would allow this ceiling, but that was never its share.
  expect rule == elm.given(it => { it.pledges[0].limit = 800 }).change(it => {
    commit_pair(edit it, 5)
    it.plan.visits[0].ceiling = 800
  })
}

test "no school commits to a disabled author's tour" {
  rule = "no school commits to a disabled author's tour"
  expect by("fir").change(it => add_fir(edit it, 6, [625; 4])) == allowed
  expect Attempt { ..by("fir"), disabled_id: "ada" }.change(it => add_fir(edit it, 6, [625; 4]))
    == rule
  expect Attempt { ..by("oak"), disabled_id: "ada" }.change(it => it.remove_school("oak"))
    == allowed
}

test "only its school, its author or staff end a visit" {
  rule = "only its school, its author or staff end a visit"
  expect by("oak").change(it => it.remove_school("oak")) == allowed
  expect by("ada").change(it => it.cancel_school("oak")) == allowed
  expect by("clerk", :staff).change(it => it.remove_school("oak")) == allowed
  expect by("elm").change(it => it.remove_school("oak")) == rule
}

test "a visit isn't ended after its deadline" {
  rule = "a visit isn't ended after its deadline"
  expect by("oak", day: 4).change(it => it.remove_school("oak")) == allowed
  expect by("oak", each(Role.all), day: each(5, 6)).change(it => it.remove_school("oak")) == rule
  expect by("ada", day: 5).change(it => it.cancel_school("oak")) == allowed
  expect by("ada", day: 6).change(it => it.cancel_school("oak")) == rule
  expect by("clerk", :staff, day: 5).change(it => it.cancel_from(april(5))) == allowed
  expect by("clerk", :staff, day: 6).change(it => it.cancel_from(april(5))) == rule
}

// ## Pledges

fn add_firs_pledge(edit saved: Tour) { saved.add_pledge(pledge_by("fir", 6, :afternoon, 600)) }

test "only its school makes a pledge, while both sides are enabled" {
  rule = "only its school makes a pledge, while both sides are enabled"
  expect by("fir").change(add_firs_pledge) == allowed
  expect by(each("ada", "oak"), each(Role.all)).change(add_firs_pledge) == rule
  expect Attempt { ..by("fir"), disabled_id: each("ada", "fir") }.change(add_firs_pledge) == rule
  expect by("ada").given(add_firs_pledge).change(it => { it.pledges[0].limit = 601 }) == rule

  pledged = by("ada").given(only_oaks_pledge).saved
  expect by("ada").edit_state(it => it.tours.put("2", pledged)) == rule
}

test "a pledge waits until it's committed, lapses or is taken back" {
  rule = "a pledge waits until it's committed, lapses or is taken back"
  for (attempt, verdict) in [
    (by("fir"), allowed),
    (by("ada"), rule),
    (by("oak"), rule),
    (by("ada", day: 2), allowed),
    (by("clerk", :staff), rule),
    (Attempt { ..by("clerk", :staff), disabled_id: "fir" }, allowed),
  ] {
    expect attempt.given(add_firs_pledge).change(it => it.pledges.clear()) == verdict
  }
}

// ## Canceling a tour

test "only its author or staff cancel a tour, for good" {
  rule = "only its author or staff cancel a tour, for good"
  expect by("ada").change(it => it.cancel_from(april(1))) == allowed
  expect by("clerk", :staff).change(it => it.cancel_from(april(1))) == allowed
  expect by(each("oak", "bea")).change(it => { it.is_canceled = true }) == rule

  on_canceled = each(by("ada"), by("clerk", :admin)).given(it => it.cancel_from(april(1)))
  expect on_canceled.change(it => { it.is_canceled = false }) == rule
}

test "canceling a tour ends its visits from today on" {
  rule = "canceling a tour ends its visits from today on"
  expect by("ada", day: 6).change(it => it.cancel_from(april(6))) == allowed
  expect by("ada", day: each(5, 6)).change(it => it.cancel_from(april(7))) == rule
}

// ## Prices

test "a price never rises, and a visit never moves" {
  rule = "a price never rises, and a visit never moves"
  attempt = by(each("ada", "oak", "elm"))
  expect rule == attempt.change(it => {
    it.plan.visits[1].price = 600
    it.plan.visits[0].price = 675.01
  })

  expect attempt.change(it => { it.plan.visits[0].ceiling = 2000 }) == rule
  expect attempt.change(it => { it.plan.visits[0].slot = slot_on(6, :afternoon) }) == rule
}

test "a price is held just when the author cancels a visit" {
  rule = "a price is held just when the author cancels a visit"
  expect by("ada").change(it => it.cancel_school("oak")) == allowed
  expect by("ada").change(it => it.remove_school("oak")) == rule
  expect by("oak").change(it => it.cancel_school("oak")) == rule
  expect by("ada").change(it => it.plan.held.push(copy it.plan.visits[0])) == rule
  expect rule == by("ada").change(it => {
    it.cancel_school("oak")
    it.plan.held[0].price = 675.01
  })

  afterward = by("ada").given(it => it.cancel_school("oak"))
  expect afterward.change(it => it.plan.held.clear()) == rule
}

fn halve_travel(edit saved: Tour) {
  saved.plan.change_costs(Costs { ..saved.plan.costs, travel: 300 })
}

test "a price falls to its school's share, and no further" {
  rule = "a price falls to its school's share, and no further"
  expect by(each("ada", "oak", "elm")).change(it => { it.plan.visits[0].price = 600 }) == rule

  cent: Usd = each(-0.01, 0.01)
  expect by("fir").change(it => add_fir(edit it, 6, [625, 625, 625 + cent, 625])) == rule
  expect by("fir").change(it => add_fir(edit it, 6, [675, 675, 750, 625])) == rule

  expect by("ada").change(halve_travel) == allowed
  expect by("ada").change(it => { it.plan.costs.travel = 599.99 }) == rule
  expect rule == by("ada").change(it => {
    halve_travel(edit it)
    it.plan.visits[0].price += cent
  })

  expect rule == by("elm").change(it => {
    it.remove_school("elm")
    it.plan.visits[0].price = 674.99
  })
}

test "prices are final once a tour has ended or been canceled" {
  rule = "prices are final once a tour has ended or been canceled"
  expect by("ada", day: 6).change(halve_travel) == allowed
  expect by("ada", day: 7).change(halve_travel) == rule
  expect by("ada", day: 7).change(it => it.plan.days.push(april(9))) == rule
  expect by("ada", day: 7).change(it => it.cancel_from(april(7))) == rule
  expect by("ada", day: 6).given(it => it.cancel_from(april(6))).change(halve_travel) == rule
}

// ## Invariants

// The rules would refuse these flaws first, so this begins with one, and makes a harmless change.
fn if_saved(add_flaw: fn(edit Tour)) -> Text {
  by("ada")
    .given(add_flaw)
    .given(it => it.plan.days.push(april(9)))
    .change(it => it.plan.days.truncate(2))
}

test "no half-day and no school is booked twice" {
  rule = "no half-day and no school is booked twice"
  expect by("fir").change(it => add_fir(edit it, 5, [600, 600, 700, 600])) == rule
  expect if_saved(it => { it.plan.visits[0].slot.session = :full_day }) == rule
  expect if_saved(it => { it.plan.visits[2].school_id = "oak" }) == rule
}

test "a tour's days are in order, each once" {
  rule = "a tour's days are in order, each once"
  expect by("ada").change(it => it.plan.days.push(april(7))) == allowed
  expect by("ada").change(it => it.plan.days.push(april(each(4, 6)))) == rule
}

test "a booked day is on its tour" {
  rule = "a booked day is on its tour"
  expect by("ada").change(it => { it.plan.days = [april(each(5, 6))] }) == rule
  expect by("fir").change(it => add_fir(edit it, 7, [625, 625, 700, 700])) == rule
}

test "the schools never pay more than the tour costs" {
  rule = "the schools never pay more than the tour costs"
  expect if_saved(_ => {}) == allowed
  expect if_saved(it => { it.plan.costs.travel = 599.99 }) == rule
}

test "no school pays more than its share" {
  rule = "no school pays more than its share"
  expect if_saved(it => set_prices(edit it, [600, 675, 750])) == allowed
  expect if_saved(it => set_prices(edit it, [600, 675.01, 750])) == rule
}

test "a pledge only waits for a time that it could book" {
  rule = "a pledge only waits for a time that it could book"
  expect if_saved(add_firs_pledge) == allowed
  flawed: List<Pledge> = each(
    [pledge_by("fir", 6, :full_day, 0)],
    [pledge_by("fir", 7, :morning, 0)],
    [pledge_by("oak", 6, :afternoon, 0)],
    [pledge_by("fir", 6, :afternoon, 0), pledge_by("yew", 6, :afternoon, 0)],
  )

  expect if_saved(it => { it.pledges = flawed }) == rule

  expect by("oak")
      .given(only_oaks_pledge)
      .change(it => it.pledges.push(pledge_by("oak", 6, :morning, 0)))
    == rule
  expect by("ada").given(add_firs_pledge).change(it => it.cancel_from(april(1))) == rule
}

test "no group that could be committed is left waiting" {
  rule = "no group that could be committed is left waiting"
  elm = by("elm").given(only_oaks_pledge)
  expect elm.change(it => it.add_pledge(pledge_by("elm", 5, :afternoon, 774.99))) == allowed
  expect elm.change(it => it.add_pledge(pledge_by("elm", 5, :afternoon, 775))) == rule
  expect by("ada").given(only_oaks_pledge).change(it => { it.plan.costs.fee = 25 }) == rule
}
