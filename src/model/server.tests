// A plain model of the whole server, and the tests that play the same histories on both. The proofs
// say nothing of a panic, the calendar or a restart, and these do. Its prices are in prices.tests.
import calls { ExportCall, Seen }
import test_tabs { css }
import server/scenarios { TestClient, kill, start, wait }
import ../../share/money { Usd, dollars }
import ../../share/slots { Session, Slot }
import ../canceling { Stakes }
import ../contacts
import ../ledger
import ../main { play }
import ../pledging { Standing }
import ../posting { Terms }
import ../preview { Preview }
import ../schedule
import ../testing/samples { march, usual_terms }
import ../testing/scenes { edit_of, edit_tour, shares_of, standing }
import ../testing/users { author, disabling, librarian, set_ada_disabled, signed_in }
import ../visits
import ./prices { Booked, Cents, Model, School, TourDay, subsets }

// `spare` is how many cents the accepted price is above the true one.
data Request { school: School, day: TourDay, session: Session, spare: Int } where -1 <= spare <= 2

// The limit is `quarters` of the way from the least price to today's, and then the request's spare.
data Wish { request: Request, quarters: Int, days_left: Int }
  where 0 <= quarters <= 4 and -1 <= days_left <= 4

data Pledged { school: School, day: Int, session: Session, limit: Int, last_day: Int }

type Action =
  | commit(Request)
  | pledge(Wish)  // or change the one that the school has
  | take_back(School)
  | drop_and_restore(TourDay)
  | disable_and_enable(School)
  | withdraw(School)
  | cancel_visit(School)
  | set_costs(Cents, Cents, Cents)
  | cancel_tour
  | disable_or_enable
  | next_day
  | restart

type Requests = List<Request> where it.size <= 8
type Actions = List<Action> where it.size <= 16
type Wishes = List<Wish> where it.size <= 3
type Quarters = Int where -1 <= it <= 2  // -1 is no pledge.
type FirstDay = Int where 3 <= it <= 8

// The tour is on March 5 to 7, and `today` is a day in March.
data World {
  id: Text,
  ada: TestClient,
  admin: TestClient,
  schools: List<TestClient>,
  model: Model,
  today: Int = 1,
  is_canceled: Bool = false,
  is_disabled: Bool = false,
  leavers: List<School> = [],
  held: List<Booked> = [],  // The visits that the author canceled.
  pledges: List<Pledged> = [],
  lapsed: Set<School> = Set(),
}

fn World.new() -> World {
  (ada, model) = (author(), Model { travel: 499, night: 151, fee: 300 })
  terms = Terms { ..usual_terms(), costs: model.costs(), days: march(5).through(march(7)) }
  id = ada.send(Server.posting.post(terms, :eastern))
  schools = School.all.map(school => librarian(school.name))
  World { id, ada, admin: signed_in("admin"), schools, model }
}

fn World.quote(self, school: School, day: Int, session: Session) -> Int {
  @held_down(school, session, @model.quote(day, session))
}

fn World.held_down(self, school: School, session: Session, hand: Int) -> Int {
  var cents = hand
  for was in @held {
    is_longer = session is :full_day and was.session is not :full_day
    if was.school == school and not is_longer { cents = min(cents, was.cents) }
  }

  cents
}

fn World.could_book(self, school: School, day: Int, session: Session) -> Bool {
  may_join = not @is_canceled and not @is_disabled and @leavers.count(it => it == school) < 2
  may_join and day > @today and @model.has_room(school, day, session)
}

fn World.commit(edit self, request: Request) {
  Request { school, day, session, spare } = request
  quote = @quote(school, day, session)
  call = Server.visits.commit(@id, Slot { day: march(day), session }, Usd.units(quote + spare))
  is_open = @could_book(school, day, session)
  expect is_accepted(@schools[Int(school)], call) == (is_open and spare >= 0)
  if is_open and spare >= 0 {
    @model.booked.push(Booked { school, day, session, cents: quote, ceiling: quote })
    @model.deal()
    @forget_pledge(school)
    model = copy @model
    @lapse(it => not model.has_room(it.school, it.day, it.session))
    @commit_groups()
  }
}

fn World.pledge(edit self, wish: Wish) {
  Request { school, day, session, spare } = wish.request
  (client, slot) = (copy @schools[Int(school)], Slot { day: march(day), session })
  others = @with_pledges(@pledges.filter(it => it.school != school))
  is_open = @could_book(school, day, session) and others.has_room(school, day, session)
  quote = @quote(school, day, session)
  after_pledges = min(quote, rounded_up(others, day, session))
  least = min(quote, rounded_up(@fullest(day, session), day, session))
  shown = standing(client, @id)
  choice = shown.choices.first_where(it => it.slot == slot)
  expect choice.map(it => (it.price.units, it.after_pledges.units, it.least.units))
    == if is_open { some((quote, after_pledges, least)) } else { none }

  (limit, last_day) = (least + (quote - least) * wish.quarters / 4 + spare, @today + wish.days_left)
  until = march(1).plus_days(last_day - 1) else panic("that's in 2027")
  call = match shown.waiting {
    none => Server.pledging.make(@id, slot, Usd.units(limit), until)
    some(earlier) => Server.pledging.change(@id, earlier.id, slot, Usd.units(limit), until)
  }

  may = is_open and limit >= least and @today <= last_day < day
  expect is_accepted(client, call) == may
  if may {
    @forget_pledge(school)
    @pledges.push(Pledged { school, day, session, limit, last_day })
    @commit_groups()
  }
}

// One more school's share, with its parts of the travel and of the night each rounded up.
fn rounded_up(model: Model, day: Int, session: Session) -> Int {
  model.fee * session.half_days
    + model.travel.ceil_div(model.booked.size + 1)
    + model.night.ceil_div(model.booked.count(it => it.day == day) + 1)
}

// Each school tries a half-day of its own.
fn World.pledge_round(edit self, quarters: [Quarters; 6]) {
  for i in 0..6 {
    request = Request {
      school: School.all[i],
      day: 5 + i % 3,
      session: Session.all[i / 3],
      spare: 0,
    }

    if quarters[i] >= 0 {
      @pledge(Wish { request, quarters: quarters[i], days_left: 1 + i % 3 })
    }
  }
}

fn World.with_pledges(self, group: [Pledged]) -> Model {
  joining = group.map(it => Booked {
    school: it.school,
    day: it.day,
    session: it.session,
    cents: 0,
    ceiling: 0,
  })

  Model { ..@model, booked: @model.booked + joining }
}

// What the group's shares would total at the costs of `priced`, with no price held.
fn World.shares_at(self, priced: Model, group: [Pledged]) -> Int {
  Model { ..priced, booked: @with_pledges(group).booked }.hands()[@model.booked.size..].sum()
}

// The model with a school at each free half-day, apart from this time.
fn World.fullest(self, day: Int, session: Session) -> Model {
  var full = copy @model
  for other_day in max(5, @today + 1)..8 {
    for half in [Session.morning, :afternoon] {
      is_own = other_day == day and session is :full_day or (other_day, half) == (day, session)
      is_booked = @model.booked.any(
        it => it.day == other_day and (it.session is :full_day or it.session == half)
      )
      if is_own or is_booked { continue }
      full.booked.push(Booked { school: :oak, day: other_day, session: half, cents: 0, ceiling: 0 })
    }
  }

  full
}

// The model once this whole group has joined, if each of them would be within its limit.
fn World.if_joined(self, group: [Pledged]) -> Model? {
  var joined = @with_pledges(group)
  hands = joined.hands()
  for i, it in group {
    at = @model.booked.size + i
    cents = @held_down(it.school, it.session, hands[at])
    if cents > it.limit { return none }
    (joined.booked[at].cents, joined.booked[at].ceiling) = (cents, cents)
  }

  joined
}

// Tries every group, and takes the largest that fits.
fn World.commit_groups(edit self) {
  loop {
    fitting = subsets(@pledges).filter(it => not it.is_empty() and @if_joined(it) is not none)
    largest = fitting.max_by(it => it.size) else return
    @model = @if_joined(largest) else panic("it fits")
    @model.deal()
    @pledges.retain(it => not largest.has(it))
  }
}

fn World.forget_pledge(edit self, school: School) {
  @pledges.retain(it => it.school != school)
  _ = @lapsed.swap_remove(school)
}

fn World.lapse(edit self, is_over: fn(Pledged) -> Bool) {
  for it in @pledges.filter(is_over) { @lapsed.add(it.school) }
  @pledges.retain(it => not is_over(it))
}

// A panic or a broken store rule gives 500, which doesn't count as a refusal.
fn is_accepted<T: Owned>(person: TestClient, call: ExportCall<T>) -> Bool {
  status = person.post_call(call).status()
  expect status < 500
  status < 300
}

fn World.visit_id(self, school: School) -> Text {
  @schools[Int(school)].send(Server.visits.mine_on(@id))?.id else "none"
}

fn World.day_of(self, school: School) -> Int? {
  @model.booked.first_where(it => it.school == school)?.day
}

fn World.remove(edit self, school: School) {
  @model.booked.retain(it => it.school != school)
  @leavers.push(school)
}

fn World.act(edit self, action: Action) {
  is_running = not @is_canceled and @today <= 7
  match action {
    :commit(request) => @commit(request)
    :pledge(wish) => @pledge(wish)
    :take_back(school) => {
      may = @pledges.any(it => it.school == school)
      pledge_id = standing(@schools[Int(school)], @id).waiting?.id else "none"
      expect is_accepted(@schools[Int(school)], Server.pledging.take_back(@id, pledge_id)) == may
      if may { @forget_pledge(school) }
    }
    :drop_and_restore(day) => {
      is_booked = @model.booked.any(it => it.day == day)
      if not is_running or @is_disabled or is_booked or day <= @today { return }
      dropping = edit_of(@ada, @id, terms => terms.days.retain(it => it != march(day)))
      shown = @ada.send(Server.posting.preview_edit(@id, dropping))
      @compare_preview(shown, @model, dropped: day)
      _ = @ada.send(Server.posting.update(@id, dropping, shown))
      edit_tour(@ada, @id, terms => terms.days.push(march(day)))
      @lapse(it => it.day == day)
    }
    :disable_and_enable(school) => {
      for is_disabled in [true, false] { @admin.send(disabling(@admin, school.name, is_disabled)) }
      @schools[Int(school)] = signed_in(school.name)
      @lapse(it => it.school == school)
    }
    :withdraw(school) => {
      may = is_running and @day_of(school) is some(day) and day > @today
      call = Server.visits.withdraw(@id, @visit_id(school))
      expect is_accepted(@schools[Int(school)], call) == may
      if may { @remove(school) }
    }
    :cancel_visit(school) => {
      may = is_running and not @is_disabled and @day_of(school) is some(day) and day >= @today
      expect is_accepted(@ada, Server.canceling.cancel_visit(@id, @visit_id(school))) == may
      if may {
        @held += @model.booked.filter(it => it.school == school)
        @remove(school)
      }
    }
    :set_costs(_, _, _) if @is_disabled => {}
    :set_costs(travel, night, fee) => {
      changed = Model { ..@model, travel, night, fee }
      saved = @ada.send(Server.posting.terms_of(@id))
      change = calls.Edit.of(saved, Terms { ..saved, costs: changed.costs() })
      asking = Server.posting.preview_edit(@id, change)
      expect is_accepted(@ada, asking) == is_running
      shown = if is_running { @ada.send(asking) } else { none }
      expect is_accepted(@ada, Server.posting.update(@id, change, shown)) == is_running
      if is_running {
        @compare_preview(shown, changed)
        @model = changed
        @model.deal()
        @commit_groups()
      }
    }
    :cancel_tour => {
      stakes = Stakes { tour_id: @id, visit_ids: @model.booked.map(it => @visit_id(it.school)) }
      person = if @is_disabled { @admin } else { @ada }
      expect is_accepted(person, Server.canceling.cancel_tour(Seen.of(stakes))) == is_running
      if is_running {
        today = @today
        @model.booked.retain(it => it.day < today)
        @is_canceled = true
        @lapse(_ => true)
      }
    }
    :disable_or_enable => {
      @is_disabled = not @is_disabled
      set_ada_disabled(@admin, @is_disabled)
      if not @is_disabled { @ada = signed_in("Ada") }
    }
    :next_day => {
      wait(24h)
      @today += 1
      today = @today
      @lapse(it => it.last_day < today)
    }
    :restart => {
      kill()
      start([])
    }
  }

  // The server only looks for a group after some actions, and this would find any that it missed.
  if not @is_disabled { @commit_groups() }
}

// `edited` has the new costs. `compare` then checks that the server saves what the model does.
fn World.compare_preview(self, figures: Preview?, edited: Model, dropped: Int? = none) {
  expect (figures is none) == (edited == @model and dropped is none)
  shown = figures else return
  var after = copy edited
  after.deal()
  prices = List.filled_by(@model.booked.size, i => {
    Booked { school, day, session, cents, .. } = @model.booked[i]
    (march(day), session, "{school.name} School", cents, after.booked[i].cents)
  })

  expect shown.prices.map(it => (it.day, it.session, it.school, it.before.units, it.after.units))
    == prices.sorted_by(it => (it.0, Int(it.1)))
  nights = if dropped is none { 3 } else { 2 }
  expect [shown.before, shown.after].map(
    it => (it.coverage.owed.units, it.coverage.uncovered.units)
  ) == [totals(@model, 3), totals(after, nights)]
  expect shown.falls.units == prices.sum(it => it.3 - it.4)
  expect shown.lapsing.map(it => it.school).sorted()
    == names(@pledges.filter(it => it.day == dropped))

  // Whatever saving commits was named, and makes prices fall no further than was said.
  var saved = World { ..self, model: after, pledges: @pledges.filter(it => it.day != dropped) }
  waiting = copy saved.pledges
  saved.commit_groups()
  joined = waiting.filter(it => not saved.pledges.has(it))
  expect names(joined).all(name => shown.may_join.any(it => it.school == name))
  falls = totals(@model, 3).0 - saved.model.booked[..prices.size].sum(it => it.cents)
  expect shown.falls.units <= falls <= shown.most_falls.units
  if joined.size == shown.may_join.size { expect falls == shown.most_falls.units }

  named =
    waiting.filter(it => shown.may_join.any(other => other.school == "{it.school.name} School"))
  expect (shown.shares_before.units, shown.shares_after.units)
    == (@shares_at(@model, named), @shares_at(edited, named))
}

fn names(pledges: [Pledged]) -> List<Text> { pledges.map(it => "{it.school.name} School").sorted() }

// What's owed, and what's uncovered.
fn totals(model: Model, nights: Int) -> (Int, Int) {
  Model { travel, night, fee, booked } = model
  fees = booked.sum(it => if it.session is :full_day { 2 * fee } else { fee })
  owed = booked.sum(it => it.cents)
  (owed, travel + nights * night + fees - owed)
}

fn World.compare(self) {
  booked = @model.booked
  for school in School.all {
    shown = @schools[Int(school)].send(Server.visits.mine_on(@id))
    due = booked.first_where(it => it.school == school)
    expect (shown?.ceiling.units, shown?.price.units) == (due?.ceiling, due?.cents)
    cards = @schools[Int(school)].send(Server.contacts.on_tour(@id))
    expect cards.is_empty() == (due is none or @is_disabled)

    Standing { waiting, lapse, .. } = standing(@schools[Int(school)], @id)
    made = @pledges.first_where(it => it.school == school)
    expect (waiting?.slot.session, waiting?.limit.units) == (made?.session, made?.limit)
    expect (lapse is not none) == @lapsed.has(school)
  }

  expect @admin.send(Server.schedule.of_tour(@id)).summary.pledge_count == @pledges.size
  if @is_disabled { return }  // Ada can't sign in to see her ledger.
  nights = [5, 6, 7].count(day => not @is_canceled or booked.any(it => it.day == day))
  expect @ada.send(Server.ledger.of_tour(@id))?.coverage.uncovered.units == totals(@model, nights).1
}

// ## Histories

// Some schools book first, and the days then pass until `first_day`, or few histories would get as
// far as a deadline.
test "the server accepts, refuses and charges as a plain model does" (
  early: Requests,
  first_day: FirstDay,
  actions: Actions,
) with scenarios {
  set_time_limit(5m)
  play(() => {
    var world = World()
    for request in early { world.commit(request) }
    while world.today < first_day { world.act(:next_day) }
    world.compare()
    for action in actions {
      world.act(action)
      world.compare()
    }
  })
}

// A random history seldom has the right school act on the very day of its deadline.
test "each action matches the model on each day, also once canceled or suspended" with scenarios {
  set_time_limit(5m)
  day = each(4..=8)
  first: Action? = each(none, some(:cancel_tour), some(:disable_or_enable))
  action: Action = each(
    :commit(Request { school: :ash, day: 6, session: :afternoon, spare: 0 }),
    :withdraw(:oak),
    :cancel_visit(:oak),
    :set_costs(100, 200, 250),
    :cancel_tour,
  )

  play(() => {
    var world = World()
    world.commit(Request { school: :oak, day: 5, session: :full_day, spare: 0 })
    world.commit(Request { school: :elm, day: 6, session: :morning, spare: 0 })
    while world.today < day { world.act(:next_day) }
    if first is some(earlier) { world.act(earlier) }
    world.act(action)
    world.compare()
  })
}

// Nor does a random history often bring back the very school whose visit was canceled.
test "whatever happens meanwhile, a school comes back from a cancellation at no higher a price" (
  others: Requests,
  meanwhile: Actions,
  fee: Cents,
) with scenarios {
  set_time_limit(5m)
  (first, second): (Session, Session) = (each(:morning, :full_day), each(:afternoon, :full_day))
  play(() => {
    var world = World()
    world.commit(Request { school: :oak, day: 7, session: first, spare: 0 })
    for request in others { world.commit(request) }
    paid = copy world.model.booked[0].cents
    world.act(:cancel_visit(:oak))
    for action in meanwhile { world.act(action) }
    world.act(:set_costs(500, 500, fee))
    for day in 5..=7 {
      world.commit(Request { school: :oak, day, session: second, spare: 0 })
    }

    world.compare()

    back = world.schools[Int(School.oak)].send(Server.visits.mine_on(world.id)) else return
    expect back.ceiling.units <= paid or back.slot.session.half_days > first.half_days
  })
}

// Nor does it often have several pledges waiting.
test "whatever follows a round of pledges, the server commits the groups that the model does" (
  quarters: [Quarters; 6],
  wishes: Wishes,
  actions: Actions,
) with scenarios {
  set_time_limit(5m)
  play(() => {
    var world = World()
    world.pledge_round(quarters)
    for action in wishes.map(it => Action.pledge(it)) + actions {
      world.act(action)
      world.compare()
    }
  })
}

// This goes by what the dialogs show, and not by the model, which could share their mistake.
test "schools that pledge every free half-day, each at the least that it's shown, are all committed" (
  early: Wishes,
  canceled: School,
  costs: (Cents, Cents, Cents),
  picks: [u8; 6],
) with scenarios {
  set_time_limit(5m)
  play(() => {
    var world = World()
    for wish in early { world.commit(wish.request) }
    world.act(:cancel_visit(canceled))
    world.act(:set_costs(costs.0, costs.1, costs.2))
    var pledgers = List<TestClient>()
    for i, school in world.schools {
      free = standing(school, world.id).choices.filter(it => it.slot.session is not :full_day)
      if free.is_empty() { continue }
      choice = free[Int(picks[i]) % free.size]
      expect choice.least <= choice.after_pledges <= choice.price
      _ = school.send(Server.pledging.make(world.id, choice.slot, choice.least, march(1)))
      pledgers.push(school)
    }

    expect pledgers.all(it => it.send(Server.visits.mine_on(world.id)) is not none)
    expect world.admin.send(Server.schedule.of_tour(world.id)).summary.open_half_days == 0
  })
}

// Nor does it often edit a tour that has both schools and pledges.
test "an edit's figures match the model, whichever pledges it commits or lapses" with scenarios {
  set_time_limit(5m)
  action: Action = each(
    :set_costs(499, 151, 299),
    :set_costs(499, 151, 270),
    :set_costs(499, 151, 100),
    :set_costs(100, 400, 300),
    :set_costs(500, 151, 400),
    :drop_and_restore(6),
  )

  has_gap = each(false, true)
  play(() => {
    var world = World()
    world.commit(Request { school: :oak, day: 5, session: :morning, spare: 0 })
    if has_gap {
      world.commit(Request { school: :fir, day: 5, session: :afternoon, spare: 0 })
      world.act(:cancel_visit(:fir))
    }

    for (school, day, quarters) in [(School.elm, 6, 0), (:ash, 7, 3), (:fir, 5, 0)] {
      request = Request { school, day, session: :afternoon, spare: 0 }
      world.pledge(Wish { request, quarters, days_left: 1 })
    }

    expect world.pledges.size == 3
    world.act(action)
    world.compare()
  })
}

test "whichever pledges an edit could book, its dialog first says what their shares would total" (
  early: Request?,
  is_held: Bool,
  quarters: [Quarters; 6],
  costs: (Cents, Cents, Cents),
  drops_a_day: Bool,
) with scenarios, test_tabs {
  set_time_limit(5m)
  play(() => {
    var world = World()
    if early is some(request) {
      world.commit(request)
      if is_held { world.act(:cancel_visit(request.school)) }
    }

    world.pledge_round(quarters)
    (was, (travel, night, fee)) = (copy world.model, costs)
    tab = world.ada.open_tab("/tours/{world.id}/edit")
    tab.type("Travel, round trip", "{Usd.units(travel)}")
    tab.type("Lodging per night", "{Usd.units(night)}")
    tab.type("Fee per half-day", "{Usd.units(fee)}")
    is_dropping = drops_a_day and was.booked.all(it => it.day != 6)
    if is_dropping { tab.click("Sat, Mar 6") }
    tab.click("Save changes")

    is_cut = travel < was.travel or night < was.night or fee < was.fee
    at_stake = world.pledges.filter(it => is_cut and not (is_dropping and it.day == 6))
    sums = [was, Model { travel, night, fee }].map(
      it => dollars(Usd.units(world.shares_at(it, at_stake)))
    )
    expect tab.count(css(".may-join li")) == at_stake.size
    expect tab.texts(css(".shares"))
      == if at_stake.is_empty() { [] } else { shares_of(sums[0], sums[1]) }
  })
}
