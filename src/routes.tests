// Plays random histories on the real server, and on the plain model from coverage.tests. The proofs
// say nothing of a panic, the calendar or a restart, and this does.
import calls { ExportCall, Seen }
import server/scenarios { TestClient, kill, start, stored_rows, wait }
import ../share/money { Usd }
import ../share/slots { Session, Slot }
import ./account { signed_in }
import ./canceling { Stakes }
import ./coverage { Booked, Cents, Model, School, TourDay }
import ./main { play }
import ./people { set_ada_disabled }
import ./posting { Terms, edit_tour, march, post_tour, usual_terms }
import ./profiles { author, librarian }
import ./visits { book }

// `spare` is how many cents the accepted price is above the true one.
data Request { school: School, day: TourDay, session: Session, spare: Int } where -1 <= spare <= 2

type Action =
  | commit(Request)
  | withdraw(School)
  | cancel_visit(School)
  | set_costs(Cents, Cents, Cents)
  | cancel_tour
  | disable_or_enable
  | next_day
  | restart

type Requests = List<Request> where it.size <= 8
type Actions = List<Action> where it.size <= 16
type FirstDay = Int where 3 <= it <= 8

// The tour is on March 5 to 7, and `today` is a day in March.
data World {
  id: Text,
  ada: TestClient,
  admin: TestClient,
  schools: List<TestClient>,
  model: Model,
  today: Int = 1,
  is_canceled: Bool = false,
  is_disabled: Bool = false,
  leavers: List<School> = [],
  held: List<Booked> = [],  // The visits that the author canceled.
}

fn World.new() -> World {
  (ada, model) = (author(), Model { travel: 499, night: 151, fee: 300 })
  terms = Terms { ..usual_terms(), costs: model.costs(), days: march(5).through(march(7)) }
  id = ada.send(Server.posting.post(terms, :eastern))
  schools = School.all.map(school => librarian(school.name))
  World { id, ada, admin: signed_in("admin"), schools, model }
}

fn World.quote(self, school: School, day: Int, session: Session) -> Int {
  var cents = @model.quote(day, session)
  for was in @held {
    is_longer = session is :full_day and was.session is not :full_day
    if was.school == school and not is_longer { cents = min(cents, was.cents) }
  }

  cents
}

fn World.commit(edit self, request: Request) {
  Request { school, day, session, spare } = request
  quote = @quote(school, day, session)
  call = Server.visits.commit(@id, Slot { day: march(day), session }, Usd.units(quote + spare))
  may_join = not @is_canceled and not @is_disabled and @leavers.count(it => it == school) < 2
  is_open = may_join and day > @today and @model.has_room(school, day, session)
  expect is_accepted(@schools[Int(school)], call) == (is_open and spare >= 0)
  if is_open and spare >= 0 {
    @model.booked.push(Booked { school, day, session, cents: quote, ceiling: quote })
    @model.deal()
  }
}

// A panic or a broken store rule gives 500, which doesn't count as a refusal.
fn is_accepted<T: Owned>(person: TestClient, call: ExportCall<T>) -> Bool {
  status = person.post_call(call).status()
  expect status < 500
  status < 300
}

fn World.visit_id(self, school: School) -> Text {
  @schools[Int(school)].send(Server.visits.mine_on(@id))?.id else "none"
}

fn World.day_of(self, school: School) -> Int? {
  @model.booked.first_where(it => it.school == school)?.day
}

fn World.remove(edit self, school: School) {
  @model.booked.retain(it => it.school != school)
  @leavers.push(school)
}

fn World.act(edit self, action: Action) {
  is_running = not @is_canceled and @today <= 7
  match action {
    :commit(request) => @commit(request)
    :withdraw(school) => {
      may = is_running and @day_of(school) is some(day) and day > @today
      call = Server.visits.withdraw(@id, @visit_id(school))
      expect is_accepted(@schools[Int(school)], call) == may
      if may { @remove(school) }
    }
    :cancel_visit(school) => {
      may = is_running and not @is_disabled and @day_of(school) is some(day) and day >= @today
      expect is_accepted(@ada, Server.canceling.cancel_visit(@id, @visit_id(school))) == may
      if may {
        @held += @model.booked.filter(it => it.school == school)
        @remove(school)
      }
    }
    :set_costs(_, _, _) if @is_disabled => {}
    :set_costs(travel, night, fee) => {
      changed = Model { ..@model, travel, night, fee }
      saved = @ada.send(Server.posting.terms_of(@id))
      change = calls.Edit.of(saved, Terms { ..saved, costs: changed.costs() })
      expect is_accepted(@ada, Server.posting.update(@id, change)) == is_running
      if is_running {
        @model = changed
        @model.deal()
      }
    }
    :cancel_tour => {
      stakes = Stakes { tour_id: @id, visit_ids: @model.booked.map(it => @visit_id(it.school)) }
      person = if @is_disabled { @admin } else { @ada }
      expect is_accepted(person, Server.canceling.cancel_tour(Seen.of(stakes))) == is_running
      if is_running {
        today = @today
        @model.booked.retain(it => it.day < today)
        @is_canceled = true
      }
    }
    :disable_or_enable => {
      @is_disabled = not @is_disabled
      set_ada_disabled(@admin, @is_disabled)
      if not @is_disabled { @ada = signed_in("Ada") }
    }
    :next_day => {
      wait(24h)
      @today += 1
    }
    :restart => {
      kill()
      start([])
    }
  }
}

fn World.compare(self) {
  Model { travel, night, fee, booked } = @model
  for school in School.all {
    shown = @schools[Int(school)].send(Server.visits.mine_on(@id))
    due = booked.first_where(it => it.school == school)
    expect (shown?.ceiling.units, shown?.price.units) == (due?.ceiling, due?.cents)
    cards = @schools[Int(school)].send(Server.contacts.on_tour(@id))
    expect cards.is_empty() == (due is none or @is_disabled)
  }

  if @is_disabled { return }  // Ada can't sign in to see her ledger.
  nights = [5, 6, 7].count(day => not @is_canceled or booked.any(it => it.day == day))
  fees = booked.sum(it => if it.session is :full_day { 2 * fee } else { fee })
  expect @ada.send(Server.ledger.of_tour(@id))?.coverage.uncovered.units
    == travel + nights * night + fees - booked.sum(it => it.cents)
}

// Some schools book first, and the days then pass until `first_day`, or few histories would get as
// far as a deadline.
test "the server accepts, refuses and charges as a plain model does" (
  early: Requests,
  first_day: FirstDay,
  actions: Actions,
) with scenarios {
  set_time_limit(5m)
  play(() => {
    var world = World()
    for request in early { world.commit(request) }
    while world.today < first_day { world.act(:next_day) }
    world.compare()
    for action in actions {
      world.act(action)
      world.compare()
    }
  })
}

// A random history seldom has the right school act on the very day of its deadline.
test "each action matches the model on each day, also once canceled or suspended" with scenarios {
  set_time_limit(5m)
  day = each(4..=8)
  first: Action? = each(none, some(:cancel_tour), some(:disable_or_enable))
  action: Action = each(
    :commit(Request { school: :ash, day: 6, session: :afternoon, spare: 0 }),
    :withdraw(:oak),
    :cancel_visit(:oak),
    :set_costs(100, 200, 250),
    :cancel_tour,
  )

  play(() => {
    var world = World()
    world.commit(Request { school: :oak, day: 5, session: :full_day, spare: 0 })
    world.commit(Request { school: :elm, day: 6, session: :morning, spare: 0 })
    while world.today < day { world.act(:next_day) }
    if first is some(earlier) { world.act(earlier) }
    world.act(action)
    world.compare()
  })
}

// Nor does a random history often bring back the very school whose visit was canceled.
test "whatever happens meanwhile, a school comes back from a cancellation at no higher a price" (
  others: Requests,
  meanwhile: Actions,
  fee: Cents,
) with scenarios {
  set_time_limit(5m)
  (first, second): (Session, Session) = (each(:morning, :full_day), each(:afternoon, :full_day))
  play(() => {
    var world = World()
    world.commit(Request { school: :oak, day: 7, session: first, spare: 0 })
    for request in others { world.commit(request) }
    paid = copy world.model.booked[0].cents
    world.act(:cancel_visit(:oak))
    for action in meanwhile { world.act(action) }
    world.act(:set_costs(500, 500, fee))
    for day in 5..=7 {
      world.commit(Request { school: :oak, day, session: second, spare: 0 })
    }

    world.compare()

    back = world.schools[Int(School.oak)].send(Server.visits.mine_on(world.id)) else return
    expect back.ceiling.units <= paid or back.slot.session.half_days > first.half_days
  })
}

// ## Filling the store

// Each is done to the newest tour, by its author or by one school.
type Chore = post | commit | cut_costs | raise_costs | withdraw | cancel_visit | cancel_tour

data Pair { ada: TestClient, oak: TestClient, newest: Text }

fn Pair.repeat(edit self, chores: [Chore], rounds: Int) {
  for _ in 0..rounds {
    for chore in chores {
      @attempt(chore) catch refusal { expect refusal.kind is :invalid | :forbidden | :not_found }
    }
  }
}

fn Pair.attempt(edit self, chore: Chore) {
  match chore {
    :post => @newest = post_tour(@ada)
    :commit => _ = @oak.send(book(@newest, 5, :morning))
    :cut_costs => edit_tour(@ada, @newest, terms => { terms.costs.fee -= 0.01 })
    :raise_costs => edit_tour(@ada, @newest, terms => { terms.costs.fee += 0.01 })
    :withdraw => @oak.send(Server.visits.withdraw(@newest, @visit_id()))
    :cancel_visit => @ada.send(Server.canceling.cancel_visit(@newest, @visit_id()))
    :cancel_tour => {
      stakes = @ada.send(Server.schedule.of_tour(@newest)).if_canceled else return
      @ada.send(Server.canceling.cancel_tour(Seen.of(stakes)))
    }
  }
}

fn Pair.visit_id(self) -> Text { @oak.send(Server.visits.mine_on(@newest))?.id else "none" }

// This covers tables that are added later. The library's own have its limits.
fn row_count() -> Int {
  stored_rows().count(row => not row.table.starts_with("kit_"))
}

test "whatever an author and a school keep doing all day, the store stops growing" with scenarios {
  set_time_limit(5m)
  start_with: List<Chore> = each([:commit], [:post, :commit])
  chores =
    start_with + [each(Chore.cut_costs, :raise_costs, :withdraw, :cancel_visit, :cancel_tour)]
  play(() => {
    ada = author()
    var pair = Pair { ada, oak: librarian("Oak"), newest: post_tour(ada) }
    pair.repeat(chores, 300)
    before = row_count()
    pair.repeat(chores, 20)
    expect row_count() == before
  })
}
