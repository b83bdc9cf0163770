// Plays random histories on the real server, and on the plain model from coverage.tests. The proofs
// say nothing of a panic, the calendar or a restart, and this does.
import calls { ExportCall, Seen }
import server/scenarios { TestClient, kill, start, wait }
import ../share/money { Usd }
import ../share/slots { Session, Slot }
import ./canceling { Stakes }
import ./coverage { Booked, Cents, Model, School, TourDay }
import ./main { play }
import ./posting { Terms, march, usual_terms }
import ./profiles { author, librarian }

// `spare` is how many cents the accepted price is above the true one.
data Request { school: School, day: TourDay, session: Session, spare: Int } where -1 <= spare <= 2

type Action =
  | commit(Request)
  | withdraw(School)
  | cancel_visit(School)
  | set_costs(Cents, Cents, Cents)
  | cancel_tour
  | next_day
  | restart

type Requests = List<Request> where it.size <= 8
type Actions = List<Action> where it.size <= 16
type FirstDay = Int where 3 <= it <= 8

// The tour is on March 5 to 7, and `today` is a day in March.
data World {
  id: Text,
  ada: TestClient,
  schools: List<TestClient>,
  model: Model,
  today: Int = 1,
  is_canceled: Bool = false,
}

fn World.new() -> World {
  (ada, model) = (author(), Model { travel: 499, night: 151, fee: 300 })
  terms = Terms { ..usual_terms(), costs: model.costs(), days: march(5).through(march(7)) }
  id = ada.send(Server.posting.post(terms, :eastern))
  World { id, ada, schools: School.all.map(school => librarian(school.name)), model }
}

fn World.commit(edit self, request: Request) {
  Request { school, day, session, spare } = request
  quote = @model.quote(day, session)
  call = Server.visits.commit(@id, Slot { day: march(day), session }, Usd.units(quote + spare))
  is_open = not @is_canceled and day > @today and @model.has_room(school, day, session)
  expect is_accepted(@schools[Int(school)], call) == (is_open and spare >= 0)
  if is_open and spare >= 0 {
    @model.booked.push(Booked { school, day, session, cents: quote, ceiling: quote })
    @model.deal()
  }
}

// A panic or a broken store rule gives 500, which doesn't count as a refusal.
fn is_accepted<T: Owned>(person: TestClient, call: ExportCall<T>) -> Bool {
  status = person.post_call(call).status()
  expect status < 500
  status < 300
}

fn World.visit_id(self, school: School) -> Text {
  @schools[Int(school)].send(Server.visits.mine_on(@id))?.id else "none"
}

fn World.day_of(self, school: School) -> Int? {
  @model.booked.first_where(it => it.school == school)?.day
}

fn World.act(edit self, action: Action) {
  is_running = not @is_canceled and @today <= 7
  match action {
    :commit(request) => @commit(request)
    :withdraw(school) => {
      may = is_running and @day_of(school) is some(day) and day > @today
      call = Server.visits.withdraw(@id, @visit_id(school))
      expect is_accepted(@schools[Int(school)], call) == may
      if may { @model.booked.retain(it => it.school != school) }
    }
    :cancel_visit(school) => {
      may = is_running and @day_of(school) is some(day) and day >= @today
      expect is_accepted(@ada, Server.canceling.cancel_visit(@id, @visit_id(school))) == may
      if may { @model.booked.retain(it => it.school != school) }
    }
    :set_costs(travel, night, fee) => {
      changed = Model { ..@model, travel, night, fee }
      saved = @ada.send(Server.posting.terms_of(@id))
      change = calls.Edit.of(saved, Terms { ..saved, costs: changed.costs() })
      expect is_accepted(@ada, Server.posting.update(@id, change)) == is_running
      if is_running {
        @model = changed
        @model.deal()
      }
    }
    :cancel_tour => {
      stakes = Stakes { tour_id: @id, visit_ids: @model.booked.map(it => @visit_id(it.school)) }
      expect is_accepted(@ada, Server.canceling.cancel_tour(Seen.of(stakes))) == is_running
      if is_running {
        today = @today
        @model.booked.retain(it => it.day < today)
        @is_canceled = true
      }
    }
    :next_day => {
      wait(24h)
      @today += 1
    }
    :restart => {
      kill()
      start([])
    }
  }
}

fn World.compare(self) {
  Model { travel, night, fee, booked } = @model
  for school in School.all {
    shown = @schools[Int(school)].send(Server.visits.mine_on(@id))
    due = booked.first_where(it => it.school == school)
    expect (shown?.ceiling.units, shown?.price.units) == (due?.ceiling, due?.cents)
  }

  nights = [5, 6, 7].count(day => not @is_canceled or booked.any(it => it.day == day))
  fees = booked.sum(it => if it.session is :full_day { 2 * fee } else { fee })
  expect @ada.send(Server.ledger.of_tour(@id))?.coverage.uncovered.units
    == travel + nights * night + fees - booked.sum(it => it.cents)
}

// Some schools book first, and the days then pass until `first_day`, or few histories would get as
// far as a deadline.
test "the server accepts, refuses and charges as a plain model does" (
  early: Requests,
  first_day: FirstDay,
  actions: Actions,
) with scenarios {
  set_time_limit(5m)
  play(() => {
    var world = World()
    for request in early { world.commit(request) }
    while world.today < first_day { world.act(:next_day) }
    world.compare()
    for action in actions {
      world.act(action)
      world.compare()
    }
  })
}

// A random history seldom has the right school act on the very day of its deadline.
test "each action matches the model on each day, before and after a cancellation" with scenarios {
  set_time_limit(5m)
  (day, cancels_first) = (each(4..=8), each(false, true))
  action: Action = each(
    :commit(Request { school: :ash, day: 6, session: :afternoon, spare: 0 }),
    :withdraw(:oak),
    :cancel_visit(:oak),
    :set_costs(100, 200, 250),
    :cancel_tour,
  )

  play(() => {
    var world = World()
    world.commit(Request { school: :oak, day: 5, session: :full_day, spare: 0 })
    world.commit(Request { school: :elm, day: 6, session: :morning, spare: 0 })
    while world.today < day { world.act(:next_day) }
    if cancels_first { world.act(:cancel_tour) }
    world.act(action)
    world.compare()
  })
}
