import ../share/slots { Session }
import ./plan { Costs }
import ./testing/samples { april, empty_plan, plan_for_three, slot_on }

test "before any school commits, travel and every night are uncovered" {
  expect coverage_of(empty_plan()) == Coverage {
    cost: 900,
    owed: 0,
    uncovered: 900,
    unshared_travel: 600,
    empty_nights: 300,
    held_prices: 0,
  }
}

test "once each day has a school, nothing is uncovered" {
  coverage = coverage_of(plan_for_three())
  expect (coverage.cost, coverage.owed, coverage.uncovered) == (2100, 2100, 0)
}

test "a withdrawal leaves the author that school's travel and night" {
  var plan = plan_for_three()
  plan.withdraw("ash")
  expect coverage_of(plan) == Coverage {
    cost: 1700,
    owed: 1350,
    uncovered: 350,
    unshared_travel: 0,
    empty_nights: 150,
    held_prices: 200,
  }
}

// ## Against a plain model

pub type School = oak | elm | ash | fir | yew | bay
pub type TourDay = Int where 5 <= it <= 7
pub type Cents = Int where 0 <= it <= 500
type Step = commit(School, TourDay, Session) | withdraw(School) | set_costs(Cents, Cents, Cents)

pub data Booked { school: School, day: Int, session: Session, cents: Int, ceiling: Int }
pub data Model { travel: Int, night: Int, fee: Int, booked: List<Booked> = [] }

pub fn Model.has_room(self, school: School, day: Int, session: Session) -> Bool {
  that_day = @booked.filter(it => it.day == day).map(it => it.session)
  fits = match that_day {
    [] => true
    [:morning] => session is :afternoon
    [:afternoon] => session is :morning
    else => false
  }

  fits and not @booked.any(it => it.school == school)
}

// Deals each cost out a cent at a time, like cards.
pub fn Model.hands(self) -> List<Int> {
  if @booked.is_empty() { return [] }
  var hands = @booked.map(it => if it.session is :full_day { 2 * @fee } else { @fee })
  for cent in 0..@travel { hands[cent % hands.size] += 1 }
  for day in 5..=7 {
    players = List.filled_by(hands.size, i => i).filter(i => @booked[i].day == day)
    if players.is_empty() { continue }
    for cent in 0..@night { hands[players[cent % players.size]] += 1 }
  }

  hands
}

// Each school keeps the best hand that it has had.
pub fn Model.deal(edit self) {
  for i, hand in @hands() { @booked[i].cents = min(@booked[i].cents, hand) }
}

// The hand that one more school would be dealt.
pub fn Model.quote(self, day: Int, session: Session) -> Int {
  newcomer = Booked { school: :oak, day, session, cents: 0, ceiling: 0 }
  Model { ..self, booked: @booked + [newcomer] }.hands()[@booked.size]
}

pub fn Model.costs(self) -> Costs {
  Costs { travel: Usd.units(@travel), night: Usd.units(@night), fee: Usd.units(@fee) }
}

test "after any steps, quotes, ceilings and prices match a plain model, and the gap adds up" (
  steps: List<Step>,
) {
  var model = Model { travel: 499, night: 151, fee: 300 }
  var plan = Plan { costs: model.costs(), days: [april(5), april(6), april(7)] }
  for step in steps {
    match step {
      :commit(school, day, session) => {
        quote = model.quote(day, session)
        expect plan.quote(slot_on(day, session)).total.units == quote
        is_refused = plan.commit("", school.name, slot_on(day, session), 100) fails _
        expect is_refused != model.has_room(school, day, session)
        if not is_refused {
          model.booked.push(Booked { school, day, session, cents: quote, ceiling: quote })
        }
      }
      :withdraw(school) => {
        plan.withdraw(school.name)
        model.booked.retain(it => it.school != school)
      }
      :set_costs(travel, night, fee) => {
        model = Model { ..model, travel, night, fee }
        plan.change_costs(model.costs())
      }
    }

    model.deal()
    expect plan.visits.map(visit => visit.price.units) == model.booked.map(it => it.cents)
    expect plan.visits.map(visit => visit.ceiling.units) == model.booked.map(it => it.ceiling)
    expect List.filled_by(plan.visits.size, i => plan.share(i).total.units) == model.hands()
    Coverage { uncovered, unshared_travel, empty_nights, held_prices, .. } = coverage_of(plan)
    expect held_prices >= 0 and uncovered == unshared_travel + empty_nights + held_prices
  }
}
