import ../share/slots { Session }
import ./model/prices { Booked, Cents, Model, School, TourDay }
import ./testing/samples { april, empty_plan, plan_for_three, slot_on }

test "before any school commits, travel and every night are uncovered" {
  expect coverage_of(empty_plan()) == Coverage {
    cost: 900,
    owed: 0,
    uncovered: 900,
    unshared_travel: 600,
    empty_nights: 300,
    guarantee_cost: 0,
  }
}

test "once each day has a school, nothing is uncovered" {
  coverage = coverage_of(plan_for_three())
  expect (coverage.cost, coverage.owed, coverage.uncovered) == (2100, 2100, 0)
}

test "a withdrawal leaves the author that school's travel and night" {
  var plan = plan_for_three()
  plan.withdraw("ash")
  expect coverage_of(plan) == Coverage {
    cost: 1700,
    owed: 1350,
    uncovered: 350,
    unshared_travel: 0,
    empty_nights: 150,
    guarantee_cost: 200,
  }
}

// ## Against the plain model

type Step = commit(School, TourDay, Session) | withdraw(School) | set_costs(Cents, Cents, Cents)

test "after any steps, quotes, ceilings and prices match a plain model, and the gap adds up" (
  steps: List<Step>,
) {
  var model = Model { travel: 499, night: 151, fee: 300 }
  var plan = Plan { costs: model.costs(), days: [april(5), april(6), april(7)] }
  for step in steps {
    match step {
      :commit(school, day, session) => {
        quote = model.quote(day, session)
        expect plan.quote(slot_on(day, session)).total.units == quote
        is_refused = plan.commit("", school.name, slot_on(day, session), 100) fails _
        expect is_refused != model.has_room(school, day, session)
        if not is_refused {
          model.booked.push(Booked { school, day, session, cents: quote, ceiling: quote })
        }
      }
      :withdraw(school) => {
        plan.withdraw(school.name)
        model.booked.retain(it => it.school != school)
      }
      :set_costs(travel, night, fee) => {
        model = Model { ..model, travel, night, fee }
        plan.change_costs(model.costs())
      }
    }

    model.deal()
    expect plan.visits.map(visit => visit.price.units) == model.booked.map(it => it.cents)
    expect plan.visits.map(visit => visit.ceiling.units) == model.booked.map(it => it.ceiling)
    expect List.filled_by(plan.visits.size, i => plan.share(i).total.units) == model.hands()
    Coverage { uncovered, unshared_travel, empty_nights, guarantee_cost, .. } = coverage_of(plan)
    expect guarantee_cost >= 0 and uncovered == unshared_travel + empty_nights + guarantee_cost
  }
}
