import ../share/slots { Session }
import ./testing/samples { empty_plan, plan_for_three, slot_on }

fn prices(plan: Plan) -> List<Usd> { plan.visits.map(visit => visit.price) }

test "travel is divided among all the schools, and a night among that day's" {
  plan = plan_for_three()
  expect prices(plan) == [675, 675, 750]
  expect plan.visits.map(visit => visit.ceiling) == [1150, 775, 750]
}

test "a full day is two fees, one share of travel and the whole night" {
  var plan = empty_plan()
  _ = plan.commit("1", "oak", slot_on(5, :morning), 1150)
  expect plan.commit("2", "elm", slot_on(6, :full_day), 1250) == 1250
  expect plan.commit("3", "ash", slot_on(6, each(Session.all)), 9999) fails Refusal.taken
}

test "a commitment goes through only at the accepted price or a lower one" {
  var plan = plan_for_three()
  expect plan.commit("4", "fir", slot_on(6, :afternoon), 624.99) fails Refusal.price_rose(price)
    and price == 625
  expect plan.commit("4", "fir", slot_on(6, :afternoon), each(625, 1150)) == 625
  expect plan.visits[3].ceiling == 625
}

test "a school can't take a slot that's booked, a second slot, or a day that isn't offered" {
  var plan = plan_for_three()
  expect plan.commit("4", "fir", slot_on(6, each(:morning, :full_day)), 9999) fails Refusal.taken
  expect plan.commit("4", "oak", slot_on(6, :afternoon), 9999) fails Refusal.already_on_tour
  expect plan.commit("4", "fir", slot_on(7, :morning), 9999) fails Refusal.no_such_day
}

test "a withdrawal raises no price, and isn't charged to the next school" {
  var plan = plan_for_three()
  plan.withdraw("elm")
  expect prices(plan) == [675, 750]

  // Oak now has its night to itself, so its share is $750, but it stays at $675.
  expect plan.commit("4", "fir", slot_on(6, :afternoon), 675) == 675
  expect prices(plan) == [675, 675, 675]
}

test "lower costs reach every school, and higher ones raise no school's price" {
  var plan = plan_for_three()
  plan.change_costs(Costs { ..plan.costs, travel: 300 })
  expect prices(plan) == [575, 575, 650]
  plan.change_costs(Costs { ..plan.costs, travel: 2000 })
  expect plan.commit("4", "fir", slot_on(6, :afternoon), 975) == 975
  expect prices(plan) == [575, 575, 650, 975]
}
