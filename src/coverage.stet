// How much of a tour the schools pay for, and what's left to the author.
import ../share/money { Usd }
import ./plan { Plan, schools_on }

pub data Coverage {
  cost: Usd,  // Travel, every night, and the fees of the visits that are booked.
  owed: Usd,
  uncovered: Usd,

  // These three say why it's uncovered.
  unshared_travel: Usd,
  empty_nights: Usd,
  held_prices: Usd,
}

pub fn coverage_of(plan: Plan) -> Coverage {
  Plan { costs, days, visits } = plan
  half_days = visits.sum(visit => visit.slot.session.half_days)
  cost = costs.travel + costs.night * days.size + costs.fee * half_days
  owed = visits.sum(visit => visit.price)

  var held_prices: Usd = 0
  for index, visit in visits { held_prices += plan.share(index).total - visit.price }

  Coverage {
    cost,
    owed,
    uncovered: cost - owed,
    unshared_travel: if visits.is_empty() { costs.travel } else { 0 },
    empty_nights: costs.night * days.count(day => schools_on(visits, day) == 0),
    held_prices,
  }
}
