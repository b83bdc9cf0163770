// How much of a tour the schools pay for, and what's left to the author.
import json { Json }
import ../share/money { Usd }
import ./fair
import ./plan { Plan, school_count_on }
import ./sound { is_sound }

pub data Coverage {
  cost: Usd,  // Travel, every night, and the fees of the visits that are booked.
  owed: Usd,
  uncovered: Usd,

  // These three say why it's uncovered.
  unshared_travel: Usd,
  empty_nights: Usd,
  guarantee_cost: Usd,  // How far the schools' prices are below their shares, in all.
}

// A tab that was opened before a deploy goes by the field's first name.
pub Coverage is Json { guarantee_cost as "held_prices" }

// The three reasons account for all that's uncovered, and none is negative.
pub spec fn Coverage.adds_up(self) -> Bool {
  @uncovered.units == @unshared_travel.units + @empty_nights.units + @guarantee_cost.units
    and @unshared_travel >= 0
    and @empty_nights >= 0
    and @guarantee_cost >= 0
}

pub fn coverage_of(plan: Plan) -> Coverage {
  claim result.cost.units == fair.cost(plan) and result.owed.units == fair.owed(plan)
  claim result.uncovered.units == fair.cost(plan) - fair.owed(plan)
  claim result.unshared_travel.units == fair.unshared_travel(plan)
  claim result.empty_nights.units == fair.empty_nights(plan)
  claim result.guarantee_cost.units == fair.guarantee_cost(plan)
  claim if is_sound(plan) { result.adds_up() } by { fair.gap_adds_up(plan) }

  Plan { costs, days, visits, held: _ } = plan
  half_days = visits.sum(visit => visit.slot.session.half_days)
  proof fair.fees_add_up(costs, visits)
  cost = costs.travel + costs.night * days.size + costs.fee * half_days
  owed = visits.sum(visit => visit.price)

  var guarantee_cost: Usd = 0
  for index, visit in visits {
    invariant guarantee_cost.units
      == fair.first_shares(plan, index) - visits[..index].sum(it => it.price.units)

    guarantee_cost += plan.share(index).total - visit.price
  }

  Coverage {
    cost,
    owed,
    uncovered: cost - owed,
    unshared_travel: if visits.is_empty() { costs.travel } else { 0 },
    empty_nights: costs.night * days.count(day => school_count_on(visits, day) == 0),
    guarantee_cost,
  }
}
