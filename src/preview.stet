// What an edit would do to a tour, which its author is shown before it's saved. Nothing here may
// depend on a pledge's limit, so the figures never say which pledges saving would commit.
import fields
import time { Date }
import ../share/money { Usd }
import ../share/slots { Session, Slot }
import ./access
import ./coverage { Coverage }
import ./fair
import ./plan { Costs, Plan, Visit }
import ./pledge { Pledge }
import ./sound { is_sound }
import ./state { State }
import ./tour { Tour }

pub data Totals { costs: Costs, coverage: Coverage }

pub data PriceChange {
  key visit_id: Text,
  school: Text,
  day: Date,
  session: Session,
  before: Usd,
  after: Usd,
}

pub PriceChange is fields.Fields

pub data Pledger { school: Text, slot: Slot }

pub data Preview {
  before: Totals,
  after: Totals,
  added_days: List<Date>,
  dropped_days: List<Date>,
  prices: List<PriceChange>,
  falls: Usd,
  lapsing: List<Pledger>,

  // The pledges that lower costs could commit. If all of them joined, `falls` would be
  // `most_falls`, and their own shares would have these totals, at the old costs and at the new.
  may_join: List<Pledger>,
  most_falls: Usd,
  shares_before: Usd,
  shares_after: Usd,
}

// Whether the costs and days stay as they are, or `confirmed` shows just how they change.
pub spec fn is_confirmed(before: Plan, after: Plan, confirmed: Preview?) -> Bool {
  if after.costs == before.costs and after.days == before.days { return true }
  shown = confirmed else return false
  shown.before.costs == before.costs and shown.after.costs == after.costs and every day: Date {
    shown.added_days.has(day) == (after.days.has(day) and not before.days.has(day))
      and shown.dropped_days.has(day) == (before.days.has(day) and not after.days.has(day))
  }
}

// Whether these are the amounts on the author's screen, before an edit and after it.
pub spec fn Preview.has_amounts_of(self, before: Tour, after: Tour) -> Bool {
  before.is_summed_up_by(@before.coverage)
    and after.is_summed_up_by(@after.coverage)
    and @falls.units == fair.owed(before.plan) - fair.owed(after.plan)
    and lists_prices(@prices, before.plan, after.plan)
}

spec fn lists_prices(prices: [PriceChange], before: Plan, after: Plan) -> Bool {
  prices.size == before.visits.size
    and prices.size == after.visits.size
    and every i in 0..prices.size {
      any it in prices { it.shows(before.visits[i], after.visits[i]) }
    }
}

spec fn PriceChange.shows(self, before: Visit, after: Visit) -> Bool {
  @visit_id == before.id
    and Slot { day: @day, session: @session } == before.slot
    and @before == before.price
    and @after == after.price
}

// `after` is the edited tour, before its pledges are settled. This is none if the edit changes
// neither the costs nor the days.
pub fn of_edit(db: State, before: Tour, after: Tour, today: Date) -> Preview? {
  require before.plan.visits.size == after.plan.visits.size
  claim (result is none)
    == (after.plan.costs == before.plan.costs and after.plan.days == before.plan.days)
  claim is_confirmed(before.plan, after.plan, result)
  claim if result is some(shown) and is_sound(before.plan) and is_sound(after.plan) {
    shown.has_amounts_of(before, after)
  }

  claim if result is some(shown)
      and shown.may_join.size == 0
      and has_cut(before.plan.costs, after.plan.costs) {
    every it in before.pledges { it.last_day < today or not after.plan.days.has(it.slot.day) }
  }

  (was, now) = (before.plan, after.plan)
  if now.costs == was.costs and now.days == was.days { return none }
  (totals_before, totals_after) = (totals_of(before), totals_of(after))
  waiting = before.waiting(today)
  may_join = waiting.filter(it => has_cut(was.costs, now.costs) and now.days.has(it.slot.day))
  slots = may_join.map(it => it.slot)
  Preview {
    before: totals_before,
    after: totals_after,
    added_days: now.days.filter(day => not was.days.has(day)),
    dropped_days: was.days.filter(day => not now.days.has(day)),
    prices: price_changes(db, was, now),
    falls: totals_before.coverage.owed - totals_after.coverage.owed,
    lapsing: pledgers(db, waiting.filter(it => not now.days.has(it.slot.day))),
    may_join: pledgers(db, may_join),
    most_falls: totals_before.coverage.owed - owed_if_joined(now, slots),
    shares_before: was.newcomers_shares(slots),
    shares_after: now.newcomers_shares(slots),
  }
}

pub fn has_cut(before: Costs, after: Costs) -> Bool {
  after.travel < before.travel or after.night < before.night or after.fee < before.fee
}

// What this plan's schools would owe, if others took all of `slots`.
fn owed_if_joined(plan: Plan, slots: [Slot]) -> Usd {
  List.filled_by(plan.visits.size, index => plan.price_if_joined(index, slots)).sum()
}

fn totals_of(saved: Tour) -> Totals {
  Totals { costs: saved.plan.costs, coverage: saved.coverage() }
}

fn price_changes(db: State, before: Plan, after: Plan) -> List<PriceChange> {
  require before.visits.size == after.visits.size
  claim lists_prices(result, before, after)

  var changes = List<PriceChange>()
  for index, visit in before.visits {
    invariant changes.size == index
      and every i in 0..index { changes[i].shows(before.visits[i], after.visits[i]) }

    changes.push(PriceChange {
      visit_id: visit.id,
      school: access.profile_of(db, visit.school_id).name,
      day: visit.slot.day,
      session: visit.slot.session,
      before: visit.price,
      after: after.visits[index].price,
    })
  }

  changes.sort_by(it => (it.day, Int(it.session)))
  changes
}

// They go by time, since their own order would show that a school has changed its limit.
fn pledgers(db: State, pledges: [Pledge]) -> List<Pledger> {
  pledges
    .map(it => Pledger { school: access.profile_of(db, it.school_id).name, slot: it.slot })
    .sorted_by(it => (it.slot.day, Int(it.slot.session)))
}
