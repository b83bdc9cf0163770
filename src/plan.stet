// A tour's costs, days and visits, and what each school owes. Nothing here knows the time or who
// is asking.
import time { Date }
import server/store
import ../share/money { Cost, Usd, part_of }
import ../share/slots { Slot }
import ./fair
import ./pledge { Pledge }
import ./sound { is_sound }

pub data Costs { travel: Cost, night: Cost, fee: Cost }

// A school's commitment. `price` is what it owes now, which starts at `ceiling` and only falls.
pub data Visit { id: Text, school_id: Text, slot: Slot, ceiling: Usd, price: Usd }
  where 0 <= price <= ceiling

pub data Plan {
  costs: Costs,
  days: List<Date>,
  visits: List<Visit> = [],  // In the order in which the schools committed.

  // Each visit that the author canceled, as it was then. Its price is held for its school.
  held: List<Visit> = [],
}

// Saved tours have the field's first name.
pub Plan is store.Row { held as "canceled" }

// ## Dividing the costs

// A school's part of the costs, which is what it would pay if it had no guarantee.
pub data Share { fee: Usd, travel: Usd, night: Usd, total: Usd, on_tour: Int, on_day: Int }

// Where a school comes in a line of `count` schools that divide a cost.
data Turn { count: Size, place: Size } where place < count

fn Costs.share(self, slot: Slot, on_tour: Turn, on_day: Turn) -> Share {
  fee = @fee * slot.session.half_days
  travel = part_of(@travel, on_tour.count, on_tour.place)
  night = part_of(@night, on_day.count, on_day.place)
  total = fee + travel + night
  Share { fee, travel, night, total, on_tour: on_tour.count, on_day: on_day.count }
}

pub fn school_count_on(visits: [Visit], day: Date) -> Size {
  visits.count(visit => visit.slot.day == day)
}

// The share of the school whose visit is at `index`.
pub fn Plan.share(self, index: Size) -> Share {
  require index < @visits.size
  claim result.fee.units == fair.fee(@costs, @visits[index].slot)
  claim result.travel.units == fair.travel(self, index) and result.on_tour == @visits.size
  claim result.night.units == fair.night(self, index)
  claim result.on_day == fair.count_on(@visits, @visits[index].slot.day)
  claim result.total.units == fair.share(self, index)

  slot = @visits[index].slot
  earlier = school_count_on(@visits[..index], slot.day)
  on_day = Turn { count: school_count_on(@visits, slot.day), place: earlier }
  @costs.share(slot, Turn { count: @visits.size, place: index }, on_day)
}

// What one more school would pay for `slot`. It doesn't depend on what the others pay, so a
// newcomer is never charged for a gap.
pub fn Plan.quote(self, slot: Slot) -> Share {
  claim result.total.units == fair.quote(self, slot)

  @costs.share(slot, last_after(@visits.size), last_after(school_count_on(@visits, slot.day)))
}

// What a school would commit at, which is less than the quote if a lower price is held for it.
pub fn Plan.price_for(self, school_id: Str, slot: Slot) -> Usd {
  claim fair.is_joining_price(self, school_id, slot, result.units)

  @held_down(school_id, slot, @quote(slot).total)
}

// A limit that's enough if schools at all of `others` join too, wherever this one comes in line.
pub fn Plan.enough_beside(self, school_id: Str, slot: Slot, others: [Slot]) -> Usd {
  claim result <= @price_for(school_id, slot)
  claim every group: List<Pledge> {
    every i, it in group {
      if it.school_id == school_id
          and it.slot == slot
          and it.limit >= result
          and group.size > others.size
          and fair.pledged_on(group, slot.day) > others.count(other => other.day == slot.day) {
        fair.is_within_limit(self, group, i)
      }
    }
  } by {
    fair.group_share_is_at_most(
      self,
      group,
      i,
      others.size,
      others.count(other => other.day == slot.day),
    )
  }

  // The first in line pays any odd cent, so its parts are rounded up.
  on_tour = first_before(@visits.size + others.size)
  on_day = first_before(school_count_on(@visits, slot.day) + others.count(it => it.day == slot.day))
  share = @costs.share(slot, on_tour, on_day)
  prove share.travel.units == fair.part(@costs.travel, 0, on_tour.count - 1)
  prove share.night.units == fair.part(@costs.night, 0, on_day.count - 1)
  min(share.total, @price_for(school_id, slot))
}

// What the school at `index` would commit at, if the whole `group` joined in its order.
pub fn Plan.price_in(self, group: [Pledge], index: Size) -> Usd {
  require index < group.size
  claim fair.is_lowest(
    @held,
    group[index].school_id,
    group[index].slot,
    fair.share_in(self, group, index),
    result.units,
  )

  Pledge { school_id, slot, .. } = group[index]
  prove fair.pledged_on(group, slot.day)
    == fair.pledged_on(group[..index], slot.day) + 1 + fair.pledged_on(group[index + 1..], slot.day)
  booked = school_count_on(@visits, slot.day)
  on_tour = Turn { count: @visits.size + group.size, place: @visits.size + index }
  on_day = Turn {
    count: booked + pledge_count_on(group, slot.day),
    place: booked + pledge_count_on(group[..index], slot.day),
  }

  share = @costs.share(slot, on_tour, on_day)
  prove share.travel.units == fair.part(@costs.travel, on_tour.place, group.size - index - 1)
  prove share.night.units
    == fair.part(@costs.night, on_day.place, fair.pledged_on(group[index + 1..], slot.day))
  @held_down(school_id, slot, share.total)
}

fn pledge_count_on(group: [Pledge], day: Date) -> Size {
  claim result == fair.pledged_on(group, day)

  group.count(it => it.slot.day == day)
}

// The lower of a school's `share` and any price that's held for it.
fn Plan.held_down(self, school_id: Str, slot: Slot, share: Usd) -> Usd {
  claim fair.is_lowest(@held, school_id, slot, share.units, result.units)

  var price = share
  for was in @held {
    is_no_longer = slot.session.half_days <= was.slot.session.half_days
    if was.school_id == school_id and is_no_longer { price = min(price, was.price) }
  }

  price
}

fn first_before(others: Size) -> Turn { Turn { count: others + 1, place: 0 } }
fn last_after(others: Size) -> Turn { Turn { count: others + 1, place: others } }

// What the school at `index` would pay if other schools took all of `slots`.
pub fn Plan.price_if_joined(self, index: Size, slots: [Slot]) -> Usd {
  require index < @visits.size

  min(@visits[index].price, @if_taken(slots).share(index).total)
}

// The total of those other schools' shares, which is the same in any order of joining.
pub fn Plan.newcomers_shares(self, slots: [Slot]) -> Usd {
  fuller = @if_taken(slots)
  List.filled_by(slots.size, index => fuller.share(@visits.size + index).total).sum()
}

// This plan with a made-up school at each of `slots`. It's only good for working out shares.
fn Plan.if_taken(self, slots: [Slot]) -> Plan {
  newcomers = slots.map(slot => Visit { id: "", school_id: "", slot, ceiling: 0, price: 0 })
  Plan { ..self, visits: @visits + newcomers }
}

pub fn Plan.is_free(self, slot: Slot) -> Bool {
  @visits.all(visit => not visit.slot.overlaps(slot))
}

pub fn Plan.has_school(self, school_id: Str) -> Bool {
  // The rules call this too, so only this claim would notice a mistake in it.
  claim result == any visit in @visits { visit.school_id == school_id }

  @visits.any(visit => visit.school_id == school_id)
}

// ## Changing a plan

pub type Refusal = no_such_day | already_on_tour | taken | price_rose(Usd)

pub fn Plan.check_open(self, school_id: Str, slot: Slot) {
  if @has_school(school_id) { fail Refusal.already_on_tour }
  if not @days.has(slot.day) { fail Refusal.no_such_day }
  if not @is_free(slot) { fail Refusal.taken }
}

// Adds a school at today's price, unless that's more than the one that it `accepted`.
pub fn Plan.commit(edit self, id: Str, school_id: Str, slot: Slot, accepted: Usd) -> Usd {
  spec is_open = (old @days).has(slot.day) and old @is_free(slot) and not old @has_school(school_id)
  claim succeeds == (is_open and old @price_for(school_id, slot) <= accepted)
  claim if fails { identical(self, old self) }
  claim identical(self, Plan { ..old self, visits: @visits })
  claim if succeeds {
    result == old @price_for(school_id, slot) and @visits.size == (old @visits).size + 1
  }

  claim if succeeds {
    @visits[@visits.size - 1] == Visit { id, school_id, slot, ceiling: result, price: result }
  }

  claim every i in 0..(old @visits).size { @visits[i].honors((old @visits)[i]) }
  claim if succeeds {
    every i, was in old @visits {
      @visits[i].price.units == min(was.price.units, fair.share(self, i))
    }
  }

  claim if is_sound(old self) { is_sound(self) }
  claim if succeeds {
    sound.is_within_shares(self) and fair.has_grown(old self, self)
  }

  // The quote is the share that the school then has.
  claim if succeeds {
    fair.quote(old self, slot) == fair.share(self, @visits.size - 1)
  }

  @check_open(school_id, slot)
  price = @price_for(school_id, slot)
  if price > accepted { fail Refusal.price_rose(price) }

  @visits.push(Visit { id, school_id, slot, ceiling: price, price })
  @lower_prices()
  spec last = @visits.size - 1
  proof fair.share_is_among_all(self, last)
  prove fair.quote(old self, slot) == fair.share(self, last)
  prove fair.has_ceiling_among(self, last, @visits.size)
  prove fair.has_fair_prices(self, last)
  price
}

// Adds the schools together, so that each one's ceiling already counts the others.
pub fn Plan.commit_group(edit self, group: [Pledge]) {
  spec start = (old @visits).size
  claim identical(self, Plan { ..old self, visits: @visits }) and @visits.size == start + group.size
  claim every i, was in old @visits { @visits[i].honors(was) }
  claim fair.has_fallen(old self, self) and sound.is_within_shares(self)
  claim every i in start..@visits.size {
    @visits[i].school_id == group[i - start].school_id
      and @visits[i].slot == group[i - start].slot
      and @visits[i].price == @visits[i].ceiling
      and fair.has_ceiling_among(self, i, @visits.size)
      and fair.has_fair_prices(self, i)
  }

  claim if fair.can_join(old self, group) {
    every i in start..@visits.size { group[i - start].allows(@visits[i]) }
  }

  claim if is_sound(old self) and sound.are_open(old self, group) { is_sound(self) }

  newcomers = List.filled_by(group.size, i => {
    Pledge { id, school_id, slot, .. } = group[i]
    price = @price_in(group, i)
    Visit { id, school_id, slot, ceiling: price, price }
  })

  @visits += newcomers
  @lower_prices()
  prove fair.starts_like(old self, self)
  prove every i, it in group { @visits[start + i].slot == it.slot }
  prove every i in start..@visits.size {
    fair.share(self, i) == fair.share_in(old self, group, i - start)
  } by {
    fair.group_share_is_share(old self, self, group, i - start)
  }
}

// The other schools keep their prices, so the gap falls to the author.
pub fn Plan.withdraw(edit self, school_id: Str) {
  claim self == Plan { ..old self, visits: @visits }
  claim @visits == (old @visits).filter(visit => visit.school_id != school_id)
  claim if is_sound(old self) { is_sound(self) }

  @visits.retain(visit => visit.school_id != school_id)
  proof fair.leaving_lowers_no_share(old self, self, visit => visit.school_id != school_id)
}

pub fn Plan.change_costs(edit self, costs: Costs) {
  claim identical(self, Plan { ..old self, costs, visits: @visits })
  claim @visits.size == (old @visits).size
  claim every i in 0..@visits.size { @visits[i].honors((old @visits)[i]) }
  claim every i, was in old @visits {
    @visits[i].price.units == min(was.price.units, fair.share(self, i))
  }

  claim if is_sound(old self) { is_sound(self) }

  @costs = costs
  @lower_prices()
}

// Brings each price down to its school's share, wherever that's lower.
fn Plan.lower_prices(edit self) {
  claim identical(self, Plan { ..old self, visits: @visits })
  claim @visits.size == (old @visits).size
  claim every i in 0..@visits.size { @visits[i].honors((old @visits)[i]) }
  claim every i in 0..@visits.size {
    @visits[i].price == min((old @visits)[i].price, (old self).share(i).total)
  }

  claim every i in 0..@visits.size { fair.share(self, i) == fair.share(old self, i) } by {
    fair.shares_ignore_prices(self, old self, i)
  }

  @visits = List.filled_by(@visits.size, i => Visit {
    ..@visits[i],
    price: min(@visits[i].price, @share(i).total),
  })
}

// The guarantee: this is the visit that `earlier` was, and its price is no higher.
pub fn Visit.honors(self, earlier: Visit) -> Bool {
  @id == earlier.id
    and @school_id == earlier.school_id
    and @slot == earlier.slot
    and @ceiling == earlier.ceiling
    and @price <= earlier.price
}
