// A tour as it's saved, and what the calendar means for it.
import time { Date }
import tzdata
import ../share/money { Usd }
import ../share/slots { Session, Slot }
import ../share/zones { Zone }
import ./coverage { Coverage, coverage_of }
import ./fair
import ./group
import ./plan { Plan, school_count_on }
import ./pledge { Cause, Lapse, Pledge }
import ./sound { are_all_compatible, are_open, are_settled, is_sound }
import ./tour_rules

pub const max_days = 20

pub type Title = Text
  where not it.is_blank() and it.char_count() <= 80, "Enter a title of up to 80 characters."

pub type Place = Text
  where not it.is_blank() and it.char_count() <= 80, "Enter a place of up to 80 characters."

pub type Paragraph = Text where it.char_count() <= 1_000, "Keep this to 1,000 characters."

pub type Cover = rabbit | rocket | turtle | bird | sailboat | cat

// What the author says about a tour.
pub data Listing { title: Title, region: Place, about: Paragraph = "", cover: Cover = :rabbit }

pub data Tour {
  author_id: Text,
  listing: Listing,
  zone: Zone,
  plan: Plan,
  leavers: List<Text> = [],  // A school's id, for each time that it has left.
  is_canceled: Bool = false,

  // In the order in which they were made or last changed. One whose last day has ended stays here
  // until the next change that looks at them, so only show those from `waiting`.
  pledges: List<Pledge> = [],
  pledgers: List<Text> = [],         // The id of each school that has ever pledged.
  lapses: Map<Text, Lapse> = Map(),  // By school, if its latest pledge has lapsed.
}

// What's true of every saved tour.
pub spec fn Tour.is_valid(self) -> Bool {
  is_sound(@plan)
    and are_open(@plan, @pledges)
    and are_settled(@plan, @pledges)
    and (not @is_canceled or @pledges.size == 0)
}

pub fn Tour.remove_school(edit self, school_id: Str) {
  claim if old @is_valid() { @is_valid() } by {
    fair.leaving_readies_no_group(old @plan, @plan, visit => visit.school_id != school_id, @pledges)
  }

  @plan.withdraw(school_id)
  @leavers.push(school_id)
}

// The author's way to remove a school, which holds its price.
pub fn Tour.cancel_school(edit self, school_id: Str) {
  claim if old @is_valid() { @is_valid() } by {
    fair.leaving_readies_no_group(old @plan, @plan, visit => visit.school_id != school_id, @pledges)
  }

  @plan.held += @plan.visits.filter(visit => visit.school_id == school_id)
  @remove_school(school_id)
}

pub fn Tour.cancel_from(edit self, today: Date) {
  claim if is_sound(old @plan) { is_sound(@plan) }

  called_off = @plan.visits.filter(visit => visit.slot.day >= today)
  @leavers += called_off.map(visit => visit.school_id)
  @plan.visits.retain(visit => visit.slot.day < today)
  proof fair.leaving_lowers_no_share(old @plan, @plan, visit => visit.slot.day < today)
  @is_canceled = true
}

// These are the figures that the tour's author should be shown.
pub spec fn Tour.is_summed_up_by(self, shown: Coverage) -> Bool {
  (empty_nights, owed) = (fair.empty_nights(@plan), fair.owed(@plan))
  not_stayed = if @is_canceled { empty_nights } else { 0 }
  shown.cost.units == fair.cost(@plan) - not_stayed
    and shown.owed.units == owed
    and shown.uncovered.units == shown.cost.units - owed
    and shown.unshared_travel.units == fair.unshared_travel(@plan)
    and shown.empty_nights.units == empty_nights - not_stayed
    and shown.adds_up()
}

pub fn Tour.coverage(self) -> Coverage {
  claim if is_sound(@plan) { @is_summed_up_by(result) }

  // The author of a canceled tour doesn't stay for its empty nights.
  days = @plan.days.filter(day => not @is_canceled or school_count_on(@plan.visits, day) > 0)
  stayed = Plan { ..@plan, days }
  spec empty_days = @plan.days.count(day => fair.count_on(@plan.visits, day) == 0)
  prove if not @is_canceled { identical(stayed.days, @plan.days) }
  prove if @is_canceled { stayed.days.size == @plan.days.size - empty_days }
  prove if @is_canceled { fair.empty_nights(stayed) == 0 }
  prove if @is_canceled {
    fair.cost(stayed) == fair.cost(@plan) - fair.empty_nights(@plan)
  }

  prove if is_sound(@plan) { is_sound(stayed) }
  coverage_of(stayed)
}

pub fn Tour.has_terms_of(self, other: Tour) -> Bool {
  @listing == other.listing
    and @zone == other.zone
    and @plan.costs == other.plan.costs
    and @plan.days == other.plan.days
}

// A tour is `closed` when it has nothing left to book, but hasn't ended. Being `suspended` depends
// on its author's account, so only `access.status_of` gives that.
pub type Status = open | closed | suspended | finished | canceled

pub fn today_in(zone: Zone, now: Moment) -> Date {
  tzdata.load(zone.iana_name)?.to_local(now).date else panic("every Zone is in the database")
}

pub fn Tour.today(self, now: Moment) -> Date { today_in(@zone, now) }

pub fn Tour.first_day(self) -> Date { @plan.days.first() else panic("a tour has a day") }
pub fn Tour.last_day(self) -> Date { @plan.days.last() else panic("a tour has a day") }
pub fn Tour.has_passed(self, now: Moment) -> Bool { @last_day() < @today(now) }

// What a school could still book, in order. A free day has three: each half, and the whole.
pub fn Tour.open_slots(self, today: Date) -> List<Slot> {
  if @is_canceled { return [] }
  @plan.days
    .filter(day => day > today)
    .flat_map(day => Session.all.map(session => Slot { day, session }))
    .filter(slot => @plan.is_free(slot))
}

pub fn Tour.open_half_days(self, today: Date) -> List<Slot> {
  @open_slots(today).filter(slot => slot.session is not :full_day)
}

pub fn Tour.status(self, today: Date) -> Status {
  if @is_canceled { return :canceled }
  if @last_day() < today { return :finished }
  if @open_slots(today).is_empty() { :closed } else { :open }
}

pub fn Tour.is_over(self, today: Date) -> Bool { @status(today) is :finished | :canceled }

// ## Pledges

pub fn Tour.waiting(self, today: Date) -> List<Pledge> {
  @pledges.filter(it => it.last_day >= today)
}

pub fn Tour.rival_pledges(self, school_id: Str, today: Date) -> List<Pledge> {
  @waiting(today).filter(it => it.school_id != school_id)
}

// The least that a school may pledge, which is enough if each other free half-day is taken too.
pub fn Tour.least_price(self, school_id: Str, slot: Slot, today: Date) -> Usd {
  others = @open_half_days(today).filter(it => not it.overlaps(slot))
  @plan.enough_beside(school_id, slot, others)
}

// It takes the place of any that its school had, and goes last.
pub fn Tour.add_pledge(edit self, added: Pledge) {
  claim identical(self, Tour {
    ..old self,
    pledges: @pledges,
    pledgers: @pledgers,
    lapses: @lapses,
  })

  claim identical(@pledges, (old @pledges).filter(it => it.school_id != added.school_id) + [added])

  @forget_pledge(added.school_id)
  @pledges.push(added)
  if not @pledgers.has(added.school_id) { @pledgers.push(added.school_id) }
}

pub fn Tour.forget_pledge(edit self, school_id: Str) {
  claim identical(self, Tour { ..old self, pledges: @pledges, lapses: @lapses })
  claim identical(@pledges, (old @pledges).filter(it => it.school_id != school_id))
  claim if old @is_valid() { @is_valid() }
  claim if are_all_compatible(old @pledges) { are_all_compatible(@pledges) }

  proof fair.fewer_pledges_stay_settled(@plan, @pledges, it => it.school_id != school_id)
  @pledges.retain(it => it.school_id != school_id)
  _ = @lapses.swap_remove(school_id)
}

// This has to follow any change that could end a pledge or lower its price.
pub fn Tour.settle_pledges(edit self, today: Date) {
  claim identical(self, Tour { ..old self, plan: @plan, pledges: @pledges, lapses: @lapses })
  claim identical(@plan, Plan { ..old @plan, visits: @plan.visits })
  claim fair.has_grown(old @plan, @plan)
  claim if @plan.visits.size == (old @plan).visits.size { identical(@plan, old @plan) }
  claim if are_settled(old @plan, old @pledges) { identical(@plan, old @plan) }

  // Pledges lapse first, so nobody joins if each has run out or lost its day.
  claim if every it in old @pledges {
    it.last_day < today or not (old @plan).days.has(it.slot.day)
  } {
    identical(@plan, old @plan)
  }

  claim if sound.is_within_shares(old @plan) { fair.has_fallen(old @plan, @plan) }
  claim every i in (old @plan).visits.size..@plan.visits.size {
    any it in old @pledges { it.allows(@plan.visits[i]) and today <= it.last_day }
  }

  claim every it in @pledges { (old @pledges).has(it) }
  claim every it in old @pledges {
    @pledges.has(it) or @plan.has_school(it.school_id) or old @cause_to_lapse(it, today) is not none
  }

  claim every it in old @pledges { @pledges.has(it) or tour_rules.may_end(it, self, today) }
  claim if is_sound(old @plan) and old @has_no_rivals(today) { @is_valid() }

  @lapse_pledges(today)
  group.commit_all(edit @plan, edit @pledges)
}

// No two waiting pledges have the same school or overlap.
pub spec fn Tour.has_no_rivals(self, today: Date) -> Bool {
  every j in 0..@pledges.size {
    every i in 0..j {
      @pledges[i].last_day < today
        or @pledges[j].last_day < today
        or sound.are_compatible(@pledges[i], @pledges[j])
    }
  }
}

pub fn Tour.lapse_pledges(edit self, today: Date) {
  claim identical(self, Tour { ..old self, pledges: @pledges, lapses: @lapses })
  claim every it in @pledges {
    (old @pledges).has(it) and @cause_to_lapse(it, today) is none
  }

  claim every it in old @pledges { @pledges.has(it) or @cause_to_lapse(it, today) is not none }
  claim if old @has_no_rivals(today) { are_all_compatible(@pledges) }
  claim if @is_canceled { @pledges.size == 0 and are_settled(@plan, @pledges) }
  claim if are_settled(@plan, old @pledges) { are_settled(@plan, @pledges) }

  var lapses = @lapses
  for it in @pledges {
    if @cause_to_lapse(it, today) is some(cause) {
      lapses[it.school_id] = Lapse { slot: it.slot, cause }
    }
  }

  proof fair.fewer_pledges_stay_settled(@plan, @pledges, it => @cause_to_lapse(it, today) is none)
  @pledges = @pledges.filter(it => @cause_to_lapse(it, today) is none)
  @lapses = lapses
}

pub fn Tour.lapse_disabled(edit self, school_id: Str, today: Date) {
  claim identical(self, Tour { ..old self, pledges: @pledges, lapses: @lapses })
  claim identical(@pledges, (old @pledges).filter(it => it.school_id != school_id))
  claim if old @is_valid() { @is_valid() }

  made = copy @pledges.first_where(it => it.school_id == school_id) else return
  cause = @cause_to_lapse(made, today) else :school_disabled
  @forget_pledge(school_id)
  @lapses[school_id] = Lapse { slot: made.slot, cause }
}

// Running out comes first, since that happened at midnight, before whatever has happened now.
fn Tour.cause_to_lapse(self, made: Pledge, today: Date) -> Cause? {
  if made.last_day < today { return :ran_out }
  if @is_canceled { return :tour_canceled }
  if not @plan.days.has(made.slot.day) { return :day_dropped }
  if @plan.is_free(made.slot) { none } else { :time_booked }
}
