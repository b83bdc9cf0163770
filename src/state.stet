// What the server saves, and the rules that it follows. Rows are held in memory, and each change is
// synced to a log on disk before the reply is sent.
import time
import server/members
import server/private_rows { Private }
import server/saved_state
import server/store
import ../share/money { Usd }
import ./plan { Plan }
import ./roles { Role }
import ./sound
import ./tour { Paragraph, Place, Tour }
import ./tour_rules

// A form shows the message that follows each `where`.
pub type UserName = Text
  where not it.is_blank() and it.char_count() <= 100, "Enter a name of up to 100 characters."

pub type Kind = school | author

// Who an account stands for. `name` is the school's, or the one on the author's books.
pub data Profile { kind: Kind, name: UserName, town: Place }

pub type ShortText = Text where it.char_count() <= 200, "Keep this to 200 characters."

pub data Contact { email: Text, phone: ShortText, address: ShortText, notes: Paragraph }

// `people` has a tour's author, and each school that is or was on it, or has ever pledged to it.
// `pledged` has the schools whose pledges it still holds.
pub data TourIndexes {
  last_day: store.Index<time.Date>,
  people: store.Index<Text>,
  pledged: store.Index<Text>,
}

pub TourIndexes is store.Indexes<Text, Tour> {
  fn add_keys(edit self, _id: Text, saved: Tour) {
    claim every it in saved.pledges { @pledged.has(it.school_id) }

    if not saved.is_canceled and saved.plan.days.last() is some(day) { @last_day.add(day) }
    @people.add(saved.author_id)
    for visit in saved.plan.visits { @people.add(visit.school_id) }
    for school_id in saved.leavers { @people.add(school_id) }
    for school_id in saved.pledgers { @people.add(school_id) }
    for it in saved.pledges { @pledged.add(it.school_id) }
  }
}

// Something that happened on a tour, as it's told to one person. `price` is their school's new one.
pub data Notice { at: Moment, text: Text, price: Usd? }

pub type State {
  // These three are by user id.
  pub names: store.Table<Text, UserName> = store.Table(),
  pub profiles: store.Table<Text, Profile> = store.Table(),
  pub contacts: store.Table<Text, Private<Contact>> = store.Table(),

  // The ids of the disabled accounts. This is a copy, since a query can't read both this and them.
  pub disabled: store.Table<Text, ()> = store.Table(),

  pub tours: store.Table<Text, Tour, store.InMemory, TourIndexes> = store.Table(),  // by id

  // By the ids of its reader, its tour and itself.
  pub notices: store.Table<(Text, Text, Text), Private<Notice>> = store.Table(),

  // How many of those told of a change in what's bought or who is paid, by their reader and tour.
  pub changed_deals: store.Table<(Text, Text), Int> = store.Table(),
}

pub State is store.Tables

pub const database = saved_state.Database<State>.new()

// Users sign in with an email address that they've shown is theirs. Their session is in a cookie.
pub const store_options: saved_state.Options = saved_state.Options {
  members: members.Options {
    token_transport: :cookie,
    names: :confirmed_emails,
    // So that an admin who leaves can be removed by another. Any admin can then demote or disable
    // the rest.
    top_role: Role.admin.rank(),
  },
}

pub State is saved_state.Stored {
  keeps_members = true
  keeps_jobs = true
  staff_role = Role.staff.rank()  // The lowest rank for an export that takes `Staff`.

  // This runs after every change, whichever mutation, job or sign-up made it. If a rule is broken,
  // nothing is saved. state.tests breaks each one on purpose.
  fn rules(before: State, after: State, edit tx: saved_state.Tx) {
    // A new table won't compile until it's listed here, so that its rules aren't forgotten.
    // `changed_deals` has none, since it's only a count that `telling.tell` keeps for its limit. A
    // wrong count could move that limit, but no price, visit or pledge depends on it.
    State {
      names: _,
      profiles: _,
      contacts: _,
      disabled: _,
      tours: _,
      notices: _,
      changed_deals: _,
    } = after

    account_rules(before, after, edit tx)
    notice_rules(before, after, edit tx)
    terms_rules(before, after, edit tx)
    visit_rules(before, after, edit tx)
    pledge_rules(before, after, edit tx)
    canceling_rules(before, after, edit tx)
    price_rules(before, after, edit tx)

    // So `invariants` never has to refuse a change.
    if not tx.skips_proof {
      proved require if before.is_valid() { after.is_valid() }
    }
  }

  // What has to be true of each tour by itself, whatever the change was.
  fn invariants(before: State, after: State, edit checks: saved_state.Checks) {
    no_clashes = all_saved_plans(before, after, sound.has_no_double_booking)
    checks.guard_rule("no half-day and no school is booked twice", no_clashes)

    in_order = all_saved_plans(before, after, sound.has_days_in_order)
    checks.guard_rule("a tour's days are in order, each once", in_order)

    days_stay = all_saved_plans(before, after, sound.has_booked_days)
    checks.guard_rule("a booked day is on its tour", days_stay)

    no_profit = all_saved_plans(before, after, sound.has_no_profit)
    checks.guard_rule("the schools never pay more than the tour costs", no_profit)

    within_shares = all_saved_plans(before, after, sound.has_no_price_above_share)
    checks.guard_rule("no school pays more than its share", within_shares)

    only_open_pledges = all_saved_tours(before, after, has_only_open_pledges)
    checks.guard_rule("a pledge only waits for a time that it could book", only_open_pledges)

    none_ready = all_saved_tours(before, after, it => sound.has_no_ready_group(it.plan, it.pledges))
    checks.guard_rule("no group that could be committed is left waiting", none_ready)

    // So a server only starts on valid rows. The guards above see to that too, but the prover can't
    // follow them through a start.
    all_sound = before.tours.size() > 0 or after.has_sound_tours()
    checks.guard_rule("every stored tour is sound", all_sound)
    proved require if before.is_valid() and checks.have_passed() and all_sound { after.is_valid() }
  }
}

// ## The rules, by subject

fn account_rules(before: State, after: State, edit tx: saved_state.Tx) {
  only_own_name =
    after.names.all_changes(before.names, (member_id, _, _) => member_id == tx.user_id)
  kept_names = tx.keeps_rule(
    "only staff can set someone else's name",
    only_own_name or tx.role >= Role.staff.rank(),
  )
  proved require kept_names

  only_own_profile = after.profiles.all_changes(before.profiles, (id, _, _) => id == tx.user_id)
    and after.contacts.all_changes(before.contacts, (id, _, _) => id == tx.user_id)
  kept_profiles = tx.keeps_rule("nobody changes someone else's profile", only_own_profile)
  proved require kept_profiles

  is_true_copy = after.disabled.all_changes(before.disabled, (id, _, row) => {
    (row is not none) == (tx.members.get(id)?.disabled == true)
  })

  tx.guard_rule("an account is only listed as disabled if it is", is_true_copy)
}

fn notice_rules(before: State, after: State, edit tx: saved_state.Tx) {
  history_is_fixed = after.notices.all_old_rows(before.notices, _ => false)
  kept_history = tx.keeps_rule("a notice is never changed or removed", history_is_fixed)
  proved require kept_history
}

fn terms_rules(before: State, after: State, edit tx: saved_state.Tx) {
  only_own_terms = after.tours.all_changes(before.tours, (_, old_tour, new_tour) => {
    current = new_tour else return false
    earlier = old_tour else return current.author_id == tx.user_id
    current.author_id == earlier.author_id
      and (current.author_id == tx.user_id or current.has_terms_of(earlier))
  })

  kept_terms =
    tx.keeps_rule("only its author sets a tour's terms, and nobody erases it", only_own_terms)
  proved require kept_terms

  // Every deadline goes by the zone.
  same_zone =
    all_edited_tours(before, after, (earlier, current) => { current.zone == earlier.zone })

  kept_zone = tx.keeps_rule("a tour's time zone never changes", same_zone)
  proved require kept_zone
}

fn visit_rules(before: State, after: State, edit tx: saved_state.Tx) {
  fair_joins = after.tours.all_changes(before.tours, (_, old_tour, new_tour) => {
    current = new_tour else return true
    earlier = old_tour else return current.plan.visits.is_empty()
    tour_rules.joins_fairly(earlier, current.plan, tx.user_id, earlier.today(tx.now))
  })

  kept_joins =
    tx.keeps_rule("a school commits for itself or by its pledge, in time, at its share", fair_joins)
  proved require kept_joins

  none_join = all_edited_tours(before, after, (earlier, current) => {
    not before.disabled.has(earlier.author_id)
      or current.plan.visits.all(visit => earlier.plan.has_school(visit.school_id))
  })

  kept_out = tx.keeps_rule("no school commits to a disabled author's tour", none_join)
  proved require kept_out

  only_own_visits = all_edited_tours(before, after, (earlier, current) => {
    earlier.author_id == tx.user_id
      or tx.role >= Role.staff.rank()
      or tour_rules.keeps_other_schools(earlier.plan, current.plan, tx.user_id)
  })

  kept_visits = tx.keeps_rule("only its school, its author or staff end a visit", only_own_visits)
  proved require kept_visits

  in_time = all_edited_tours(before, after, (earlier, current) => {
    tour_rules.ends_visits_in_time(earlier, current, tx.user_id, earlier.today(tx.now))
  })

  tx.guard_rule("a visit isn't ended after its deadline", in_time)

  // This is only true of valid rows.
  if not tx.skips_proof {
    proved require if before.is_valid() { in_time }
  }
}

fn pledge_rules(before: State, after: State, edit tx: saved_state.Tx) {
  only_own_pledges = after.tours.all_changes(before.tours, (_, old_tour, new_tour) => {
    current = new_tour else return true
    earlier = old_tour else return current.pledges.is_empty()
    if before.disabled.has(tx.user_id) or before.disabled.has(earlier.author_id) {
      return current.pledges.all(it => earlier.pledges.has(it))
    }

    tour_rules.adds_only_own_pledge(earlier, current, tx.user_id)
  })

  kept_pledges =
    tx.keeps_rule("only its school makes a pledge, while both sides are enabled", only_own_pledges)
  proved require kept_pledges

  pledges_wait = all_edited_tours(before, after, (earlier, current) => {
    earlier.pledges.all(it => {
      current.pledges.has(it)
        or it.school_id == tx.user_id
        or after.disabled.has(it.school_id)
        or tour_rules.may_end(it, current, earlier.today(tx.now))
    })
  })

  kept_waiting =
    tx.keeps_rule("a pledge waits until it's committed, lapses or is taken back", pledges_wait)
  proved require kept_waiting
}

fn canceling_rules(before: State, after: State, edit tx: saved_state.Tx) {
  fair_cancels = all_edited_tours(before, after, (earlier, current) => {
    may_cancel = earlier.author_id == tx.user_id or tx.role >= Role.staff.rank()
    current.is_canceled == earlier.is_canceled or (current.is_canceled and may_cancel)
  })

  kept_cancels = tx.keeps_rule("only its author or staff cancel a tour, for good", fair_cancels)
  proved require kept_cancels

  none_left = all_edited_tours(before, after, (earlier, current) => {
    tour_rules.calls_off_the_rest(earlier, current, earlier.today(tx.now))
  })

  kept_none = tx.keeps_rule("canceling a tour ends its visits from today on", none_left)
  proved require kept_none
}

fn price_rules(before: State, after: State, edit tx: saved_state.Tx) {
  no_price_rises = all_edited_tours(before, after, (earlier, current) => {
    tour_rules.keeps_promises(earlier.plan, current.plan)
  })

  kept_prices = tx.keeps_rule("a price never rises, and a visit never moves", no_price_rises)
  proved require kept_prices

  fair_holds = after.tours.all_changes(before.tours, (_, old_tour, new_tour) => {
    current = new_tour else return true
    earlier = old_tour else return current.plan.held.is_empty()
    tour_rules.holds_prices(earlier, current, tx.user_id)
      and tour_rules.holds_nothing_else(earlier, current.plan, tx.user_id)
  })

  kept_holds = tx.keeps_rule("a price is held just when the author cancels a visit", fair_holds)
  proved require kept_holds

  exact_prices = all_edited_tours(before, after, (earlier, current) => {
    tour_rules.follows_shares(earlier.plan, current.plan)
  })

  tx.guard_rule("a price falls to its school's share, and no further", exact_prices)

  stays_final = all_edited_tours(before, after, (earlier, current) => {
    tour_rules.stays_final(earlier, current, earlier.today(tx.now))
  })

  tx.guard_rule("prices are final once a tour has ended or been canceled", stays_final)

  // These two are only true of valid rows.
  if not tx.skips_proof {
    proved require if before.is_valid() { exact_prices }
    proved require if before.is_valid() { stays_final }
  }
}

// ## What the rules are made of

// Tests each tour that a change has edited, as it was and as it is.
inline fn all_edited_tours(before: State, after: State, rule: fn(Tour, Tour) -> Bool) -> Bool {
  after.tours.all_changes(before.tours, (_, old_tour, new_tour) => {
    (some(earlier), some(current)) = (old_tour, new_tour) else return true
    rule(earlier, current)
  })
}

// Tests each tour that a change has added or edited.
inline fn all_saved_tours(before: State, after: State, rule: fn(Tour) -> Bool) -> Bool {
  after.tours.all_changes(before.tours, (_, _, new_tour) => {
    current = new_tour else return true
    rule(current)
  })
}

inline fn all_saved_plans(before: State, after: State, rule: fn(Plan) -> Bool) -> Bool {
  all_saved_tours(before, after, saved => rule(saved.plan))
}

fn has_only_open_pledges(saved: Tour) -> Bool {
  if saved.is_canceled { return saved.pledges.is_empty() }
  sound.has_open_pledges(saved.plan, saved.pledges)
}

pub spec fn State.is_valid(self) -> Bool {
  every id: Text {
    if @tours.row(id) is some(saved) { saved.is_valid() }
  }
}

fn State.has_sound_tours(self) -> Bool {
  claim if result { @is_valid() }

  @tours.all().values().all(saved => {
    sound.has_no_flaw(saved.plan)
      and has_only_open_pledges(saved)
      and sound.has_no_ready_group(saved.plan, saved.pledges)
  })
}

pub proof fn new_state_is_valid() { claim State {}.is_valid() }
