import ../share/money { Usd }
import ../share/slots { Session }
import ./model/prices { Booked, Cents, Model, School, TourDay, subsets }
import ./plan { Costs }
import ./testing/samples { april, empty_plan, pledge_by, slot_on }

fn schools_in(plan: Plan, pledges: [Pledge]) -> List<Text> {
  largest_group(plan, pledges).map(it => it.school_id)
}

test "four schools with $700 each can start a tour, though no three of them can" {
  all = [
    pledge_by("oak", 5, :morning, 700),
    pledge_by("elm", 5, :afternoon, 700),
    pledge_by("ash", 6, :morning, 700),
    pledge_by("fir", 6, :afternoon, 700),
  ]

  absent = each("oak", "elm", "ash", "fir")
  expect schools_in(empty_plan(), all.filter(it => it.school_id != absent)).is_empty()

  var plan = empty_plan()
  plan.commit_group(largest_group(plan, all))
  expect plan.visits.map(it => (it.ceiling, it.price)) == List.filled(4, (Usd(625), Usd(625)))
}

test "the odd cent goes by the order of the pledges" {
  plan = Plan { ..empty_plan(), costs: Costs { ..empty_plan().costs, travel: 600.01 } }
  (oak, elm) = (pledge_by("oak", 5, :morning, 775), pledge_by("elm", 5, :afternoon, 775.01))
  expect schools_in(plan, [oak, elm]).is_empty()
  expect schools_in(plan, [elm, oak]) == ["elm", "oak"]
}

test "a held price counts for its own school, and only for a visit that's no longer" {
  var plan = empty_plan()
  _ = plan.commit("1", "oak", slot_on(5, :morning), 1150)
  _ = plan.commit("2", "elm", slot_on(5, :afternoon), 775)
  plan.held = [plan.visits.remove(0)]
  expect schools_in(plan, [pledge_by("oak", 6, :morning, 775)]) == ["oak"]
  expect schools_in(plan, [pledge_by("oak", 6, :full_day, 775)]).is_empty()
  expect schools_in(plan, [pledge_by("ash", 6, :morning, 775)]).is_empty()
}

// ## Against the plain model

type Spare = Int where -1 <= it <= 1
type Company = Int where 1 <= it <= 6

// The limit is within a cent of a share on a tour of `company` schools, since a limit that's drawn
// freely is seldom close.
data Wish { day: TourDay, session: Session, company: Company, hopes_to_share: Bool, spare: Spare }

test "the group that's found has every group that fits, at the prices that are dealt" (
  travel: Cents,
  night: Cents,
  wishes: [Wish; 6],
) {
  var everyone = Model { travel, night, fee: 300 }
  for i, wish in wishes {
    Wish { day, session, company, hopes_to_share, spare } = wish
    if not everyone.has_room(School.all[i], day, session) { continue }
    lodging = if hopes_to_share { night / 2 } else { night }
    limit = 300 * session.half_days + travel / company + lodging + spare
    everyone.booked.push(Booked { school: School.all[i], day, session, cents: limit, ceiling: 0 })
  }

  var plan = Plan { costs: everyone.costs(), days: [april(5), april(6), april(7)] }
  pledges =
    everyone.booked.map(it => pledge_by(it.school.name, it.day, it.session, Usd.units(it.cents)))
  plan.commit_group(largest_group(plan, pledges))

  var best = Model { ..everyone, booked: [] }
  for booked in subsets(everyone.booked) {
    group = Model { ..everyone, booked }
    hands = group.hands()
    if List.filled_by(booked.size, i => hands[i] > booked[i].cents).has(true) { continue }
    expect booked.all(it => plan.has_school(it.school.name))
    if booked.size > best.booked.size { best = group }
  }

  expect plan.visits.map(it => it.school_id) == best.booked.map(it => Text(it.school.name))
  expect plan.visits.map(it => it.ceiling.units) == best.hands()
  expect plan.visits.all(it => it.price == it.ceiling)
}
