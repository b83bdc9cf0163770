// The mutations and the store's rules both go by `today_in`, so no proof would notice a slip in it.
import ./testing/samples { adas_tour, april, empty_plan, pledge_by, slot_on }

// How many hours each zone is behind UTC, in January and in July.
table hours_behind(zone: Zone) -> (Int, Int) {
  :eastern  => (5, 4)
  :central  => (6, 5)
  :mountain => (7, 6)
  :arizona  => (7, 7)
  :pacific  => (8, 7)
  :alaska   => (9, 8)
  :hawaii   => (10, 10)
}

test "a tour's day begins at midnight in its own zone, in winter and in summer" {
  saved = Tour { ..adas_tour(), zone: each(Zone.all) }
  (winter, summer) = hours_behind(saved.zone)
  for (month, hours) in [(1, winter), (7, summer)] {
    day = Date.of(2028, month, 15) else panic("each month has a 15th")
    midnight = day.start_of_day() + 1h * hours
    expect saved.today(midnight) == day
    expect day.plus_days(-1) == saved.today(midnight - 1ms)
  }
}

// ## Pledges

test "once a group is committed, the rest are tried again" {
  var saved = Tour { ..adas_tour(), plan: empty_plan() }
  saved.plan.costs.travel = 600.01
  saved.add_pledge(pledge_by("oak", 5, :morning, 775))
  saved.add_pledge(pledge_by("elm", 5, :afternoon, 1150.01))
  saved.add_pledge(pledge_by("ash", 6, :morning, 700))
  saved.settle_pledges(april(1))
  expect saved.plan.visits.map(it => "{it.school_id} {it.ceiling} {it.price}")
    == ["elm 1150.01 775.01", "oak 775.00 775.00"]
  expect saved.pledges.map(it => it.school_id) == ["ash"] and saved.lapses.is_empty()
}

test "a pledge lapses for its first cause, and isn't committed" {
  cause = each(Cause.time_booked, :day_dropped, :tour_canceled)
  is_late = each(false, true)
  var saved = Tour { ..adas_tour(), plan: empty_plan() }
  saved.add_pledge(pledge_by("oak", 5, :full_day, 9999))
  match cause {
    :time_booked => _ = saved.plan.commit("1", "elm", slot_on(5, :afternoon), 1150)
    :day_dropped => saved.plan.days = [april(6)]
    else => saved.cancel_from(april(1))
  }

  saved.settle_pledges(april(if is_late { 2 } else { 1 }))
  expect saved.pledges.is_empty() and not saved.plan.has_school("oak")
  expect saved.lapses.get("oak")?.cause == if is_late { Cause.ran_out } else { cause }

  saved.add_pledge(pledge_by("oak", 6, :morning, 700))
  expect saved.lapses.is_empty() and saved.pledgers == ["oak"]
}
