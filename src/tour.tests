// The mutations and the store's rules both go by `today_in`, so no proof would notice a slip in it.
import ./state { adas_tour }

// How many hours each zone is behind UTC, in January and in July.
table hours_behind(zone: Zone) -> (Int, Int) {
  :eastern  => (5, 4)
  :central  => (6, 5)
  :mountain => (7, 6)
  :arizona  => (7, 7)
  :pacific  => (8, 7)
  :alaska   => (9, 8)
  :hawaii   => (10, 10)
}

test "a tour's day begins at midnight in its own zone, in winter and in summer" {
  saved = Tour { ..adas_tour(), zone: each(Zone.all) }
  (winter, summer) = hours_behind(saved.zone)
  for (month, hours) in [(1, winter), (7, summer)] {
    day = Date.of(2028, month, 15) else panic("each month has a 15th")
    midnight = day.start_of_day() + 1h * hours
    expect saved.today(midnight) == day
    expect day.plus_days(-1) == saved.today(midnight - 1ms)
  }
}
