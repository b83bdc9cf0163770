// How days are written. The page, refusals and mail all use these, so they agree.
import time { Date }

pub const weekdays: [Str; 7] = ["Mon", "Tue", "Wed", "Thu", "Fri", "Sat", "Sun"]

pub fn weekday(day: Date) -> Text { weekdays[day.weekday() - 1] }

pub fn month_and_day(day: Date) -> Text {
  "{time.month_names[day.month - 1].first_bytes(3)} {day.day}"
}

pub fn day_text(day: Date) -> Text { "{weekday(day)}, {month_and_day(day)}" }

pub fn day_and_year(day: Date) -> Text { "{day_text(day)}, {day.year}" }

pub fn span_text(first: Date, last: Date) -> Text {
  start = month_and_day(first)
  if first == last { return "{start}, {last.year}" }
  if first.year_month() == last.year_month() { return "{start}–{last.day}, {last.year}" }
  end = "{month_and_day(last)}, {last.year}"
  if first.year == last.year { "{start} – {end}" } else { "{start}, {first.year} – {end}" }
}
