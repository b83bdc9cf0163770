// A calendar on which an author ticks a tour's days.
import editing { Draft }
import icons { Icon }
import locale
import time { Date, YearMonth }
import ../../share/days { day_text, month_and_day, weekdays }
import ../../share/zones { Zone }

// A tour can keep its `saved` days even once they have begun, so those can always be ticked again.
pub view DayPicker(edit days: Draft<List<Date>>, zone: Zone, saved: [Date] = []) {
  var opened_at = Clock.now()
  live today = locale.local_date(@opened_at, zone.iana_name) else time.date(@opened_at)
  live picked = (@days.value() else []).sorted()

  // Until it's used, the calendar follows the days, since a kept draft's come after it has opened.
  var turned_to: YearMonth? = none
  live month = @turned_to else (@picked.first() else @today).year_month()

  fn turn(months: Int) { @turned_to = @month.plus_months(months) else @month }

  <fieldset name="days" class="picker" form-part={edit @days} tabindex="-1">
    <legend>"Days you can visit"</legend>
    <div class="turner">
      <button type="button" class="icon ghost" aria-label="Previous month" on.click={turn(-1)}>
        <Icon name={icons.chevron_left}/>
      </button>
      <strong aria-live="polite">"{time.month_names[@month.month - 1]} {@month.year}"</strong>
      <button type="button" class="icon ghost" aria-label="Next month" on.click={turn(1)}>
        <Icon name={icons.chevron_right}/>
      </button>
    </div>
    <div class="month">
      for name in weekdays { <small aria-hidden="true">{name}</small> }
      for day in @month.first_day().through(@month.last_day()) key day.day_number() {
        <label style.grid-column={day.weekday()}>
          if day > @today or @picked.has(day) or saved.has(day) {
            <input
              type="checkbox"
              aria-label={day_text(day)}
              value="{day}"
              checked={edit @days}
              on.change={@turned_to = day.year_month()}
            />
          } else {
            // Tying a disabled box to the days would lock them, and stop a draft from coming back.
            <input type="checkbox" aria-label={day_text(day)} disabled/>
          }
          "{day.day}"
        </label>
      }
    </div>
    <p class="picked muted">
      if @picked.is_empty() {
        "Each day has a morning and an afternoon."
      } else {
        "{@picked.size.with_noun("day", "days")}: {@picked.map(month_and_day).join(", ")}"
      }
    </p>
  </fieldset>
}
