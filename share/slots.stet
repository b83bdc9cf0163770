// The times that a school can book.
import time { Date }
import ./days { day_and_year, day_text }

pub table Session | label: Str  | half_days: Int {
  morning         | "Morning"   | 1
  afternoon       | "Afternoon" | 1
  full_day        | "Full day"  | 2
}

pub data Slot { day: Date, session: Session }

pub fn Slot.label(self) -> Text { "{@session.label} on {day_text(@day)}" }

// For a dialog, a notice or a mail, which is read without the tour's dates beside it.
pub fn Slot.label_with_year(self) -> Text { "{@session.label} on {day_and_year(@day)}" }

pub fn Slot.overlaps(self, other: Slot) -> Bool {
  claim result
    == (@day == other.day
      and (@session, other.session) is not (:morning, :afternoon) | (:afternoon, :morning))

  @day == other.day
    and (@session == other.session or @session is :full_day or other.session is :full_day)
}
