// A commitment that a school gives ahead, which waits until its price is low enough.
import time { Date }
import ../share/money { Usd }
import ../share/slots { Slot }
import ./plan { Visit }

// If it's committed, its visit takes over its id.
pub data Pledge { id: Text, school_id: Text, slot: Slot, limit: Usd, last_day: Date }
  where last_day < slot.day

pub spec fn Pledge.allows(self, visit: Visit) -> Bool {
  visit.school_id == @school_id and visit.slot == @slot and visit.ceiling <= @limit
}

pub type Cause = time_booked | day_dropped | tour_canceled | ran_out | school_disabled

// What's kept of a pledge that has lapsed, to tell its school.
pub data Lapse { slot: Slot, cause: Cause }

pub fn Lapse.explain(self) -> Text {
  "Your pledge ({@slot.label_with_year()}) has lapsed, because {reason(@cause)}."
}

table reason(cause: Cause) -> Str {
  :time_booked     => "another school booked a visit during that time"
  :day_dropped     => "the author dropped that day"
  :tour_canceled   => "the tour was canceled"
  :ran_out         => "its last day ended"
  :school_disabled => "your account was disabled"
}
