// The plain values that tests share. None of these needs a server.
import time { Date }
import ../../share/money { Usd }
import ../../share/slots { Session, Slot }
import ../plan { Costs, Plan }
import ../pledge { Pledge }
import ../posting { Terms }
import ../tour { Listing, Tour }

// A scene starts on March 1, at four in the morning in New York.
pub fn march(day: Int) -> Date { Date.of(2027, 3, day) else panic("that's a day in March") }

pub fn april(day: Int) -> Date { Date.of(2027, 4, day) else panic("that's a day in April") }

// A time in April.
pub fn slot_on(day: Int, session: Session) -> Slot { Slot { day: april(day), session } }

// Travel is $600, a night is $150 and a half-day is $400. The tour is on April 5 and 6.
pub fn empty_plan() -> Plan {
  Plan { costs: Costs { travel: 600, night: 150, fee: 400 }, days: [april(5), april(6)] }
}

// Oak and Elm share April 5, and Ash has the morning of April 6.
pub fn plan_for_three() -> Plan {
  var plan = empty_plan()
  _ = plan.commit("1", "oak", slot_on(5, :morning), 1150)
  _ = plan.commit("2", "elm", slot_on(5, :afternoon), 775)
  _ = plan.commit("3", "ash", slot_on(6, :morning), 750)
  plan
}

// Oak and Elm share April 5 at $675 each, and Ash has the morning of April 6 at $750.
pub fn adas_tour() -> Tour {
  listing = Listing { title: "Moon Soup", region: "Hudson Valley" }
  Tour { author_id: "ada", listing, zone: :eastern, plan: plan_for_three() }
}

pub fn pledge_by(school_id: Str, day: Int, session: Session, limit: Usd) -> Pledge {
  Pledge { id: school_id, school_id, slot: slot_on(day, session), limit, last_day: april(1) }
}

// Travel is $600, a night is $150 and a half-day is $400. The days are Monday and Tuesday.
pub fn usual_terms() -> Terms {
  Terms {
    listing: Listing { title: "Moon Soup", region: "Hudson Valley" },
    costs: Costs { travel: 600, night: 150, fee: 400 },
    days: [april(5), april(6)],
  }
}
