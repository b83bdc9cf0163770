// A slow, plain model of the prices, which shares no code with plan.stet and has to stay that way.
// coverage.tests and group.tests compare that code with it, and server.tests builds on it.
import ../../share/money { Usd }
import ../../share/slots { Session }
import ../plan { Costs }

pub type School = oak | elm | ash | fir | yew | bay
pub type TourDay = Int where 5 <= it <= 7
pub type Cents = Int where 0 <= it <= 500

pub data Booked { school: School, day: Int, session: Session, cents: Int, ceiling: Int }
pub data Model { travel: Int, night: Int, fee: Int, booked: List<Booked> = [] }

pub fn Model.has_room(self, school: School, day: Int, session: Session) -> Bool {
  that_day = @booked.filter(it => it.day == day).map(it => it.session)
  fits = match that_day {
    [] => true
    [:morning] => session is :afternoon
    [:afternoon] => session is :morning
    else => false
  }

  fits and not @booked.any(it => it.school == school)
}

// Deals each cost out a cent at a time, like cards.
pub fn Model.hands(self) -> List<Int> {
  if @booked.is_empty() { return [] }
  var hands = @booked.map(it => if it.session is :full_day { 2 * @fee } else { @fee })
  for cent in 0..@travel { hands[cent % hands.size] += 1 }
  for day in 5..=7 {
    players = List.filled_by(hands.size, i => i).filter(i => @booked[i].day == day)
    if players.is_empty() { continue }
    for cent in 0..@night { hands[players[cent % players.size]] += 1 }
  }

  hands
}

// Each school keeps the best hand that it has had.
pub fn Model.deal(edit self) {
  for i, hand in @hands() { @booked[i].cents = min(@booked[i].cents, hand) }
}

// The hand that one more school would be dealt.
pub fn Model.quote(self, day: Int, session: Session) -> Int {
  newcomer = Booked { school: :oak, day, session, cents: 0, ceiling: 0 }
  Model { ..self, booked: @booked + [newcomer] }.hands()[@booked.size]
}

pub fn Model.costs(self) -> Costs {
  Costs { travel: Usd.units(@travel), night: Usd.units(@night), fee: Usd.units(@fee) }
}

// Every group that these items could form, each in their order.
pub fn subsets<T: Copy + Owned>(items: [T]) -> List<List<T>> {
  var found: List<List<T>> = [[]]
  for item in items { found += found.map(subset => subset + [item]) }
  found
}
