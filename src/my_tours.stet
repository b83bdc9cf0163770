// The tours that the user has posted, or that their school has been on or has a pledge waiting on.
import server/backend { Now, User }
import ./access
import ./coverage { Coverage }
import ./pledging { OwnPledge, own_pledge }
import ./sound { is_sound }
import ./state { State }
import ./tour { Tour }
import ./tours { Summary, summary }
import ./visits { OwnVisit, own_visit }

pub type Part = author(Coverage) | school(OwnVisit) | pledged(OwnPledge) | left

pub data MyTour { summary: Summary, part: Part }

// `current` has the soonest first, and `past` the latest.
pub data MyTours { current: List<MyTour>, past: List<MyTour> }

export query list(user: User, db: State, now: Now) -> MyTours {
  var all = access.tours_of(db, user.id).filter_map(((id, saved)) => {
    part = try part_in(saved, user, now)
    some(MyTour { summary: summary(db, user.id, id, saved, now), part })
  })

  all.sort_by(it => it.summary.first_day)
  MyTours { current: all.filter(it => not is_past(it)), past: all.filter(is_past).reversed() }
}

// This is none for a school that has only had a pledge there, which has ended.
pub fn part_in(saved: Tour, user: User, now: Moment) -> Part? {
  claim (result is some(:author(_))) == (saved.author_id == user.id)
  claim if result is some(:author(shown)) and is_sound(saved.plan) { saved.is_summed_up_by(shown) }

  if access.is_author_of(saved, user.id) { return :author(saved.coverage()) }
  if own_visit(saved, user, now) is some(visit) { return :school(visit) }
  if own_pledge(saved, user.id, saved.today(now)) is some(waiting) { return :pledged(waiting) }
  if access.has_left(saved, user.id) { :left } else { none }
}

fn is_past(mine: MyTour) -> Bool {
  mine.part is :left or mine.summary.status is :finished | :canceled
}
