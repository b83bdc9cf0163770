// How pledges lapse.
import tasks
import server/scenarios { TestClient, checkpoint, kill, start, wait }
import ./main { play }
import ./testing/samples { april, march, slot_on }
import ./testing/scenes {
  UsualTour, book, cancellation, edit_tour, empty_tour, figures, leave, mail_count, mail_to, pledge,
  post_tour, standing, story, taking_back,
}
import ./testing/users { disabling, set_ada_disabled, signed_in }
import ./visits

with scenarios

fn has_lapsed(school: TestClient, id: Str, because: Str) -> Bool {
  shown = standing(school, id)
  shown.waiting is none and shown.lapse is some(text) and text.ends_with("because {because}.")
}

test "a pledge lapses for good when its time is booked or its day is dropped, and says why" {
  play(() => {
    UsualTour { id, ada, oak, elm, .. } = empty_tour()
    since = checkpoint()
    for _ in 0..3 {
      _ = oak.send(pledge(id, april(5), :morning, 700))
      oak.send(taking_back(oak, id))
    }

    _ = oak.send(pledge(id, april(5), :morning, 700))
    expect elm.send(pledge(id, april(5), :full_day, 1550)) fails e
      and e.message.contains("has pledged")
    expect elm.send(Server.visits.commit(id, slot_on(5, :full_day), 1550)) == 1550
    booked = "Your pledge (Morning on Mon, Apr 5, 2027) has lapsed, because another school booked a visit during that time."
    expect story(oak, id) == [booked] and mail_to("Oak", since).has(booked)

    leave(elm, id)
    expect standing(oak, id).waiting is none and standing(oak, id).lapse == booked
    _ = oak.send(pledge(id, april(6), :morning, 700))
    expect standing(oak, id).lapse is none

    // The cut would have brought Oak in.
    edit_tour(ada, id, terms => { (terms.days, terms.costs.travel) = ([april(5)], 0) })
    dropped =
      "Your pledge (Morning on Tue, Apr 6, 2027) has lapsed, because the author dropped that day."
    expect story(oak, id) == [booked, dropped] and mail_to("Oak", since).has(dropped)
    edit_tour(ada, id, terms => terms.days.push(april(6)))
    expect figures(oak, id) is none and has_lapsed(oak, id, "the author dropped that day")
    expect mail_count("Oak", since) == 2
  })
}

test "canceling a tour lapses its pledges, even if it's suspended" {
  is_suspended = each(false, true)
  play(() => {
    (UsualTour { id, ada, oak, .. }, admin) = (empty_tour(), signed_in("admin"))
    _ = oak.send(pledge(id, april(5), :morning, 700))
    since = checkpoint()
    if is_suspended { set_ada_disabled(admin, true) }
    person = if is_suspended { admin } else { ada }
    person.send(cancellation(person, id))
    expect has_lapsed(oak, id, "the tour was canceled")
    expect story(oak, id).size == 1 and mail_to("Oak", since).has(story(oak, id)[0])
    expect oak.send(pledge(id, april(5), :morning, 700)) fails e
      and e.message.contains("been canceled")
  })
}

test "a school's own commitment replaces its pledge, whether that's waiting or has lapsed" {
  (day, has_run_out) = (each(5, 6), each(false, true))
  play(() => {
    UsualTour { id, oak, elm, .. } = empty_tour()
    _ = oak.send(pledge(id, april(5), :morning, 700, until: march(1)))
    if has_run_out { wait(24h) }
    _ = oak.send(book(id, april(day), :full_day))
    expect standing(oak, id).waiting is none and standing(oak, id).lapse is none
    expect story(oak, id).size == 1
    leave(oak, id)
    expect standing(oak, id).waiting is none
      and elm.send(pledge(id, april(5), :morning, 700)) is none
  })
}

test "a pledge lasts until midnight on its last day, where the schools are" {
  is_late = each(false, true)
  play(() => {
    UsualTour { id, oak, elm, ash, .. } = empty_tour()
    expect oak.send(pledge(id, april(5), :morning, 775, until: april(5))) fails _
    _ = oak.send(pledge(id, april(5), :morning, 775, until: march(10)))
    (since, taking) = (checkpoint(), taking_back(oak, id))
    wait(march(11).start_of_day() + 5h - 1m - Clock.now())
    if not is_late {
      expect elm.send(pledge(id, april(5), :afternoon, 775)) == 775
        and figures(oak, id) == (775, 775)
      return
    }

    wait(2m)
    expect has_lapsed(oak, id, "its last day ended") and oak.send(taking) fails _
    expect elm.send(pledge(id, april(5), :afternoon, 775)) is none
    expect ash.send(pledge(id, april(5), :morning, 700)) is none
    expect has_lapsed(oak, id, "its last day ended") and figures(oak, id) is none
    expect story(oak, id).is_empty() and mail_count("Oak", since) == 0
  })
}

test "a pledge that has run out isn't committed, and its school hears nothing of what follows" {
  next = each("time booked", "neighbor booked", "costs cut", "day dropped", "tour canceled")
  play(() => {
    UsualTour { id, ada, oak, elm, .. } = empty_tour()
    _ = oak.send(pledge(id, april(5), :morning, 775, until: march(1)))
    wait(20h)
    match next {
      "time booked" => _ = elm.send(book(id, april(5), :morning))
      "neighbor booked" => _ = elm.send(book(id, april(5), :afternoon))
      "costs cut" => edit_tour(ada, id, terms => { terms.costs.travel = 0 })
      "day dropped" => edit_tour(ada, id, terms => { terms.days = [april(6)] })
      else => ada.send(cancellation(ada, id))
    }

    expect has_lapsed(oak, id, "its last day ended") and story(oak, id).is_empty()
  })
}

test "all of a disabled school's pledges lapse for good, without a word" {
  play(() => {
    (UsualTour { id, ada, oak, elm, ash, fir }, admin) = (empty_tour(), signed_in("admin"))
    other = post_tour(ada)
    for tour_id in [id, other] {
      _ = oak.send(pledge(tour_id, april(5), :morning, 775, until: march(10)))
    }

    _ = fir.send(pledge(other, april(6), :morning, 700))
    since = checkpoint()
    wait(96h)
    for is_disabled in [true, false] { admin.send(disabling(admin, "Oak", is_disabled)) }
    kill()
    start([])

    expect elm.send(pledge(id, april(5), :afternoon, 775)) is none
    expect ash.send(pledge(id, april(5), :morning, 700)) is none
    expect standing(fir, other).waiting is not none
    back = signed_in("Oak")
    for tour_id in [id, other] {
      expect has_lapsed(back, tour_id, "your account was disabled")
      expect story(back, tour_id).is_empty()
    }

    expect mail_count("Oak", since) == 0
  })
}

test "a school that pledges just as it's disabled is left with no pledge" {
  set_time_limit(5m)
  play(() => {
    (UsualTour { id, oak, elm, .. }, admin) = (empty_tour(), signed_in("admin"))
    call = disabling(admin, "Oak", true)
    simulate(only: [], () => {
      replies = tasks.map_index(2, i => {
        if i == 0 {
          admin.post_call(call)
        } else {
          oak.post_call(pledge(id, april(5), :morning, 775))
        }
      })

      expect replies.all(it => it.status() < 500)
      expect elm.send(pledge(id, april(5), :afternoon, 775)) is none
    })
  })
}

test "a school that has 100 notices on a tour gets no notice or mail of a lapse" {
  set_time_limit(2m)
  play(() => {
    UsualTour { id, ada, oak, .. } = empty_tour()
    since = checkpoint()
    for _ in 0..102 {
      _ = oak.send(pledge(id, april(6), :morning, 700))
      edit_tour(ada, id, terms => { terms.days = [april(5)] })
      edit_tour(ada, id, terms => terms.days.push(april(6)))
    }

    wait(10m)
    expect story(oak, id).size == 100 and mail_count("Oak", since) == 100
    expect has_lapsed(oak, id, "the author dropped that day")

    // A booking is always told.
    _ = oak.send(pledge(id, april(6), :morning, 1150))
    expect story(oak, id).size == 101 and mail_count("Oak", since) == 101
  })
}
