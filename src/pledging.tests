import tasks
import server/scenarios { TestClient, anonymous, checkpoint, kill, start, wait }
import ../share/slots { Session }
import ./contacts
import ./ledger
import ./main { play }
import ./news
import ./schedule
import ./testing/samples { april, march, slot_on }
import ./testing/scenes {
  SharedMonday, UsualTour, book, cancel_school, confirming, edit_tour, empty_tour, figures, leave,
  mail_count, new_last_day, pledge, pledge_of, shared_monday, standing, story, taking_back,
  visit_of,
}
import ./testing/users { disabling, joined, librarian, set_ada_disabled, signed_in }
import ./visits

with scenarios

// The three prices in the school's dialog, if it could pledge to that time.
fn prices(school: TestClient, id: Str, day: Int, session: Session) -> (Usd, Usd, Usd)? {
  choice = try standing(school, id).choices.first_where(it => it.slot == slot_on(day, session))
  (choice.price, choice.after_pledges, choice.least)
}

fn uncovered(ada: TestClient, id: Str) -> Usd? {
  ada.send(Server.ledger.of_tour(id))?.coverage.uncovered
}

test "four schools with $700 each start a tour together, and a withdrawal undoes nothing" {
  play(() => {
    UsualTour { id, ada, oak, elm, ash, fir } = empty_tour()
    since = checkpoint()
    expect oak.send(pledge(id, april(5), :morning, 700)) is none
    expect elm.send(pledge(id, april(5), :afternoon, 700)) is none
    expect ash.send(pledge(id, april(6), :morning, 700)) is none
    expect [oak, elm, ash].all(it => figures(it, id) is none) and uncovered(ada, id) == 900
    expect [ada, oak, elm, ash].all(it => story(it, id).is_empty())
    expect prices(fir, id, 6, :afternoon) == (1150, 625, 625)
    expect fir.send(pledge(id, april(6), :afternoon, 624.99)) fails e
      and e.message == "The least that you can pledge for that time is $625."

    kill()
    start([])
    expect fir.send(pledge(id, april(6), :afternoon, 700)) == 625
    expect [oak, elm, ash, fir].all(it => figures(it, id) == (625, 625)) and uncovered(ada, id) == 0
    expect story(oak, id) == ["You committed at $625 (Morning on Mon, Apr 5, 2027)."]
    expect ["Oak", "Elm", "Ash", "Fir", "Ada"].map(it => mail_count(it, since)) == [1, 1, 1, 1, 4]

    leave(fir, id)
    expect [oak, elm, ash].all(it => figures(it, id) == (625, 625)) and uncovered(ada, id) == 225
  })
}

test "part of the pledges go in, and an ordinary commitment then brings in the rest" {
  play(() => {
    UsualTour { id, oak, elm, ash, fir, .. } = empty_tour()
    _ = oak.send(pledge(id, april(5), :morning, 775))
    _ = ash.send(pledge(id, april(6), :morning, 650))
    _ = elm.send(pledge(id, april(5), :afternoon, 800))
    expect [oak, elm].all(it => figures(it, id) == (775, 775)) and figures(ash, id) is none

    expect fir.send(Server.visits.commit(id, slot_on(6, :afternoon), 749.99)) fails _
    expect fir.send(Server.visits.commit(id, slot_on(6, :afternoon), 750)) == 750
    expect [oak, elm].all(it => figures(it, id) == (775, 625))
    expect figures(ash, id) == (625, 625) and figures(fir, id) == (750, 625)
    expect story(oak, id)[1..] == ["Fir School and Ash School joined, so your price fell by $150."]
    expect fir.send(Server.news.mine_on(id)).map(it => (it.text, it.price)) == [
      ("Ash School joined, so your price fell by $125.", 625),
      ("You committed at $750 (Afternoon on Tue, Apr 6, 2027).", 750),
    ]
  })
}

test "a cut in the costs brings a group in, at the very cent" {
  play(() => {
    UsualTour { id, ada, oak, elm, .. } = empty_tour()
    _ = oak.send(pledge(id, april(5), :morning, 700))
    _ = elm.send(pledge(id, april(5), :afternoon, 700))
    edit_tour(ada, id, terms => { terms.costs.fee = 325.01 })
    expect [oak, elm].all(it => figures(it, id) is none)
    edit_tour(ada, id, terms => { terms.costs.fee = 325 })
    expect [oak, elm].all(it => figures(it, id) == (700, 700))
  })
}

test "a pledge can book a school minutes before withdrawals close" {
  set_time_limit(2m)
  play(() => {
    UsualTour { id, elm, .. } = empty_tour()
    expect elm.send(pledge(id, april(5), :morning, 800, until: april(4))) is none
    midnight = april(5).start_of_day() + 4h
    wait(midnight - 2m - Clock.now())
    edit_tour(signed_in("Ada"), id, terms => { terms.costs.fee = 50 })
    back = signed_in("Elm")
    expect figures(back, id) == (800, 800) and visit_of(back, id).may_withdraw

    wait(3m)
    expect leave(back, id) fails e and e.message.starts_with("It's too late to withdraw.")
  })
}

test "an edit that brings a group in is one fall, and only earlier schools hear what rose" {
  play(() => {
    SharedMonday { id, ada, oak, .. } = shared_monday()
    ash = librarian("Ash")
    _ = ash.send(pledge(id, april(6), :morning, 670))
    edit_tour(ada, id, terms => { (terms.costs.fee, terms.costs.night) = (300, 170) })
    expect story(ash, id) == ["You committed at $670 (Morning on Tue, Apr 6, 2027)."]
    expect story(oak, id).size == 4
      and story(oak, id)[3].starts_with("The author raised each night")
    expect story(oak, id)[2]
      == "The author changed the costs and Ash School joined, so your price fell by $190."
  })
}

test "a school that's left out over an odd cent follows the group in at once" {
  play(() => {
    UsualTour { id, ada, oak, elm, .. } = empty_tour()
    edit_tour(ada, id, terms => { terms.costs.travel = 600.01 })
    _ = oak.send(pledge(id, april(5), :morning, 775))
    expect elm.send(pledge(id, april(5), :afternoon, 1150.01)) == 1150.01
    expect figures(elm, id) == (1150.01, 775.01) and figures(oak, id) == (775, 775)
    expect story(elm, id)[1..] == ["Oak School joined, so your price fell by $375."]
  })
}

test "a pledge counts a held price, and a school that has left twice can't pledge" {
  play(() => {
    SharedMonday { id, ada, oak, elm } = shared_monday()
    ash = librarian("Ash")
    edit_tour(ada, id, terms => { terms.costs.fee = 700 })
    cancel_school(ada, oak, id)
    expect ash.send(pledge(id, april(6), :morning, 1050)) is none
    expect prices(oak, id, 5, :morning) == (775, 775, 775)
    expect prices(oak, id, 5, :full_day) is none
    expect oak.send(pledge(id, april(5), :morning, 774.99)) fails e and e.message.contains("$775")
    expect oak.send(pledge(id, april(5), :morning, 775)) == 775
    expect figures(oak, id) == (775, 775) and figures(ash, id) == (1050, 1050)
    expect figures(elm, id) == (775, 775)

    cancel_school(ada, oak, id)
    expect oak.send(pledge(id, april(5), :morning, 775)) fails e
      and e.message.contains("left this tour twice")
    expect [oak, elm, ada].all(it => standing(it, id).choices.is_empty())
  })
}

test "a pledge is refused, with the reason, unless its school could book that time" {
  play(() => {
    UsualTour { id, ada, oak, elm, ash, .. } = empty_tour()
    _ = oak.send(book(id, april(5), :morning))
    _ = elm.send(pledge(id, april(6), :morning, 700))
    free = pledge(id, april(5), :afternoon, 700)
    bad_day = "Pick a day from today to the day before the visit."
    expect anonymous().send(free) fails e and e.kind is :signed_out
    for (person, call, reason) in [
      (ada, free, "Only a school can commit to a tour."),
      (joined("new"), free, "Only a school can commit to a tour."),
      (oak, free, "Your school is already on this tour."),
      (elm, free, "Your school already has a pledge on this tour."),
      (ash, pledge("nowhere", april(5), :afternoon, 700), "There's no tour at this address."),
      (ash, pledge(id, april(5), :full_day, 2000), "Another school has just booked that time."),
      (ash, pledge(id, april(6), :full_day, 2000), "Another school has pledged to that time."),
      (ash, pledge(id, april(6), :morning, 2000), "Another school has pledged to that time."),
      (ash, pledge(id, april(7), :morning, 700), "The author isn't offering that day any more."),
      (ash, pledge(id, april(5), :afternoon, 700, until: april(5)), bad_day),
      (
        ash,
        pledge(id, april(5), :afternoon, 700, until: Date { year: 2027, month: 2, day: 28 }),
        bad_day,
      ),
      (
        ash,
        pledge(id, april(5), :afternoon, -1),
        "The least that you can pledge for that time is $625.",
      ),
    ] {
      expect person.send(call) fails e and e.message == reason
    }

    expect ash.send(pledge(id, april(5), :afternoon, 625, until: each(march(1), april(4)))) is none
  })
}

test "four schools that pledge at once are all committed, at the same price" {
  set_time_limit(5m)
  play(() => {
    UsualTour { id, oak, elm, ash, fir, .. } = empty_tour()
    schools = [oak, elm, ash, fir]
    simulate(only: [], () => {
      replies = tasks.map_index(4, i => {
        schools[i].send(pledge(id, april(5 + i / 2), Session.all[i % 2], 700))
      })

      expect replies.filter_map(it => it) == [625]
    })

    expect schools.all(it => figures(it, id) == (625, 625))
  })
}

test "a group is committed once and whole, even if the server crashes or its disk fails" {
  set_time_limit(5m)
  play(() => {
    UsualTour { id, ada, oak, elm, .. } = empty_tour()
    _ = oak.send(pledge(id, april(5), :morning, 775))
    pressing = elm.with_header("idempotency-key", "one-press")
    _ = simulate(() => pressing.post_call(pledge(id, april(5), :afternoon, 775)))
    expect figures(oak, id) == figures(elm, id)
    expect pressing.send(pledge(id, april(5), :afternoon, 775)) == 775
    expect figures(oak, id) == (775, 775) and story(ada, id).size == 2
  })
}

test "the three prices leave out the school's own pledge, and count a full day as one school" {
  play(() => {
    UsualTour { id, oak, elm, .. } = empty_tour()
    _ = elm.send(pledge(id, april(6), :full_day, 1150))
    _ = oak.send(pledge(id, april(5), :morning, 700))
    expect prices(oak, id, 5, :afternoon) == (1150, 850, 625)
    expect prices(oak, id, 5, :full_day) == (1550, 1250, 1150)
    expect standing(oak, id).choices.map(it => it.slot) == Session.all.map(it => slot_on(5, it))
  })
}

// Six half-days share $500 of travel, which leaves two odd cents.
fn three_days_and_six_schools() -> (Text, List<TestClient>) {
  UsualTour { id, ada, oak, elm, ash, fir } = empty_tour()
  edit_tour(ada, id, terms => {
    terms.costs.travel = 500
    terms.days.push(april(7))
  })

  (id, [oak, elm, ash, fir, librarian("Yew"), librarian("Bay")])
}

test "six schools that each pledge the least are all committed, whoever pays the odd cents" {
  play(() => {
    (id, schools) = three_days_and_six_schools()
    for i, school in schools {
      (day, session) = (5 + i / 2, Session.all[i % 2])
      expect prices(school, id, day, session)?.2 == 558.34
      if i == 5 {
        expect prices(school, id, day, session) == (1050, 558.34, 558.34)
      }

      expect school.send(pledge(id, april(day), session, 558.33)) fails e
        and e.message == "The least that you can pledge for that time is $558.34."
      expect (school.send(pledge(id, april(day), session, 558.34)) is none) == (i < 5)
    }

    expect schools.map(it => visit_of(it, id).price)
      == [558.34, 558.34, 558.33, 558.33, 558.33, 558.33]
  })
}

test "no price in a pledge's dialog is rounded up past today's" {
  play(() => {
    (id, schools) = three_days_and_six_schools()
    for i in 0..5 {
      _ = schools[i].send(book(id, april(5 + i / 2), Session.all[i % 2]))
    }

    expect prices(schools[5], id, 7, :afternoon) == (558.33, 558.33, 558.33)
    expect schools[5].send(pledge(id, april(7), :afternoon, 558.33)) == 558.33
  })
}

// ## Changing a pledge, and taking it back

test "a changed pledge goes last, which can move the odd cent" {
  play(() => {
    UsualTour { id, ada, oak, elm, .. } = empty_tour()
    edit_tour(ada, id, terms => { terms.costs.travel = 600.01 })
    expect oak.send(pledge(id, april(5), :morning, 775)) is none
    expect elm.send(pledge(id, april(5), :afternoon, 775.01)) is none
    expect oak.send(new_last_day(oak, id, march(30))) == 775
    expect figures(elm, id) == (775.01, 775.01) and figures(oak, id) == (775, 775)
  })
}

test "a school moves its pledge, and neither an old screen nor another school can touch it" {
  play(() => {
    UsualTour { id, ada, oak, elm, .. } = empty_tour()
    _ = (
      oak.send(pledge(id, april(5), :morning, 700)),
      elm.send(pledge(id, april(6), :morning, 700)),
    )
    (old_change, old_taking) = (new_last_day(oak, id, march(9)), taking_back(oak, id))
    first = pledge_of(oak, id)
    expect oak.send(Server.pledging.change(id, first.id, first.slot, 624.99, march(9))) fails _
    expect pledge_of(oak, id) == first
    _ = oak.send(Server.pledging.change(id, first.id, slot_on(5, :full_day), 1150, march(20)))
    moved = pledge_of(oak, id)
    expect (moved.slot, moved.limit, moved.last_day) == (slot_on(5, :full_day), 1150, march(20))

    expect oak.send(old_change) fails e and e.message.contains("has changed since then")
    expect oak.send(old_taking) fails e and e.message.contains("has changed since then")
    for other in [elm, ada] {
      expect other.send(taking_back(oak, id)) fails _
      expect other.send(new_last_day(oak, id, march(9))) fails _
    }

    late_change = new_last_day(oak, id, march(9))
    oak.send(taking_back(oak, id))
    expect oak.send(late_change) fails e and e.message.contains("no pledge waiting")
    expect standing(oak, id).waiting is none and standing(oak, id).lapse is none
    expect story(oak, id).is_empty() and story(ada, id).is_empty()
  })
}

test "a suspended tour keeps its pledges, and once one is committed it can't be taken back" {
  play(() => {
    (UsualTour { id, ada, oak, elm, ash, .. }, admin) = (empty_tour(), signed_in("admin"))
    _ = (
      oak.send(pledge(id, april(5), :morning, 812.34)),
      ash.send(pledge(id, april(6), :morning, 625)),
    )
    (old_change, old_taking) = (new_last_day(oak, id, march(9)), taking_back(oak, id))
    expect [ada, oak].all(it => it.send(Server.contacts.on_tour(id)).is_empty())

    set_ada_disabled(admin, true)
    expect elm.send(pledge(id, april(5), :afternoon, 775)) fails e
      and e.message.contains("is disabled")
    expect oak.send(old_change) fails e and e.message.contains("is disabled")
    expect standing(elm, id).choices.is_empty() and pledge_of(oak, id).limit == 812.34
    ash.send(taking_back(ash, id))

    set_ada_disabled(admin, false)
    expect elm.send(pledge(id, april(5), :afternoon, 775)) == 775
    stays = "Your school has been committed to this tour, and its visit stays."
    expect oak.send(old_taking) fails e and e.message == stays
    expect oak.send(old_change) fails e and e.message == stays
    expect figures(oak, id) == (775, 775) and oak.send(Server.contacts.on_tour(id)).size == 1

    // Nor does an old screen bring the pledge back once the visit is off.
    leave(oak, id)
    expect oak.send(old_change) fails e and e.message.contains("no pledge waiting")
  })
}

test "a pledge that's taken back just as its group fills is either taken back or committed" {
  set_time_limit(5m)
  play(() => {
    UsualTour { id, oak, elm, .. } = empty_tour()
    _ = oak.send(pledge(id, april(5), :morning, 775))
    taking = taking_back(oak, id)
    simulate(only: [], () => {
      replies = tasks.map_index(2, i => {
        if i == 0 {
          oak.post_call(taking)
        } else {
          elm.post_call(pledge(id, april(5), :afternoon, 775))
        }
      })

      was_taken_back = replies[0].status() < 300
      expect was_taken_back or replies[0].contains("its visit stays")
      expect [oak, elm].all(it => (figures(it, id) is none) == was_taken_back)
      expect (standing(elm, id).waiting is not none) == was_taken_back
    })
  })
}

test "a cut that's made just as its author is disabled commits its group, or isn't saved" {
  set_time_limit(5m)
  play(() => {
    (UsualTour { id, ada, oak, .. }, admin) = (empty_tour(), signed_in("admin"))
    _ = oak.send(pledge(id, april(5), :morning, 700))
    cut = confirming(ada, id, terms => { terms.costs.travel = 0 })
    call = disabling(admin, "Ada", true)
    simulate(only: [], () => {
      replies =
        tasks.map_index(2, i => if i == 0 { ada.post_call(cut) } else { admin.post_call(call) })
      expect replies.all(it => it.status() < 500)
      is_cut = oak.send(Server.schedule.of_tour(id)).costs.travel == 0
      expect (figures(oak, id) is not none) == is_cut
    })
  })
}
