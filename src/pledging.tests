import calls { ExportCall }
import tasks
import server/scenarios { Checkpoint, TestClient, anonymous, checkpoint, kill, start, wait }
import ../share/slots { Session }
import ./account { joined }
import ./canceling { cancel_school }
import ./main { play }
import ./news { story }
import ./plan { april, slot_on }
import ./posting { edit_tour, march, post_tour }
import ./profiles { author, librarian }
import ./visits { SharedMonday, book, leave, shared_monday, visit_of }
import ./ledger

with scenarios

// Pledges to a day in April.
pub fn pledge(
  tour_id: Str,
  day: Int,
  session: Session,
  limit: Usd,
  until: Date = march(31),
) -> ExportCall<Usd?> {
  Server.pledging.make(tour_id, slot_on(day, session), limit, until)
}

// Ada's usual tour, with no school on it yet.
pub data EmptyTour {
  id: Text,
  ada: TestClient,
  oak: TestClient,
  elm: TestClient,
  ash: TestClient,
  fir: TestClient,
}

pub fn empty_tour() -> EmptyTour {
  ada = author()
  (oak, elm, ash, fir) = (librarian("Oak"), librarian("Elm"), librarian("Ash"), librarian("Fir"))
  EmptyTour { id: post_tour(ada), ada, oak, elm, ash, fir }
}

// The school's ceiling and price, if it's on the tour.
pub fn figures(school: TestClient, id: Str) -> (Usd, Usd)? {
  school.send(Server.visits.mine_on(id)).map(visit => (visit.ceiling, visit.price))
}

fn uncovered(ada: TestClient, id: Str) -> Usd? {
  ada.send(Server.ledger.of_tour(id))?.coverage.uncovered
}

fn mail_count(name: Str, since: Checkpoint) -> Int {
  wait(20s)
  since.outgoing_calls("MAIL {name}@example.com").size
}

test "four schools with $700 each start a tour together, and a withdrawal undoes nothing" {
  play(() => {
    EmptyTour { id, ada, oak, elm, ash, fir } = empty_tour()
    since = checkpoint()
    expect oak.send(pledge(id, 5, :morning, 700)) is none
    expect elm.send(pledge(id, 5, :afternoon, 700)) is none
    expect ash.send(pledge(id, 6, :morning, 700)) is none
    expect [oak, elm, ash].all(it => figures(it, id) is none) and uncovered(ada, id) == 900
    expect [ada, oak, elm, ash].all(it => story(it, id).is_empty())
    expect fir.send(pledge(id, 6, :afternoon, 624.99)) fails e
      and e.message == "That time can't cost less than $625."

    kill()
    start([])
    expect fir.send(pledge(id, 6, :afternoon, 700)) == 625
    expect [oak, elm, ash, fir].all(it => figures(it, id) == (625, 625)) and uncovered(ada, id) == 0
    expect story(oak, id) == ["You committed at $625 (Morning on Mon, Apr 5, 2027)."]
    expect ["Oak", "Elm", "Ash", "Fir", "Ada"].map(it => mail_count(it, since)) == [1, 1, 1, 1, 4]

    leave(fir, id)
    expect [oak, elm, ash].all(it => figures(it, id) == (625, 625)) and uncovered(ada, id) == 225
  })
}

test "part of the pledges go in, and an ordinary commitment then brings in the rest" {
  play(() => {
    EmptyTour { id, oak, elm, ash, fir, .. } = empty_tour()
    _ = oak.send(pledge(id, 5, :morning, 775))
    _ = ash.send(pledge(id, 6, :morning, 650))
    _ = elm.send(pledge(id, 5, :afternoon, 800))
    expect [oak, elm].all(it => figures(it, id) == (775, 775)) and figures(ash, id) is none

    expect fir.send(Server.visits.commit(id, slot_on(6, :afternoon), 749.99)) fails _
    expect fir.send(Server.visits.commit(id, slot_on(6, :afternoon), 750)) == 750
    expect [oak, elm].all(it => figures(it, id) == (775, 625))
    expect figures(ash, id) == (625, 625) and figures(fir, id) == (750, 625)
    expect story(oak, id)[1..] == ["Fir School and Ash School joined, so your price fell by $150."]
    expect fir.send(Server.news.mine_on(id)).map(it => (it.text, it.price)) == [
      ("Ash School joined, so your price fell by $125.", 625),
      ("You committed at $750 (Afternoon on Tue, Apr 6, 2027).", 750),
    ]
  })
}

test "a cut in the costs brings a group in, at the very cent" {
  play(() => {
    EmptyTour { id, ada, oak, elm, .. } = empty_tour()
    _ = oak.send(pledge(id, 5, :morning, 700))
    _ = elm.send(pledge(id, 5, :afternoon, 700))
    edit_tour(ada, id, terms => { terms.costs.fee = 325.01 })
    expect [oak, elm].all(it => figures(it, id) is none)
    edit_tour(ada, id, terms => { terms.costs.fee = 325 })
    expect [oak, elm].all(it => figures(it, id) == (700, 700))
  })
}

test "an edit that brings a group in is one fall, and only earlier schools hear what rose" {
  play(() => {
    SharedMonday { id, ada, oak, .. } = shared_monday()
    ash = librarian("Ash")
    _ = ash.send(pledge(id, 6, :morning, 670))
    edit_tour(ada, id, terms => { (terms.costs.fee, terms.costs.night) = (300, 170) })
    expect story(ash, id) == ["You committed at $670 (Morning on Tue, Apr 6, 2027)."]
    expect story(oak, id).size == 4
      and story(oak, id)[3].starts_with("The author raised each night")
    expect story(oak, id)[2]
      == "The author changed the costs and Ash School joined, so your price fell by $190."
  })
}

test "a school that's left out over an odd cent follows the group in at once" {
  play(() => {
    EmptyTour { id, ada, oak, elm, .. } = empty_tour()
    edit_tour(ada, id, terms => { terms.costs.travel = 600.01 })
    _ = oak.send(pledge(id, 5, :morning, 775))
    expect elm.send(pledge(id, 5, :afternoon, 1150.01)) == 1150.01
    expect figures(elm, id) == (1150.01, 775.01) and figures(oak, id) == (775, 775)
    expect story(elm, id)[1..] == ["Oak School joined, so your price fell by $375."]
  })
}

test "a pledge counts a held price, and a school that has left twice can't pledge" {
  play(() => {
    SharedMonday { id, ada, oak, elm } = shared_monday()
    ash = librarian("Ash")
    edit_tour(ada, id, terms => { terms.costs.fee = 700 })
    cancel_school(ada, oak, id)
    expect ash.send(pledge(id, 6, :morning, 1050)) is none
    expect oak.send(pledge(id, 5, :morning, 774.99)) fails e and e.message.contains("$775")
    expect oak.send(pledge(id, 5, :morning, 775)) == 775
    expect figures(oak, id) == (775, 775) and figures(ash, id) == (1050, 1050)
    expect figures(elm, id) == (775, 775)

    cancel_school(ada, oak, id)
    expect oak.send(pledge(id, 5, :morning, 775)) fails e
      and e.message.contains("left this tour twice")
  })
}

test "a pledge is refused, with the reason, unless its school could book that time" {
  play(() => {
    EmptyTour { id, ada, oak, elm, ash, .. } = empty_tour()
    _ = oak.send(book(id, 5, :morning))
    _ = elm.send(pledge(id, 6, :morning, 700))
    free = pledge(id, 5, :afternoon, 700)
    bad_day = "Pick a day from today to the day before the visit."
    expect anonymous().send(free) fails e and e.kind is :signed_out
    for (person, call, reason) in [
      (ada, free, "Only a school can commit to a tour."),
      (joined("new"), free, "Only a school can commit to a tour."),
      (oak, free, "Your school is already on this tour."),
      (elm, free, "Your school already has a pledge on this tour."),
      (ash, pledge("nowhere", 5, :afternoon, 700), "There's no tour at this address."),
      (ash, pledge(id, 5, :full_day, 2000), "Another school has just booked that time."),
      (ash, pledge(id, 6, :full_day, 2000), "Another school has pledged to that time."),
      (ash, pledge(id, 6, :morning, 2000), "Another school has pledged to that time."),
      (ash, pledge(id, 7, :morning, 700), "The author isn't offering that day any more."),
      (ash, pledge(id, 5, :afternoon, 700, until: april(5)), bad_day),
      (ash, pledge(id, 5, :afternoon, 700, until: Date { year: 2027, month: 2, day: 28 }), bad_day),
      (ash, pledge(id, 5, :afternoon, -1), "That time can't cost less than $625."),
    ] {
      expect person.send(call) fails e and e.message == reason
    }

    expect ash.send(pledge(id, 5, :afternoon, 625, until: each(march(1), april(4)))) is none
  })
}

test "four schools that pledge at once are all committed, at the same price" {
  set_time_limit(5m)
  play(() => {
    EmptyTour { id, oak, elm, ash, fir, .. } = empty_tour()
    schools = [oak, elm, ash, fir]
    simulate(only: [], () => {
      replies = tasks.map_index(4, i => {
        schools[i].send(pledge(id, 5 + i / 2, Session.all[i % 2], 700))
      })

      expect replies.filter_map(it => it) == [625]
    })

    expect schools.all(it => figures(it, id) == (625, 625))
  })
}

test "a group is committed once and whole, even if the server crashes or its disk fails" {
  set_time_limit(5m)
  play(() => {
    EmptyTour { id, ada, oak, elm, .. } = empty_tour()
    _ = oak.send(pledge(id, 5, :morning, 775))
    pressing = elm.with_header("idempotency-key", "one-press")
    _ = simulate(() => pressing.post_call(pledge(id, 5, :afternoon, 775)))
    expect figures(oak, id) == figures(elm, id)
    expect pressing.send(pledge(id, 5, :afternoon, 775)) == 775
    expect figures(oak, id) == (775, 775) and story(ada, id).size == 2
  })
}
