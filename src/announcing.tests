// What schools are told when an author changes what they're buying, or whom they pay.
import tasks
import server/scenarios { TestClient, checkpoint, kill, start, wait }
import ../share/slots { Session }
import ./contacts
import ./main { play }
import ./posting
import ./schedule
import ./testing/samples { april, march }
import ./testing/scenes {
  UsualTour, book, cancel_school, cancellation, edit_tour, empty_tour, figures, leave, mail_count,
  mail_to, pledge, post_tour, standing, story, visit_of,
}
import ./testing/users { author, edit_profile, signed_in }
import ./tour { Title }
import ./tours { Summary }

with scenarios

const new_listing = "The author changed the title and what a visit is like. Please check that the tour still suits your school."

const new_payee =
  "The author changed their name and how to pay them. Check with the author before you pay."

test "schools are told of a new listing, and those with a visit of a new payee" {
  play(() => {
    UsualTour { id, ada, oak, elm, ash, .. } = empty_tour()
    _ = (oak.send(book(id, april(5), :morning)), elm.send(pledge(id, april(5), :afternoon, 625)))
    _ = ash.send(book(id, april(6), :morning))
    leave(ash, id)
    wait(20s)
    (had, since) = ([oak, elm, ash].map(it => story(it, id)), checkpoint())
    edit_tour(ada, id, terms => {
      (terms.listing.title, terms.listing.about) = ("Star Stew", "Ten minutes by video")
    })

    expect ["Oak", "Elm"].all(it => mail_to(it, since).has(new_listing))
    expect standing(elm, id).waiting is not none
    edit_tour(ada, id, terms => { terms.listing.cover = :cat })
    edit_profile(ada, it => {
      (it.name, it.notes) = ("Bea Nib", "Wire it to account 4471.")
    })

    expect mail_to("Oak", since)
      == ["Star Stew", "", new_payee, "", "https://app.example/tours/{id}"]
    edit_profile(ada, it => { it.phone = "555-0142" })

    expect [oak, elm, ash].map(it => story(it, id))
      == [had[0] + [new_listing, new_payee], [new_listing], had[2]]
    expect ["Oak", "Elm", "Ash", "Ada"].map(it => mail_count(it, since)) == [2, 1, 0, 0]
  })
}

test "a school is told of 50 such changes on a tour, however many other notices it has" {
  set_time_limit(2m)
  play(() => {
    UsualTour { id, ada, oak, .. } = empty_tour()
    _ = oak.send(book(id, april(5), :morning))
    for _ in 0..100 {
      edit_tour(ada, id, terms => { terms.costs.fee += 0.01 })
    }

    wait(20s)
    since = checkpoint()
    for count in 1..=51 {
      edit_tour(ada, id, terms => { terms.listing.title = "Soup {count}" })
      expect (story(oak, id).size, mail_count("Oak", since))
        == (100 + min(count, 50), min(count, 50))
    }

    expect ada.send(Server.posting.terms_of(id)).listing.title == "Soup 51"
  })
}

test "those changes count toward a school's 100 notices too" {
  set_time_limit(2m)
  play(() => {
    UsualTour { id, ada, oak, elm, .. } = empty_tour()
    _ = oak.send(book(id, april(5), :morning))
    for count in 0..50 {
      edit_tour(ada, id, terms => { terms.listing.title = "Soup {count}" })
    }

    for _ in 0..49 {
      edit_tour(ada, id, terms => { terms.costs.fee += 0.01 })
    }

    expect story(oak, id).size == 100

    _ = elm.send(book(id, april(5), :afternoon))
    expect visit_of(oak, id).price == 775.49 and story(oak, id).size == 100
  })
}

test "new payment details are told until 90 days after the last day, where the schools are" {
  set_time_limit(2m)
  is_late = each(false, true)
  play(() => {
    UsualTour { id, oak, .. } = empty_tour()
    _ = oak.send(book(id, april(5), :morning))
    july_6 = Date { year: 2027, month: 7, day: 6 }.start_of_day() + 4h
    wait(july_6 + (if is_late { 1m } else { -1m }) - Clock.now())
    since = checkpoint()
    edit_profile(signed_in("Ada"), it => { it.notes = "Pay by check." })
    told = if is_late { 0 } else { 1 }
    expect story(signed_in("Oak"), id).size == 1 + told and mail_count("Oak", since) == told
  })
}

test "the two kinds share their limit, through a restart, and each school and tour has its own" {
  set_time_limit(2m)
  play(() => {
    UsualTour { id, ada, oak, elm, .. } = empty_tour()
    other_id = post_tour(ada)
    _ = (oak.send(book(id, april(5), :morning)), oak.send(book(other_id, april(5), :morning)))
    for count in 0..25 {
      edit_tour(ada, id, terms => { terms.listing.title = "Soup {count}" })
      edit_profile(ada, it => { it.address = "{count} Inkwell Road" })
    }

    kill()
    start([])
    _ = elm.send(pledge(id, april(6), :morning, 625))
    edit_tour(ada, id, terms => { terms.listing.region = "Catskills" })
    edit_profile(ada, it => { it.notes = "Pay by check." })
    expect [story(oak, id), story(oak, other_id), story(elm, id)].map(it => it.size) == [51, 27, 1]

    // The news that it mustn't miss still comes.
    since = checkpoint()
    cancel_school(ada, oak, id)
    wait(10m)
    expect mail_to("Oak", since).has(story(oak, id)[51])
  })
}

test "a school whose pledge an edit commits or lapses is told of its new listing too" {
  play(() => {
    UsualTour { id, ada, oak, elm, .. } = empty_tour()
    _ = (
      oak.send(pledge(id, april(5), :morning, 625)),
      elm.send(pledge(id, april(6), :morning, 625)),
    )
    edit_tour(ada, id, terms => {
      (terms.days, terms.costs.travel) = ([april(5)], 0)
      terms.listing = Listing { title: "Star Stew", region: "Catskills", about: "By video" }
    })

    told = "The author changed the title, the area and what a visit is like. Please check that the tour still suits your school."
    expect story(oak, id) == [told, "You committed at $550 (Morning on Mon, Apr 5, 2027)."]
    expect story(elm, id).size == 2 and story(elm, id)[0] == told
  })
}

test "an edit that does everything at once tells each school in order, and mails what it should" {
  play(() => {
    UsualTour { id, ada, oak, elm, ash, .. } = empty_tour()
    _ = oak.send(book(id, april(5), :morning))
    expect elm.send(pledge(id, april(5), :afternoon, 760)) is none
    expect ash.send(pledge(id, april(6), :morning, 625)) is none
    wait(20s)
    since = checkpoint()
    edit_tour(ada, id, terms => {
      (terms.listing.title, terms.days) = ("Star Stew", [april(5)])
      (terms.costs.fee, terms.costs.night) = (350, 170)
    })

    new_title = "The author changed the title. Please check that the tour still suits your school."
    expect story(oak, id)[1..] == [
      new_title,
      "The author changed the costs and Elm School joined, so your price fell by $415.",
      "The author raised each night's lodging from $150 to $170. Your price won't rise, but it may fall less as others join.",
    ]
    expect story(elm, id) == [new_title, "You committed at $735 (Afternoon on Mon, Apr 5, 2027)."]
    expect story(ash, id) == [
      new_title,
      "Your pledge (Morning on Tue, Apr 6, 2027) has lapsed, because the author dropped that day.",
    ]
    expect ["Oak", "Elm", "Ash", "Ada"].map(it => mail_count(it, since)) == [1, 2, 2, 1]
  })
}

test "on a canceled tour, just the schools that still owe are told of a new payee" {
  play(() => {
    UsualTour { id, ada, oak, elm, .. } = empty_tour()
    edit_tour(ada, id, terms => terms.days.push(march(2)))
    expect oak.send(book(id, march(2), :morning)) == 1150
    _ = elm.send(book(id, april(5), :morning))
    wait(48h)
    ada.send(cancellation(ada, id))
    edit_profile(ada, it => { (it.name, it.notes) = ("Bea Nib", "Pay by check.") })
    expect [oak, elm].map(it => story(it, id).has(new_payee)) == [true, false]
  })
}

test "a school that commits just as the payee changes is told, unless it came afterward" {
  set_time_limit(5m)
  play(() => {
    UsualTour { id, ada, oak, elm, .. } = empty_tour()
    _ = oak.send(book(id, april(5), :morning))
    simulate(only: [], () => {
      _ = tasks.map_index(2, i => {
        if i == 0 {
          edit_profile(ada, it => { (it.name, it.notes) = ("Bea Nib", "Pay by check.") })
        } else {
          _ = elm.send(book(id, april(5), :afternoon))
        }
      })

      // Oak's price fell as Elm joined, so Oak's story has the order.
      expect story(oak, id).count(it => it == new_payee) == 1
      expect story(elm, id).has(new_payee) == (story(oak, id).last() == new_payee)
    })
  })
}

// ## Any change, as the schools see it

type Stake = nothing | visit | pledge | run_out | withdrawn

// Each says which fields get a new value. A cut commits any pledge, and dropping Tuesday ends one.
data ListingEdit { title: Bool, area: Bool, about: Bool, cover: Bool, cuts: Bool, drops: Bool }
data ProfileEdit { name: Bool, town: Bool, phone: Bool, address: Bool, notes: Bool }
type Change = listing(ListingEdit) | profile(ProfileEdit) | schools_profile | rivals_profile
type Changes = List<Change> where it.size <= 4

// What the school's screens say that it's buying and whom it pays, by the words for each part.
fn deal_of(school: TestClient, id: Str) -> Map<Text, Text> {
  Summary { listing, author: name, .. } = school.send(Server.schedule.of_tour(id)).summary
  var deal = Map<Text, Text>()
  deal["the title"] = listing.title
  deal["the area"] = listing.region
  deal["what a visit is like"] = listing.about
  for card in school.send(Server.contacts.on_tour(id)) {
    deal["their name"] = name
    deal["their mailing address"] = card.address
    deal["how to pay them"] = card.notes
  }

  deal
}

fn Change.make(self, scene: UsualTour, rival: TestClient, mark: Title) {
  match self {
    :listing(fields) => {
      is_tuesday_free = scene.ada.send(Server.schedule.of_tour(scene.id)).days
        .all(it => it.date != april(6) or it.bookings.is_empty())
      edit_tour(scene.ada, scene.id, terms => {
        if fields.title { terms.listing.title = mark }
        if fields.area { terms.listing.region = mark }
        if fields.about { terms.listing.about = mark }
        if fields.cover { terms.listing.cover = :cat }
        if fields.cuts { terms.costs.travel = 0 }
        if fields.drops and is_tuesday_free { terms.days = [april(5)] }
      })
    }
    :profile(fields) => edit_profile(scene.ada, it => {
      if fields.name { it.name = mark }
      if fields.town { it.town = mark }
      if fields.phone { it.phone = mark }
      if fields.address { it.address = mark }
      if fields.notes { it.notes = mark }
    })
    :schools_profile => edit_profile(scene.oak, it => { (it.name, it.notes) = (mark, mark) })
    :rivals_profile => edit_profile(rival, it => { (it.name, it.notes) = (mark, mark) })
  }
}

test "a school is told once, by notice and mail, of just what changed in a deal that it has" (
  stakes: [Stake; 4],
  changes: Changes,
) {
  set_time_limit(5m)
  play(() => {
    (scene, rival) = (empty_tour(), author("Bea"))
    (id, other_id) = (scene.id, post_tour(scene.ada))
    schools = [("Oak", scene.oak), ("Elm", scene.elm), ("Ash", scene.ash), ("Fir", scene.fir)]
    for i, (_, school) in schools {
      (day, session) = (5 + i / 2, Session.all[i % 2])
      match stakes[i] {
        :nothing => {}
        :visit | :withdrawn => _ = school.send(book(id, april(day), session))
        :pledge => _ = school.send(pledge(id, april(day), session, 625))
        :run_out => _ = school.send(pledge(id, april(day), session, 625, until: march(1)))
      }

      if stakes[i] is :withdrawn { leave(school, id) }
    }

    _ = scene.oak.send(book(other_id, april(5), :morning))
    wait(24h)
    seats = schools.map(((name, school)) => (name, school, id)) + [("Oak", scene.oak, other_id)]
    for step, change in changes {
      before = seats.map(((_, school, tour_id)) => {
        has_deal =
          figures(school, tour_id) is not none or standing(school, tour_id).waiting is not none
        (if has_deal { deal_of(school, tour_id) } else { Map() }, story(school, tour_id).size)
      })

      since = checkpoint()
      change.make(scene, rival, "Secret {step}")
      wait(1m)
      for i, (name, school, tour_id) in seats {
        ((was, had), now) = (before[i], deal_of(school, tour_id))
        changed = was.keys().filter(part => was.get(part) != now.get(part))
        told =
          story(school, tour_id)[had..].filter(text => now.any((part, _) => text.contains(part)))
        expect told.size == min(changed.size, 1)
        mails =
          since.outgoing_calls("MAIL {name}@example.com").filter(it => it.body.contains(tour_id))
        for text in told {
          expect now.keys().filter(part => text.contains(part)) == changed
          expect not text.contains("Secret")
          expect mails.count(mail => mail.body.lines()[2] == text) == 1
        }
      }
    }
  })
}
