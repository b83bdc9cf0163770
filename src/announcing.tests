// What schools are told when an author changes what they're buying, or whom they pay.
import time { Date }
import server/scenarios { checkpoint, wait }
import ./account { signed_in }
import ./main { play }
import ./news { story }
import ./notice_mail { mail_to }
import ./pledging { EmptyTour, empty_tour, mail_count, pledge, standing }
import ./posting { edit_tour }
import ./profiles { edit_profile }
import ./visits { book, leave }

with scenarios

const new_listing = "The author changed the title and what a visit is like. Please check that the tour still suits your school."

const new_payee =
  "The author changed their name and how to pay them. Check with the author before you pay."

test "schools are told of a new listing, and those with a visit of a new payee" {
  play(() => {
    EmptyTour { id, ada, oak, elm, ash, .. } = empty_tour()
    _ = (oak.send(book(id, 5, :morning)), elm.send(pledge(id, 5, :afternoon, 625)))
    _ = ash.send(book(id, 6, :morning))
    leave(ash, id)
    wait(20s)
    (had, since) = ([oak, elm, ash].map(it => story(it, id)), checkpoint())
    edit_tour(ada, id, terms => {
      (terms.listing.title, terms.listing.about) = ("Star Stew", "Ten minutes by video")
    })

    expect ["Oak", "Elm"].all(it => mail_to(it, since).has(new_listing))
    expect standing(elm, id).waiting is not none
    edit_tour(ada, id, terms => { terms.listing.cover = :cat })
    edit_profile(ada, it => {
      (it.name, it.notes) = ("Bea Nib", "Wire it to account 4471.")
    })

    expect mail_to("Oak", since)
      == ["Star Stew", "", new_payee, "", "https://app.example/tours/{id}"]
    edit_profile(ada, it => { it.phone = "555-0142" })

    expect [oak, elm, ash].map(it => story(it, id))
      == [had[0] + [new_listing, new_payee], [new_listing], had[2]]
    expect ["Oak", "Elm", "Ash", "Ada"].map(it => mail_count(it, since)) == [2, 1, 0, 0]
  })
}

test "a school is told of 50 such changes on a tour, however many other notices it has" {
  set_time_limit(2m)
  play(() => {
    EmptyTour { id, ada, oak, .. } = empty_tour()
    _ = oak.send(book(id, 5, :morning))
    for _ in 0..100 {
      edit_tour(ada, id, terms => { terms.costs.fee += 0.01 })
    }

    wait(20s)
    since = checkpoint()
    for count in 1..=51 {
      edit_tour(ada, id, terms => { terms.listing.title = "Soup {count}" })
      expect (story(oak, id).size, mail_count("Oak", since))
        == (100 + min(count, 50), min(count, 50))
    }

    expect ada.send(Server.posting.terms_of(id)).listing.title == "Soup 51"
  })
}

test "new payment details are told until 90 days after the last day, where the schools are" {
  set_time_limit(2m)
  is_late = each(false, true)
  play(() => {
    EmptyTour { id, oak, .. } = empty_tour()
    _ = oak.send(book(id, 5, :morning))
    july_6 = Date { year: 2027, month: 7, day: 6 }.start_of_day() + 4h
    wait(july_6 + (if is_late { 1m } else { -1m }) - Clock.now())
    since = checkpoint()
    edit_profile(signed_in("Ada"), it => { it.notes = "Pay by check." })
    told = if is_late { 0 } else { 1 }
    expect story(signed_in("Oak"), id).size == 1 + told and mail_count("Oak", since) == told
  })
}
