import test_tabs { css }
import time { Date }
import server/scenarios { checkpoint, set_peer, wait }
import ./main { play }
import ./posting { Terms }
import ./testing/samples { april, march, usual_terms }
import ./testing/scenes {
  Ending, SharedMonday, UsualTour, book, cancellation, edit_tour, empty_tour, end_visit, leave,
  mail_count, mail_to, post_tour, shared_monday, story, visit_cancellation,
}
import ./testing/users { author, disabling, edit_profile, librarian, signed_in }

with scenarios

test "a booking is mailed to its school and its author, but a fall in price isn't mailed" {
  play(() => {
    (id, ash) = (shared_monday().id, librarian("Ash"))
    wait(20s)
    since = checkpoint()
    _ = ash.send(book(id, april(6), :morning))
    expect mail_to("Ash", since) == [
      "Moon Soup",
      "",
      "You committed at $750 (Morning on Tue, Apr 6, 2027).",
      "",
      "https://app.example/tours/{id}",
    ]
    expect mail_to("Ada", since).has("Ash School committed at $750 (Morning on Tue, Apr 6, 2027).")
    expect mail_to("Oak", since).is_empty()
  })
}

test "when one side calls off a visit, the other is mailed" {
  play(() => {
    SharedMonday { id, ada, elm, .. } = shared_monday()
    wait(20s)
    since = checkpoint()
    leave(elm, id)
    ada.send(cancellation(ada, id))
    expect mail_to("Ada", since)[2].starts_with("Elm School withdrew")
    expect mail_to("Oak", since)[2].starts_with("Your visit was canceled")
    expect mail_to("Elm", since).is_empty()
  })
}

test "a disabled school or author is mailed once when the other side calls off a visit" {
  play(() => {
    (UsualTour { id, ada, oak, elm, .. }, admin) = (empty_tour(), signed_in("admin"))
    _ = (oak.send(book(id, april(5), :morning)), elm.send(book(id, april(6), :morning)))
    canceling_oak = visit_cancellation(oak, id)
    wait(20s)
    since = checkpoint()
    admin.send(disabling(admin, "Oak", true))
    ada.send(canceling_oak)
    expect mail_count("Oak", since) == 1
    expect mail_to("Oak", since)[2].starts_with("Your visit was canceled")
    admin.send(disabling(admin, "Oak", false))
    wait(1h)
    expect mail_count("Oak", since) == 1

    admin.send(disabling(admin, "Ada", true))
    leave(elm, id)
    expect mail_count("Ada", since) == 1
    expect mail_to("Ada", since)[2].starts_with("Elm School withdrew")
  })
}

type Disabled = nobody | school | author | both

test "whoever is disabled, and whenever, each mail about a tour goes out just once" {
  (who, is_held_up) = (each(Disabled.all), each(false, true))
  ending = each(Ending.all)
  play(() => {
    (ada, oak, admin) = (author(), librarian("Oak"), signed_in("admin"))
    (id, since) = (post_tour(ada), checkpoint())
    names: List<Text> = match who {
      :nobody => []
      :school => ["Oak"]
      :author => ["Ada"]
      :both => ["Oak", "Ada"]
    }

    if is_held_up { set_peer("smtp", :down) }
    _ = oak.send(book(id, april(5), :morning))
    edit_tour(ada, id, terms => { terms.listing.about = "By video" })
    edit_profile(ada, it => { it.notes = "Pay by check." })
    call = ending.call(ada, oak, id)
    (actor, person) = match ending {
      :withdrawal => ("Oak", oak)
      :visit_canceled | :tour_canceled => ("Ada", ada)
      :takedown => ("admin", admin)
    }

    for name in names.filter(it => it != actor) { admin.send(disabling(admin, name, true)) }
    person.send(call)
    if names.has(actor) { admin.send(disabling(admin, actor, true)) }
    set_peer("smtp", :ok, optional: true)

    // Oak has its booking and two changes, and Ada has the booking. Staff's takedown is one more.
    due = match ending {
      :withdrawal => [3, 2]
      :visit_canceled | :tour_canceled => [4, 1]
      :takedown => [4, 3]
    }

    for _ in ["disabled", "enabled again"] {
      wait(1h)
      expect ["Oak", "Ada"].map(it => mail_count(it, since)) == due
      for name in names { admin.send(disabling(admin, name, false)) }
    }
  })
}

test "a booking's mail that's held up doesn't arrive as the last word on a canceled visit" {
  play(() => {
    (ada, oak) = (author(), librarian("Oak"))
    id = post_tour(ada)
    set_peer("smtp", :down)
    _ = oak.send(book(id, april(5), :morning))
    wait(20m)
    since = checkpoint()
    set_peer("smtp", :ok)
    ada.send(cancellation(ada, id))
    wait(1h)
    expect since.outgoing_calls("MAIL Oak@example.com").size == 2
    expect mail_to("Oak", since)
      .has("Your visit was canceled (Morning on Mon, Apr 5, 2027). You owe nothing.")
  })
}

const next_spring = Date { year: 2028, month: 4, day: 6 }

test "a booking for next spring is given with its year" with test_tabs {
  play(() => {
    (ada, oak) = (author(), librarian("Oak"))
    id = post_tour(ada)
    edit_tour(ada, id, terms => terms.days.push(next_spring))
    (tab, since) = (oak.open_tab("/tours/{id}"), checkpoint())
    tab.click("Morning on Thu, Apr 6, $1,150")
    expect tab.texts(css("dialog h2")) == ["Morning on Thu, Apr 6, 2028"]
    tab.click("Commit at $1,150")
    for (name, reader) in [("Oak", oak), ("Ada", ada)] {
      notice = copy story(reader, id)[0]
      expect notice.ends_with("(Morning on Thu, Apr 6, 2028).") and mail_to(name, since).has(notice)
    }

    tab.click("Withdraw from this tour")
    expect tab.has_text(css("dialog"), "Morning on Thu, Apr 6, 2028")
    tab.click("Stay")
    tab.click("Statement")
    expect tab.is_visible("Morning on Thu, Apr 6, 2028")
  })
}

test "however a visit goes, no notice, mail or refusal names its day without the year" {
  (day, named) = each((march(9), "Mar 9"), (next_spring, "Apr 6"))
  ending = each(Ending.all)
  play(() => {
    (ada, oak, elm) = (author(), librarian("Oak"), librarian("Elm"))
    id = ada.send(Server.posting.post(Terms { ..usual_terms(), days: [day] }, :eastern))
    since = checkpoint()
    expect oak.send(book(id, day, :morning)) == 1150

    // The dialog for a commitment shows its refusal.
    too_late = book(id, Date { ..day, year: 2026 }, :morning)
    expect elm.send(too_late) fails e and e.message.contains("{named}, 2026")

    end_visit(ending, ada, oak, id)
    wait(1m)
    texts = story(ada, id) + story(oak, id) + since.outgoing_calls("MAIL").map(mail => mail.body)
    endings = texts.flat_map(text => text.split_text(named).list()[1..].map(rest => Text(rest)))
    expect endings.size >= 7 and endings.all(rest => rest.starts_with(", {day.year}"))
  })
}

type Relay = ok | slow | down
type Minutes = Int where 0 <= it <= 20

// What the relay is doing at a step, and how long it is until the next.
data Weather { relay: Relay, minutes: Minutes }
data Stay { on_joining: Weather, on_leaving: Weather, is_withdrawal: Bool }

fn Weather.during(self, step: fn()) {
  match @relay {
    :ok => set_peer("smtp", :ok, optional: true)
    :slow => set_peer("smtp", :slow(20s), optional: true)
    :down => set_peer("smtp", :down, optional: true)
  }

  step()
  wait(1s + 1m * @minutes)
}

test "whatever the relay does, no mail ends on older news than the mail before it" (
  first: Stay,
  second: Stay,
) {
  set_time_limit(5m)
  play(() => {
    (ada, oak) = (author(), librarian("Oak"))
    (id, since) = (post_tour(ada), checkpoint())
    for i, stay in [first, second] {
      stay.on_joining.during(() => { _ = oak.send(book(id, april(5 + i), :morning)) })
      ending: Ending = if stay.is_withdrawal { :withdrawal } else { :visit_canceled }
      stay.on_leaving.during(() => end_visit(ending, ada, oak, id))
    }

    set_peer("smtp", :ok, optional: true)
    wait(1h)
    for (name, reader) in [("Ada", ada), ("Oak", oak)] {
      notices = story(reader, id)
      newest = since.outgoing_calls("MAIL {name}@example.com").map(mail => {
        notices.find_last_where(text => mail.body.contains(text)) else panic("it has a notice")
      })

      expect newest.size >= 2 and newest == newest.sorted()
    }
  })
}
