import tasks
import test_tabs { css }
import server/scenarios { TestClient, anonymous, becomes_true, checkpoint, wait }
import ./contacts
import ./main { play }
import ./people
import ./reset
import ./testing/samples { april, march }
import ./testing/scenes { book, cancellation, post_tour, post_tour_for_tomorrow, visit_of }
import ./testing/users {
  author, disabling, edit_profile, id_of, invited, librarian, mailed_code, set_ada_disabled,
  signed_in,
}
import ./visits

test "an admin invites someone as staff, demotes them, and disables them"
    with scenarios, test_tabs {
  play(() => {
    (office, since) = (signed_in("admin").open_tab("/account"), checkpoint())
    office.click("People")
    office.type("Their name", "ann")
    office.type("Their email", "ann@example.com")
    office.type("Their role", "staff")
    office.click("Invite")
    anonymous().send(Server.reset.set_password(mailed_code("ann", since), "a-password"))

    ann = signed_in("ann")
    expect ann.send(Server.people.list()).size == 2
    office.click("Make ann@example.com member")
    expect ann.send(Server.people.list()) fails e and e.kind is :forbidden
    office.click("Disable ann@example.com")
    expect ann.send(Server.people.list()) fails e and e.kind is :signed_out
  })
}

test "staff can't give a role, or change their equals or an admin" with scenarios {
  play(() => {
    ((ann, _), _) = (invited("ann", :staff), invited("bo", :staff))
    inviting = Server.people.invite("cy", "cy@example.com", :staff)
    expect ann.send(inviting) fails e and e.kind is :forbidden
    for person in ann.send(Server.people.list()) {
      expect ann.send(Server.people.set_disabled(person.id, true)) fails e and e.kind is :forbidden
    }
  })
}

test "an admin can disable another, even the first, but not themselves" with scenarios {
  play(() => {
    ((ann, ann_id), first) = (invited("ann", :admin), signed_in("admin"))
    ann.send(Server.people.set_disabled(id_of(ann, "admin"), true))
    expect first.send(Server.people.list()) fails e and e.kind is :signed_out
    expect ann.send(Server.people.set_disabled(ann_id, true)) fails e and e.kind is :forbidden
  })
}

// ## A disabled author

const adas_details: List<Text> = ["Ada@example.com", "555-0142", "9 Inkwell Road", "Pay by check."]

fn ada_with_details() -> TestClient {
  ada = author()
  edit_profile(ada, it => {
    (it.phone, it.address, it.notes) = ("555-0142", "9 Inkwell Road", "Pay by check.")
  })

  ada
}

const warning =
  "This author's account has been disabled. Check with this site's staff before you pay."

test "a disabled author's tour takes no commitments, and doesn't show how to pay"
    with scenarios, test_tabs {
  play(() => {
    (id, oak, elm) = (post_tour(ada_with_details()), librarian("Oak"), librarian("Elm"))
    (clerk, _) = invited("clerk", :staff)
    _ = oak.send(book(id, april(5), :morning))
    elms = elm.open_tab("/tours/{id}")
    elms.click("Afternoon on Mon, Apr 5, $775")
    elms.set_network(:late_request(2s))
    elms.click("Commit at $775")
    set_ada_disabled(clerk, true)
    wait(15s)
    elms.set_network(:ok)
    expect elm.send(Server.visits.mine_on(id)) is none
    expect becomes_true(15s, () => elms.has_text(css("dialog"), "This tour has been suspended."))
    expect elms.has_text(css("dialog"), "The author's account is disabled")
    elms.click("Not now")
    expect elms.texts(css(".heading .badge")) == ["Suspended"] and elms.count(css(".offer")) == 0
    expect not elms.is_visible("Invite a school") and not elms.is_visible(warning)

    oaks = oak.open_tab("/")
    expect oaks.texts(css(".tour-card footer")) == ["Suspended"]
    oaks.click("Our visits")
    expect oaks.texts(css(".tour-card .badge")) == ["Suspended"] and oaks.count(css(".past")) == 0
    oaks.click("Moon Soup")
    expect oaks.texts(css(".figure")) == ["$1,150"] and oaks.is_visible("Withdraw from this tour")
    expect oaks.is_visible(warning)
    oaks.click("Statement")
    expect oaks.is_visible("Price statement") and oaks.is_visible(warning)
    expect not adas_details.any(detail => oaks.received_text().contains(detail))

    set_ada_disabled(clerk, false)
    expect elm.send(book(id, april(5), :afternoon)) == 775 and visit_of(oak, id).price == 775
    wait(15s)
    for tab in [oaks, elms] {
      expect tab.texts(css("address p")) == adas_details and not tab.is_visible(warning)
    }

    expect elms.texts(css(".heading .badge")) == ["2 half-days open"]
  })
}

test "a disabled author's ended or canceled tour isn't suspended, but has the warning"
    with scenarios, test_tabs {
  is_canceled = each(false, true)
  play(() => {
    (ada, oak) = (ada_with_details(), librarian("Oak"))
    id = post_tour_for_tomorrow(ada)
    expect oak.send(book(id, march(2), :morning)) == 1150
    wait(44h)
    if is_canceled { ada.send(cancellation(ada, id)) } else { wait(24h) }
    set_ada_disabled(signed_in("admin"), true)

    tab = oak.open_tab("/tours/{id}")
    expect tab.texts(css(".heading .badge")) == [if is_canceled { "Canceled" } else { "Ended" }]
    expect tab.is_visible(warning)
    tab.click("Statement")
    expect tab.is_visible("This price is final.") and tab.is_visible(warning)
    expect not adas_details.any(detail => tab.received_text().contains(detail))
  })
}

test "a school that commits just as the author is disabled is on the tour or is told why not"
    with scenarios {
  set_time_limit(5m)
  play(() => {
    (id, admin) = (post_tour(author()), signed_in("admin"))
    schools = [librarian("Oak"), librarian("Elm")]
    call = disabling(admin, "Ada", true)
    simulate(only: [], () => {
      replies = tasks.map_index(3, i => {
        if i == 2 {
          admin.post_call(call)
        } else {
          schools[i].post_call(book(id, april(5 + i), :morning))
        }
      })

      for i, school in schools {
        has_visit = school.send(Server.visits.mine_on(id)) is not none
        expect has_visit == (replies[i].status() == 200)
        expect has_visit or replies[i].contains("account is disabled")
        expect school.send(Server.contacts.on_tour(id)).is_empty()
      }
    })
  })
}
