import server/scenarios { Checkpoint, checkpoint, last_as_reply, set_peer, wait }
import ./canceling { cancellation }
import ./main { play }
import ./posting { post_tour }
import ./profiles { author, librarian }
import ./visits { SharedMonday, book, leave, shared_monday }

with scenarios

// The lines of the newest mail to them, or no lines if they've had no mail.
fn mail_to(name: Str, since: Checkpoint) -> List<Text> {
  wait(20s)
  sent = since.outgoing_calls("MAIL {name}@example.com")
  if sent.is_empty() { return [] }
  last_as_reply(sent).body.lines().map(line => Text(line))
}

test "a booking is mailed to its school and its author, but a fall in price isn't mailed" {
  play(() => {
    (id, ash) = (shared_monday().id, librarian("Ash"))
    wait(20s)
    since = checkpoint()
    _ = ash.send(book(id, 6, :morning))
    expect mail_to("Ash", since) == [
      "Moon Soup",
      "",
      "You committed at $750 (Morning on Tue, Apr 6).",
      "",
      "https://app.example/tours/{id}",
    ]
    expect mail_to("Ada", since).has("Ash School committed at $750 (Morning on Tue, Apr 6).")
    expect mail_to("Oak", since).is_empty()
  })
}

test "when one side calls off a visit, the other is mailed" {
  play(() => {
    SharedMonday { id, ada, elm, .. } = shared_monday()
    wait(20s)
    since = checkpoint()
    leave(elm, id)
    ada.send(cancellation(ada, id))
    expect mail_to("Ada", since)[2].starts_with("Elm School withdrew")
    expect mail_to("Oak", since)[2].starts_with("Your visit was canceled")
    expect mail_to("Elm", since).is_empty()
  })
}

test "a booking's mail that's held up doesn't arrive as the last word on a canceled visit" {
  play(() => {
    (ada, oak) = (author(), librarian("Oak"))
    id = post_tour(ada)
    set_peer("smtp", :down)
    _ = oak.send(book(id, 5, :morning))
    wait(20m)
    since = checkpoint()
    set_peer("smtp", :ok)
    ada.send(cancellation(ada, id))
    wait(1h)
    expect since.outgoing_calls("MAIL Oak@example.com").size == 2
    expect mail_to("Oak", since)
      .has("Your visit was canceled (Morning on Mon, Apr 5). You owe nothing.")
  })
}
