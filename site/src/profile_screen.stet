// Where someone says which school or author they are.
import editing { Draft }
import icons { Icon }
import router
import widgets/toasts
import ../../src/profiles { Details }
import ./layout { Field, Settings }

// Someone who came by an invitation to `tour` goes back to it afterward.
view ProfileScreen(tour: Text = "") at "/profile" in Settings {
  live saved = await Server.profiles.mine()
  var draft = Draft.of(@saved).preset((edit new) => new.switch(true))
  live is_author = @draft.kind.text() == "author"

  <title>"Your profile"</title>
  <header>
    <h1>
      if @saved is none { "Tell us who you are" } else { "Your profile" }
    </h1>
    <a href="/account">"Change your password"</a>
  </header>
  <form
    class="card"
    edits={edit @draft}
    key={1}
    on.submit={
      await Server.profiles.save(form)
      toasts.show("Your profile is saved.", kind: :success)
      if tour.is_empty() { router.push("/") } else { router.push("/tours/{tour}") }
    }
  >
    <KindChoice draft={edit @draft}/>
    <Field
      label={if @is_author { "Name on your books" } else { "School name" }}
      value={edit @draft.name}
      required
    />
    <Field label="Town" value={edit @draft.town} placeholder="Kingston, NY" required/>
    <ContactFields draft={edit @draft} is_author={@is_author}/>
    <footer><button class="primary">"Save profile"</button></footer>
  </form>
}

view KindChoice(edit draft: Draft<Details?>) {
  <fieldset class="choices">
    <legend class="sr-only">"Who you are"</legend>
    <label>
      <input type="radio" value="school" checked={edit @draft.kind}/>
      <Icon name={icons.school}/>
      "I'm a school librarian"
    </label>
    <label>
      <input type="radio" value="author" checked={edit @draft.kind}/>
      <Icon name={icons.feather}/>
      "I'm an author"
    </label>
  </fieldset>
}

view ContactFields(edit draft: Draft<Details?>, is_author: Bool) {
  live readers = if is_author { "schools on your tours" } else { "authors whose tours you're on" }

  <hgroup>
    <h2>"How to reach you"</h2>
    <p>"These are optional. Only {@readers} see them, along with your name and email address."</p>
  </hgroup>
  <Field label="Phone" type="tel" autocomplete="tel" value={edit @draft.phone}/>
  <Field
    label={if is_author { "Mailing address" } else { "Street address" }}
    value={edit @draft.address}
  />
  <label>
    if is_author { "How to pay you" } else { "Notes for the author" }
    <textarea value={edit @draft.notes}></textarea>
  </label>
}

pub view ProfileNeeded(tour_id: Str = "") {
  <div class="alert primary row">
    <p>
      "Welcome! Say whether you're a librarian or an author, and you can join a tour or post one."
    </p>
    <a class="button primary end" href="/profile?tour={tour_id}">"Tell us who you are"</a>
  </div>
}
