// How to reach the author, or each school.
import icons { Icon }
import ../../src/contacts { Card }

pub view ContactCards(cards: [Card]) {
  <section>
    <h2>"Get in touch"</h2>
    <div class="shelf">
      for card in cards {
        <address class="card">
          <h3>{card.name}</h3>
          if card.librarian is some(librarian) { <p><Icon name={icons.user}/>{librarian}</p> }
          <p><Icon name={icons.mail}/><a href="mailto:{card.email}">{card.email}</a></p>
          if not card.phone.is_blank() { <p><Icon name={icons.phone}/>{card.phone}</p> }
          if not card.address.is_blank() { <p><Icon name={icons.map_pin}/>{card.address}</p> }
          if not card.notes.is_blank() { <p><Icon name={icons.sticky_note}/>{card.notes}</p> }
        </address>
      }
    </div>
  </section>
}

// A school sees this in place of its author's card.
pub view DisabledAuthorWarning() {
  <p class="alert warning" role="status">
    "This author's account has been disabled. Check with this site's staff before you pay."
  </p>
}
