// A page that a librarian can print for their school's business office.
import icons { Icon }
import locale
import ../../share/money { dollars }
import ../../src/contacts
import ../../src/profiles
import ../../src/schedule
import ../../src/tours { Summary }
import ../../src/visits { OwnVisit }
import ./breakdown { Breakdown }
import ./contact_cards { ContactCards, DisabledAuthorWarning }
import ./layout { Settings }

view StatementScreen(id: Text) at "/tours/{id}/statement" in Settings {
  live tour = await Server.schedule.of_tour(id)
  live visit = await Server.visits.mine_on(id)
  live school = await Server.profiles.mine()
  live cards = await Server.contacts.on_tour(id)

  <title>"Price statement"</title>
  <div class="row screen-only">
    <a href="/tours/{id}">"Back to the tour"</a>
    if @visit is not none {
      <button class="primary end" on.click={Window.print()}>
        <Icon name={icons.printer}/>"Print"
      </button>
    }
  </div>
  if @visit is some(visit) and @school is some(school) {
    <Statement tour={@tour.summary} visit={visit} school={school.name}/>
    if @tour.is_author_disabled { <DisabledAuthorWarning/> } else { <ContactCards cards={@cards}/> }
  } else {
    <p class="empty">"You have no visit on this tour, so you owe nothing."</p>
  }
}

view Statement(tour: Summary, visit: OwnVisit, school: Str) {
  var opened_at = Clock.now()

  <div class="card stack">
    <hgroup>
      <h1>"Price statement"</h1>
      <p>"For {school}, as of {locale.moment_date(@opened_at)}"</p>
    </hgroup>
    <div>
      <h2>"{tour.listing.title}, with {tour.author}"</h2>
      <p>{visit.slot.label_with_year()}</p>
    </div>
    <Breakdown share={visit.share} price={visit.price} total_label="Owed to the author"/>
    <p class="alert primary">
      if tour.status is :finished | :canceled {
        "This price is final."
      } else {
        "A purchase order for {dollars(visit.price)} will cover this visit. The price can't rise, but may fall until the tour ends."
      }
    </p>
  </div>
}
