// One tour. The panel beside its schedule depends on who is looking.
import icons { Icon }
import ../../share/money { dollars }
import ../../src/contacts
import ../../src/ledger
import ../../src/news
import ../../src/plan { Costs }
import ../../src/pledging
import ../../src/profiles
import ../../src/schedule { Offer, Schedule }
import ../../src/visits
import ./cancel_buttons { CancelTourButton }
import ./commit_dialog { CommitDialog }
import ./contact_cards { ContactCards, DisabledAuthorWarning }
import ./day_list { DayList }
import ./invite_button { InviteButton }
import ./layout { Shell }
import ./ledger_views { CoverageCard, LedgerTable }
import ./news_list { NewsList }
import ./pledge_card { PledgeCard }
import ./pledge_dialog { PledgeDialog, Pledging }
import ./price_card { PriceCard }
import ./profile_screen { ProfileNeeded }
import ./tour_card { BookCover, StatusBadge, TourFacts }

view TourScreen(id: Text) at "/tours/{id}" in Shell {
  live tour = await Server.schedule.of_tour(id)
  live profile = await Server.profiles.mine()
  live visit = await Server.visits.mine_on(id)
  live standing = await Server.pledging.mine_on(id)
  live accounts = await Server.ledger.of_tour(id)
  live cards = await Server.contacts.on_tour(id)
  live story = await Server.news.mine_on(id)
  live may_join = @tour.join_refusal is none and @visit is none and @tour.summary.status is :open
  var chosen: Offer? = none
  var pledge_form: Pledging? = none

  <title>{@tour.summary.listing.title}</title>
  <main class="flow">
    if @profile is none { <ProfileNeeded tour_id={id}/> }
    <TourHeading tour={@tour}/>
    <div class="with-panel">
      <aside class="stack">
        if @visit is some(visit) { <PriceCard tour={@tour.summary} visit={visit}/> }
        if @standing.waiting is some(pledge) {
          <PledgeCard
            tour={@tour.summary}
            pledge={pledge}
            on.edit={@pledge_form = Pledging { slot: pledge.slot, earlier: pledge }}
          />
        }
        if @standing.lapse is some(reason) { <p class="alert warning lapse">{reason}</p> }
        if @accounts is some(accounts) { <CoverageCard coverage={accounts.coverage}/> }
        <HowItsShared costs={@tour.costs}/>
      </aside>
      <div class="stack">
        <hgroup>
          <h2>
            if @may_join { "Pick a time" } else { "Schedule" }
          </h2>
          if @profile?.kind == :school and @tour.join_refusal is some(reason) {
            <p>{reason}</p>
          } else if @may_join {
            <p>"Each price is the most that your school would ever pay."</p>
            <p>"Too much for now? Pick a time, and pledge what you can pay."</p>
          } else if @tour.summary.status is :open {
            <p>"The free times show what the next school would pay."</p>
          }
        </hgroup>
        <DayList days={@tour.days} may_join={@may_join} on.choose={@chosen = value}/>
      </div>
    </div>
    if @accounts is some(accounts) { <LedgerTable tour_id={id} entries={accounts.entries}/> }
    if not @story.is_empty() { <NewsList items={@story}/> }
    if @tour.is_author_disabled {
      if @visit is not none { <DisabledAuthorWarning/> }
    } else if not @cards.is_empty() {
      <ContactCards cards={@cards}/>
    }
    if @chosen is some(offer) {
      <CommitDialog
        tour={@tour}
        standing={@standing}
        offer={offer}
        on.review={@chosen = value}
        on.pledge={
          @pledge_form = Pledging { slot: offer.slot, earlier: @standing.waiting }
          @chosen = none
        }
        on.close={@chosen = none}
      />
    }
    if @pledge_form is some(opened) {
      <PledgeDialog
        tour={@tour}
        standing={@standing}
        chosen={opened}
        on.close={@pledge_form = none}
      />
    }
  </main>
}

view TourHeading(tour: Schedule) {
  live listing = tour.summary.listing

  <div class="heading">
    <BookCover cover={@listing.cover}/>
    <div class="words">
      <div class="row"><h1>{@listing.title}</h1><StatusBadge summary={tour.summary}/></div>
      <p class="muted">"with {tour.summary.author}, traveling from {tour.author_town}"</p>
      <TourFacts summary={tour.summary}/>
    </div>
    if not @listing.about.is_blank() { <p class="about">{@listing.about}</p> }
    <div class="row actions">
      if tour.summary.lowest_share is some(price) {
        <InviteButton tour={tour.summary} price={price}/>
      }
      if tour.may_edit {
        <a class="button" href="/tours/{tour.summary.id}/edit">
          <Icon name={icons.pencil}/>"Edit tour"
        </a>
      }
      if tour.if_canceled is some(stakes) { <CancelTourButton stakes={stakes}/> }
    </div>
  </div>
}

view HowItsShared(costs: Costs) {
  <section class="card stack sharing">
    <h2>"How the costs are shared"</h2>
    <ul>
      <li>
        <Icon name={icons.book_open}/>
        <span><strong>{dollars(costs.fee)}</strong>" for each half-day visit"</span>
      </li>
      <li>
        <Icon name={icons.train_front}/>
        <span>
          <strong>{dollars(costs.travel)}</strong>" of travel, split among all the schools"
        </span>
      </li>
      <li>
        <Icon name={icons.moon}/>
        <span>
          <strong>{dollars(costs.night)}</strong>" a night, split among that day's schools"
        </span>
      </li>
      <li>
        <Icon name={icons.shield_check}/>
        <span>"The author covers any withdrawal"</span>
      </li>
    </ul>
  </section>
}
