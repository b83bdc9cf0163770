// The screens on which an author posts a tour and edits it.
import calls { Edit }
import drafts
import editing { Draft }
import form_state
import locale
import router
import ../../share/money { part_of }
import ../../share/zones { Zone }
import ../../src/plan { Costs }
import ../../src/posting { Terms }
import ../../src/preview { Preview }
import ../../src/profiles
import ../../src/schedule
import ../../src/tour { Cover, Listing }
import ./breakdown { Line }
import ./cost_labels
import ./day_picker { DayPicker }
import ./layout { DollarField, Field, Settings }
import ./preview_dialog { PreviewDialog }
import ./tour_card { BookCover }

view NewTourScreen() at "/post" in Settings {
  live profile = await Server.profiles.mine()

  <title>"Post a tour"</title>
  <h1>"Post a tour"</h1>
  if @profile?.kind == :author {
    <NewTourForm/>
  } else {
    <p class="empty">"Only an author can post a tour."</p>
  }
}

// Only what's in the draft comes back after a reload, so the zone is in it too.
data NewTour { terms: Terms, zone: Zone }

view NewTourForm() {
  var own_zone = Zone.all.first_where(it => locale.zone_name() == it.iana_name) else :eastern
  var draft = Draft<NewTour>.blank().preset((edit new) => new.zone.set(@own_zone))

  fn post(new: NewTour) -> Text { await Server.posting.post(new.terms, new.zone) }

  <form
    edits={edit @draft}
    key={1}
    on.submit={
      id = await post(form)
      form.reset()
      router.push("/tours/{id}")
    }
  >
    <drafts.Autosave name="new tour"/>
    <ListingFields listing={edit @draft.terms.listing}/>
    <div class="card stack">
      <DayPicker days={edit @draft.terms.days} zone={@draft.zone.value() else @own_zone}/>
      <label>
        "The schools' time zone"
        <select value={edit @draft.zone}>
          for choice in Zone.all { <option value={choice.name}>{choice.label}</option> }
        </select>
      </label>
    </div>
    <CostFields costs={edit @draft.terms.costs} day_count={@draft.terms.days.size}/>
    <p class="muted">
      "By posting, you promise that no school's price will rise. You cover the gap if one withdraws, and any night that has no school."
    </p>
    <footer><button class="primary">"Post tour"</button></footer>
  </form>
}

// `is_renewed` says that these replace figures which were out of date when the author confirmed.
data Figures { preview: Preview, is_renewed: Bool }

view EditTourScreen(id: Text) at "/tours/{id}/edit" in Settings {
  live terms = await Server.posting.terms_of(id)
  live tour = await Server.schedule.of_tour(id)
  var draft = Draft.of(@terms)

  // This doesn't follow other people's changes, so a figure can't change under the author's finger.
  var shown: Figures? = none

  // Both "Save changes" and the dialog's "Confirm and save" come here.
  fn submit(confirmed: Preview?, change: Edit<Terms>) {
    if confirmed is none and await figures_to_confirm(change) is some(preview) {
      @shown = Figures { preview, is_renewed: false }
    } else if await try_save(change, confirmed) {
      router.push("/tours/{id}")
    } else {
      latest = await Server.posting.preview_edit(id, change)
      @shown = latest.map(preview => Figures { preview, is_renewed: confirmed is not none })
    }
  }

  // This is none if the edit should be sent at once.
  fn figures_to_confirm(change: Edit<Terms>) -> Preview? {
    typed = form_state.typed(change)
    if typed.costs == @terms.costs and typed.days.sorted() == @terms.days { return none }
    await Server.posting.preview_edit(id, change) catch refusal {
      if refusal.code != "changed_elsewhere" { fail refusal }
      none  // The save is refused too, and only that brings the other tab's edit into the form.
    }
  }

  // Returns false if nothing was saved, because the figures aren't the ones that were `confirmed`.
  fn try_save(change: Edit<Terms>, confirmed: Preview?) -> Bool {
    _ = await Server.posting.update(id, change, confirmed) catch refusal {
      if refusal.code != "unconfirmed" { fail refusal }
      return false
    }

    true
  }

  <title>"Edit {@terms.listing.title}"</title>
  <h1>"Edit your tour"</h1>
  <form
    edits={edit @draft}
    key={id}
    on.submit={
      // The dialog closes first, since it would hide a refusal or someone else's change.
      confirmed = @shown.take()?.preview
      await submit(confirmed, form)
    }
  >
    <drafts.Autosave name="edit"/>
    <ListingFields listing={edit @draft.listing}/>
    <div class="card">
      <DayPicker days={edit @draft.days} zone={@tour.zone} saved={@terms.days}/>
    </div>
    <CostFields costs={edit @draft.costs} day_count={@draft.days.size}/>
    if @draft.costs.value() != @terms.costs {
      <p class="alert warning">
        "Check these costs before you save. If they're lower, schools that have committed may get a lower price for good. If they're higher, those schools' prices won't rise, but they'll fall less as others join."
      </p>
    }
    <footer>
      <button
        type="button"
        on.click={
          form.reset()
          router.push("/tours/{id}")
        }
      >
        "Cancel"
      </button>
      <button class="primary">"Save changes"</button>
    </footer>
    if @shown is some(Figures { preview, is_renewed }) {
      <PreviewDialog preview={preview} is_renewed={is_renewed} on.close={@shown = none}/>
    }
  </form>
}

view ListingFields(edit listing: Draft<Listing>) {
  <div class="card stack">
    <Field label="Title" value={edit @listing.title} placeholder="The Moon Soup Tour" required/>
    <Field label="Area" value={edit @listing.region} placeholder="Hudson Valley, NY" required/>
    <label>
      "What a visit is like"
      <textarea
        value={edit @listing.about}
        placeholder="Which grades it suits, how many children, and what you need in the room"
      ></textarea>
    </label>
    <fieldset class="choices covers">
      <legend>"Cover"</legend>
      for cover in Cover.all {
        <label>
          <input
            type="radio"
            aria-label={cover.name}
            value={cover.name}
            checked={edit @listing.cover}
          />
          <BookCover cover={cover}/>
        </label>
      }
    </fieldset>
  </div>
}

view CostFields(edit costs: Draft<Costs>, day_count: Size) {
  <div class="card stack">
    <div class="columns amounts">
      <DollarField label={cost_labels.fee} value={edit @costs.fee}/>
      <DollarField label={cost_labels.travel} value={edit @costs.travel}/>
      <DollarField label={cost_labels.night} value={edit @costs.night}/>
    </div>
    if @costs.value() is some(Costs { fee, travel, night }) and day_count > 0 {
      schools = day_count * 2
      <dl class="sum muted">
        <Line label="The first school commits at" amount={fee + travel + night}/>
        <Line
          label="With all {schools} half-days booked, each pays"
          amount={fee + part_of(travel, schools, 0) + part_of(night, 2, 0)}
        />
      </dl>
    }
  </div>
}
