// Where an author sees what an edit would do, and confirms it.
import extra/data_table { Query }
import widgets/dialog
import ../../share/days { day_and_year }
import ../../share/money { Usd, dollars }
import ../../share/slots { Slot }
import ../../src/preview { Pledger, Preview, PriceChange }
import ./cost_labels

// Draw this inside the edit's form, which its Confirm button submits.
pub view PreviewDialog(preview: Preview, is_renewed: Bool, on.close) {
  live before = preview.before
  live after = preview.after

  <dialog.Dialog class="preview" aria-label="Check your changes" on.close={on.close()}>
    <div class="stack">
      <hgroup>
        // With the focus here, a long dialog opens at its top, and a second Enter confirms nothing.
        <h2 tabindex="-1" autofocus>"Check your changes"</h2>
        <p>"This is what saving would do. Nothing changes until you confirm."</p>
      </hgroup>
      if is_renewed {
        <p class="alert renewed" role="alert">
          "The tour changed while you were looking, so nothing was saved. These are the new figures."
        </p>
      }
      if preview.falls > 0 {
        <p class="alert warning falls">
          "Prices would fall by {dollars(preview.falls)} in all. Putting the costs back won't undo that."
        </p>
      }
      if not preview.may_join.is_empty() { <PledgeWarning preview={preview}/> }
      <TermChanges preview={preview}/>
      if preview.prices.is_empty() {
        // An empty table would push the pledges off a phone's screen.
        <p class="muted">"No school is on this tour."</p>
      } else {
        <PriceTable prices={preview.prices}/>
      }
      <dl class="sum totals">
        <Change
          label="Schools owe you"
          before={@before.coverage.owed}
          after={@after.coverage.owed}
        />
        <Change
          label="Left uncovered"
          before={@before.coverage.uncovered}
          after={@after.coverage.uncovered}
        />
      </dl>
      <Pledgers class="lapsing" title="Pledges that would lapse" pledgers={preview.lapsing}/>
      <Pledgers class="may-join" title="Pledges that may be committed" pledgers={preview.may_join}/>
      <footer class="row">
        <button type="button" on.click={on.close()}>"Go back"</button>
        <button class="primary">"Confirm and save"</button>
      </footer>
    </div>
  </dialog.Dialog>
}

view PledgeWarning(preview: Preview) {
  <div class="alert warning stack pledge-warning">
    <p>
      "Lower costs may commit the pledges listed below, for good. Putting the costs back won't raise the price of a school that this books."
    </p>
    <p class="shares">
      "If they all joined, their shares would total "
      <strong>{dollars(preview.shares_before)}</strong>
      " at the old costs, and "
      <strong>{dollars(preview.shares_after)}</strong>
      " at the new."
    </p>
    <p>
      if preview.most_falls > preview.falls {
        "With those schools on the tour, prices could fall by up to {dollars(preview.most_falls)} in all, for good. "
      }
      "The other figures leave pledges out, since a pledge's limit is private."
    </p>
  </div>
}

view TermChanges(preview: Preview) {
  live was = preview.before.costs
  live now = preview.after.costs

  <dl class="sum terms">
    if @now.fee != @was.fee {
      <Change label={cost_labels.fee} before={@was.fee} after={@now.fee}/>
    }
    if @now.travel != @was.travel {
      <Change label={cost_labels.travel} before={@was.travel} after={@now.travel}/>
    }
    if @now.night != @was.night {
      <Change label={cost_labels.night} before={@was.night} after={@now.night}/>
    }
    for day in preview.added_days key day.day_number() {
      <div><dt>"Day added "</dt><dd>{day_and_year(day)}</dd></div>
    }
    for day in preview.dropped_days key day.day_number() {
      <div><dt>"Day dropped "</dt><dd>{day_and_year(day)}</dd></div>
    }
  </dl>
}

// One line of a `<dl class="sum">`.
view Change(label: Str, before: Usd, after: Usd) {
  <div>
    <dt>"{label} "</dt>
    <dd class="number">"{dollars(before)} → "<strong>{dollars(after)}</strong></dd>
  </div>
}

view PriceTable(prices: List<PriceChange>) {
  live columns = [
    data_table.column("school", "School", sortable: false),
    data_table.column("before", "Owes now", sortable: false, width: 120),
    data_table.column("after", "Would owe", sortable: false, width: 120),
  ]

  // One page has them all. With no pages, only the rows in view would be drawn.
  live query = Query { page_size: prices.size }
  live table = data_table.table(prices, it => it.visit_id, @columns, @query)

  <data_table.Table table={@table} label="Schools">
    view cell(change, field) {
      match field {
        "before" => "{dollars(change.before)}"
        "after" => <strong>{dollars(change.after)}</strong>
        else => <School
          name={change.school}
          slot={Slot { day: change.day, session: change.session }}
        />
      }
    }
  </data_table.Table>
}

view Pledgers(title: Str, pledgers: [Pledger], ...div) {
  if not pledgers.is_empty() {
    <div ...>
      <h3>{title}</h3>
      <ul class="list">
        for i, it in pledgers key i { <li><School name={it.school} slot={it.slot}/></li> }
      </ul>
    </div>
  }
}

view School(name: Str, slot: Slot) {
  <div class="school">"{name} "<small class="muted">{slot.label_with_year()}</small></div>
}
