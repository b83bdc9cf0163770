// The sum that makes up a price.
import ../../share/money { Usd, dollars }
import ../../src/plan { Share }

// `price` is less than the share's total when the guarantee is holding it down.
pub view Breakdown(share: Share, price: Usd, total_label: Str) {
  <dl class="sum">
    <Line label="Author's fee" amount={share.fee}/>
    <Line label="Travel, {split_text(share.on_tour)}" amount={share.travel}/>
    <Line label="The night, {split_text(share.on_day)}" amount={share.night}/>
    if price < share.total {
      <Line label="Covered by the author" amount={price - share.total} class="success"/>
    }
    <Line label={total_label} amount={price} class="total"/>
  </dl>
}

// One line of a `<dl class="sum">`.
pub view Line(label: Str, amount: Usd, ...div) {
  <div ...><dt>"{label} "</dt><dd class="number">{dollars(amount)}</dd></div>
}

fn split_text(schools: Int) -> Text {
  if schools == 1 { "not shared" } else { "split {schools} ways" }
}
