// What the traveler has to buy.
import fields
import text_search
import extra/data_table { column }
import ../club
import ../rules/bill { Portion }
import ../rules/totals
import ../rules/wishlist { Part, PartId }
import ../words { money, weight }

pub data Purchase {
  id: Int,
  name: Text,
  amount: Text,
  shop: Text,
  members: Text,
  grams: Int,
  cents: Int,
}

pub Purchase is fields.Fields

fn purchase_of(id: PartId, part: Part, portions: [Portion]) -> Purchase? {
  packs = club.current.packs_of(id)
  if packs == 0 { return none }
  payers = portions.filter(portion => portion.charges.any(charge => charge.part == id))
  Purchase {
    id: Int(id),
    name: part.name,
    amount: words.packs(packs, part.pack_size),
    shop: part.shop,
    members: words.listed(payers.map(portion => portion.member)),
    grams: packs * part.grams,
    cents: packs * part.cents,
  }
}

pub view BuyingList(portions: [Portion]) {
  live order = club.current
  live rows = club.list.parts
    .filter_map((id, part) => purchase_of(id, part, portions))
    .sorted_by(row => (text_search.fold(row.shop), text_search.fold(row.name)))
  live columns = [
    column("name", "Part", sortable: false, cell_class: "wrap"),
    column("amount", "Buy", sortable: false),
    column("shop", "Shop", sortable: false, cell_class: "wrap"),
    column("grams", "Weight", sortable: false),
    column("cents", "Cost", sortable: false, cell_class: "card-top"),
  ]

  // One page holds every row, so that all of them are printed.
  live query = data_table.Query { page_size: max(@rows.size, 1) }
  live table = data_table.table(@rows, row => "{row.id}", @columns, @query)

  <data_table.Table table={@table} label="Buying list" empty="Nothing is packed yet.">
    view cell(row, field) {
      match field {
        "name" => <div class="to-buy">
          <b>{row.name}</b><small class="muted">" for {row.members}"</small>
        </div>
        "grams" => "{weight(row.grams)}"
        "cents" => "{money(row.cents)}"
        else => "{@table.cell_text(row, field)}"
      }
    }
  </data_table.Table>
  <dl class="sums spending">
    <div>
      <dt>"Parts, weighing {weight(totals.parts_grams(@order))}"</dt>
      <dd>{money(totals.parts_cents(@order))}</dd>
    </div>
    if @order.trip.tax_rate > 0 {
      <div>
        <dt>{words.sales_tax(@order.trip.tax_rate)}</dt><dd>{money(totals.sales_tax(@order))}</dd>
      </div>
    }
    <div><dt>"Baggage fee"</dt><dd>{money(totals.fee(@order))}</dd></div>
    <div class="total"><dt>"Total spent"</dt><dd>{money(totals.spent(@order))}</dd></div>
  </dl>
}
