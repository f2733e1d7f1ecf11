// The staff's order book, in a pile for each kind of work.
import fields
import locale
import messages { translate }
import extra/data_table
import widgets/tabs
import ../../src/order { Stage }
import ../../src/order_book { ListedOrder }
import ./words { StageBadge, mm }

pub type Pile = open | measure | design | sign | cut | closed

table pile_of(stage: Stage) -> Pile {
  :to_measure                                       => :measure
  :to_design or :to_redesign                        => :design
  :to_sign or :awaiting_smith or :awaiting_customer => :sign
  :approved                                         => :cut
  :installed or :canceled                           => :closed
}

fn Pile.has(self, stage: Stage) -> Bool {
  if self is :open { pile_of(stage) is not :closed } else { pile_of(stage) == self }
}

fn Pile.label(self) -> Text {
  match self {
    :open => translate("All open")
    :measure => translate("To measure")
    :design => translate("To design")
    :sign => translate("To sign")
    :cut => translate("Ready to cut")
    :closed => translate("Closed")
  }
}

data Row {
  id: Text,
  title: Text,
  address: Text,
  customer: Text,
  width: Int?,
  stage: Stage,
  opened_at: Moment,
}

Row is fields.Fields

fn Row.new(order: ListedOrder) -> Row {
  ListedOrder { id, details, customer, opening, stage, opened_at, .. } = order
  width = opening.map(it => Int(it.width))
  Row { id, title: details.title, address: details.address, customer, width, stage, opened_at }
}

pub view OrderTable(orders: List<ListedOrder>, edit pile: Pile) {
  live rows = orders.filter(order => @pile.has(order.stage)).map(order => Row(order))
  live columns = [
    data_table.column("title", translate("Gate"), cell_class: "wrap", also_shows: [
      "address", "id",
    ]),
    data_table.column("customer", translate("Customer"), cell_class: "wrap"),
    data_table.column("width", translate("Opening")),
    data_table.column("stage", translate("Stage"), searchable: false),
    data_table.column("opened_at", translate("Ordered")),
  ]
  live table = data_table.table(@rows, row => row.id, @columns)

  <tabs.Tabs
    id="piles"
    class="piles"
    aria-label={translate("Stage")}
    items={Pile.all}
    selected={@pile}
    on.select={@pile = value}
  >
    view label(tab) {
      <strong>"{orders.count(order => tab.has(order.stage))}"</strong>
      <span>{tab.label()}</span>
    }
  </tabs.Tabs>
  <tabs.Panel id="piles" class="stack">
    <data_table.Search table={@table}/>
    <data_table.Table
      table={@table}
      label={translate("Order book")}
      empty={translate("There are no orders in this pile.")}
    >
      view cell(row, field) { <Cell row={row} field={field}/> }
    </data_table.Table>
    <data_table.Footer table={@table}/>
  </tabs.Panel>
}

view Cell(row: Row, field: Str) {
  match field {
    "title" => <div class="two-lines">
      <a class="row-link" href="/orders/{row.id}">{row.title}</a>
      <small>"{row.id} · {row.address}"</small>
    </div>
    "customer" => "{row.customer}"
    "width" => if row.width is some(width) { "{mm(width)}" } else { "—" }
    "stage" => <StageBadge stage={row.stage}/>
    else => "{locale.moment_date(row.opened_at)}"
  }
}
