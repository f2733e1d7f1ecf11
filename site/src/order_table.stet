// The staff's order book, in a pile for each kind of work.
import fields
import locale
import messages { translate }
import extra/data_table
import widgets/tabs
import ../../src/order { Stage }
import ../../src/order_book { ListedOrder }
import ./words { StageBadge, mm }

pub type Pile = active | measure | design | sign | cut | closed

table pile_of(stage: Stage) -> Pile {
  :to_measure                                       => :measure
  :to_design or :to_redesign                        => :design
  :to_sign or :awaiting_smith or :awaiting_customer => :sign
  :approved                                         => :cut
  :reopened_after_installation                      => :active
  :installed or :canceled                           => :closed
}

// A closed order comes back to the first pile when its customer writes, so that someone notices.
fn Pile.has(self, order: ListedOrder) -> Bool {
  pile = pile_of(order.stage)
  if self is :active { pile is not :closed or order.awaits_reply } else { pile == self }
}

fn Pile.label(self) -> Text {
  match self {
    :active => translate("Active")
    :measure => translate("To measure")
    :design => translate("To design")
    :sign => translate("To sign")
    :cut => translate("Ready to cut")
    :closed => translate("Closed")
  }
}

data Row {
  id: Text,
  title: Text,
  address: Text,
  customer: Text,
  width: Int?,
  stage: Stage,
  opened_at: Moment,
  awaits_reply: Bool,
}

Row is fields.Fields

fn Row.new(order: ListedOrder) -> Row {
  ListedOrder { id, details, customer, opening, stage, opened_at, awaits_reply, .. } = order
  width = opening.map(it => Int(it.width))
  Row {
    id,
    title: details.title,
    address: details.address,
    customer,
    width,
    stage,
    opened_at,
    awaits_reply,
  }
}

pub view OrderTable(orders: List<ListedOrder>, edit pile: Pile) {
  live rows = orders.filter(order => @pile.has(order)).map(order => Row(order))
  live columns = [
    data_table.column("title", translate("Gate"), cell_class: "wrap", also_shows: [
      "address", "id",
    ]),
    data_table.column("customer", translate("Customer"), cell_class: "wrap"),
    data_table.column("width", translate("Opening")),
    data_table.column("stage", translate("Stage"), searchable: false),
    data_table.column("opened_at", translate("Ordered")),
  ]
  live table = data_table.table(@rows, row => row.id, @columns)

  <tabs.Tabs
    id="piles"
    class="piles"
    aria-label={translate("Stage")}
    items={Pile.all}
    selected={@pile}
    on.select={@pile = value}
  >
    view label(tab) {
      <strong>"{orders.count(order => tab.has(order))}"</strong>
      <span>{tab.label()}</span>
    }
  </tabs.Tabs>
  <tabs.Panel id="piles" class="stack">
    <data_table.Search table={@table}/>
    <data_table.Table
      table={@table}
      label={translate("Order book")}
      empty={translate("There are no orders in this pile.")}
    >
      view cell(row, field) { <Cell row={row} field={field}/> }
    </data_table.Table>
    <data_table.Footer table={@table}/>
  </tabs.Panel>
}

view Cell(row: Row, field: Str) {
  match field {
    "title" => <div class="two-lines">
      <a class="row-link" href="/orders/{row.id}">{row.title}</a>
      <small>"{row.id} · {row.address}"</small>
    </div>
    "customer" => "{row.customer}"
    "width" => if row.width is some(width) { "{mm(width)}" } else { "—" }
    "stage" => <span class="row">
      <StageBadge stage={row.stage}/>
      if row.awaits_reply {
        <span class="badge primary">{translate("New message")}</span>
      }
    </span>
    else => "{locale.moment_date(row.opened_at)}"
  }
}
