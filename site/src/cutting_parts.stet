// The three parts of a cutting list: what to cut, how to saw it, and where to weld it.
import fields
import locale
import messages { translate }
import extra/data_table
import ../../share/sawing { kerf, stock_length }
import ../../src/cutting { CuttingList, Part }
import ../../src/stock { Pattern }
import ./words { mm, way_sentence }

table Say                                       | text: Literal? {
  material(width: Text)                         | `All from {width} square bar, cut square. The rails go between the outer bars, and the inner bars between the rails.`
  lengths(count: Int, length: Text, kerf: Text) | `Take {count, plural, one {# length} other {# lengths}} of {length}. Each cut allows {kerf} for the blade.`
  offcut(length: Text)                          | `{length} left`
}

Say is translated

data Row { piece: Text, quantity: Int, length: Text }

Row is fields.Fields

fn part_name(part: Part) -> Text {
  match part {
    :outer_bar => translate("Outer bars")
    :rail => translate("Rails")
    :inner_bar => translate("Inner bars")
  }
}

pub view Pieces(list: CuttingList) {
  live rows = list.cuts.map(cut => Row {
    piece: part_name(cut.part),
    quantity: cut.quantity,
    length: mm(cut.length),
  })

  live columns = [
    data_table.column("piece", translate("Piece"), sortable: false),
    data_table.column("quantity", translate("Quantity"), sortable: false),
    data_table.column(
      "length",
      translate("Cut to"),
      sortable: false,
      numeric: true,
      cell_class: "cut-to",
    ),
  ]
  live table = data_table.table(@rows, row => row.piece, @columns)

  <section class="card stack pieces">
    <hgroup>
      <h2>{translate("Cutting list")}</h2>
      <p>{say(:material(mm(list.gate.design.bar_width)))}</p>
    </hgroup>
    <p class="way">{way_sentence(list.gate.design.way)}</p>
    <data_table.Table table={@table} label={translate("Cutting list")} cards={false}/>
  </section>
}

pub view SawingPlan(patterns: List<Pattern>) {
  <section class="card stack">
    <hgroup>
      <h2>{translate("At the saw")}</h2>
      <p>{say(:lengths(patterns.sum(pattern => pattern.count), mm(stock_length), mm(kerf)))}</p>
    </hgroup>
    for index, pattern in patterns key index {
      <div class="pattern">
        <b>"{pattern.count} ×"</b>
        <div class="stock">
          for place, piece in pattern.pieces key place {
            <span style.width="{F64(piece) * 100.0 / F64(stock_length)}%">
              {locale.number(piece)}
            </span>
          }
        </div>
        <small class="muted">{say(:offcut(mm(pattern.offcut)))}</small>
      </div>
    }
  </section>
}

pub view BarMarks(marks: List<Int>, is_pair: Bool) {
  <section class="card stack">
    <hgroup>
      <h2>{translate("Marks on the rails")}</h2>
      <p>
        {translate(
          "Hook the tape on a rail's hinge end. Each inner bar begins at its mark, in millimeters."
        )}
      </p>
    </hgroup>
    if is_pair {
      <p>{translate("These marks are for both leaves, each from its own hinges.")}</p>
    }
    <ol class="marks">
      for mark in marks { <li>{locale.number(mark)}</li> }
    </ol>
  </section>
}
