// The button that goes back to an earlier version of a gate, and the question that it asks first.
import fields
import messages { translate }
import extra/data_table
import widgets/dialog
import ../../share/gate { Gate }
import ../../src/gates { WayBack }
import ../../src/late_requests { Stamp }
import ../../src/order { Stage }
import ../../src/order_book { ShownOrder }
import ./stamp { stamp_of }
import ./words { gate_figures }

pub view GoBackButton(way_back: WayBack, on.press: Gate) {
  match way_back {
    :offered(restored) => <button class="small" on.click={on.press(restored)}>
      {translate("Go back to this")}
    </button>
    :needs(restorer) => <small class="needs muted screen-only">
      {translate(restorer.refusal().message)}
    </small>
  }
}

// A question doesn't follow the order, so its answer is for just the numbers that it showed.
pub data Question { stamp: Stamp, place: Int, present: Gate, restored: Gate }

pub fn Question.of(order: ShownOrder, place: Int, restored: Gate) -> Question? {
  Question {
    stamp: stamp_of(order),
    place,
    present: try Gate.of(order.opening, order.design),
    restored,
  }
}

data Row { label: Text, present: Text, restored: Text }

Row is fields.Fields

fn Question.rows(self) -> List<Row> {
  (present, restored) = (gate_figures(@present), gate_figures(@restored))
  List
    .filled_by(present.size, index => Row {
      label: present[index].label,
      present: present[index].value,
      restored: restored[index].value,
    })
    .filter(row => row.present != row.restored)
}

// `stage` does follow the order, since signing isn't a new revision and doesn't stop going back.
pub view GoBackDialog(question: Question, stage: Stage, on.agree, on.close) {
  live rows = question.rows()
  live columns = [
    data_table.column("label", translate("What changes"), sortable: false),
    data_table.column("present", translate("Now"), sortable: false),
    data_table.column(
      "restored",
      translate("After going back"),
      sortable: false,
      cell_class: "restored",
    ),
  ]
  live table = data_table.table(@rows, row => row.label, @columns)

  <dialog.Dialog
    class="going-back"
    aria-label={translate("Go back to this version?")}
    on.close={on.close()}
  >
    <form on.submit={await on.agree()}>
      // A long question then opens at its top, and Enter doesn't agree to it unread.
      <h2 tabindex="-1" autofocus>{translate("Go back to this version?")}</h2>
      <data_table.Table table={@table} label={translate("What changes")} cards={false}/>
      <p>{translate("Going back makes a new revision. Earlier signatures don't return.")}</p>
      if stage is :approved | :reopened_after_installation {
        <p class="alert warning">
          {translate(
            "It cancels both signatures and withdraws the cutting list. Tell whoever is cutting."
          )}
        </p>
      } else if stage is :awaiting_smith | :awaiting_customer {
        <p class="alert warning">{translate("It cancels the signature on this gate.")}</p>
      }
      <footer>
        <button class="primary">{translate("Yes, go back")}</button>
        <button type="button" on.click={on.close()}>{translate("Keep it as it is")}</button>
      </footer>
    </form>
  </dialog.Dialog>
}
