// An order's history, newest first, under a form for a new message.
import calls { Seen }
import locale
import messages { translate }
import ../../share/gate { Gate }
import ../../src/gates
import ../../src/history { Event, ShownEntry }
import ../../src/order { Details }
import ../../src/order_book { ShownOrder }
import ./going_back { GoBackButton, GoBackDialog, Question }
import ./words { Figure, design_figures, gate_figures, opening_figures }

table Say                        | text: Literal? {
  customer_signed(revision: Int) | `Signed revision {revision} as the customer.`
  smith_signed(revision: Int)    | `Signed revision {revision} as the smith.`
}

Say is translated

pub view Timeline(order: ShownOrder, entries: List<ShownEntry>) {
  // This is kept here and not in an entry, whose button may go while the question is open.
  var question: Question? = none

  fn go_back(answered: Question) {
    @question = none

    // allow(unchecked-edit): this is the stamp that the question showed, which no refresh changes
    await Server.gates.go_back(Seen.of(answered.stamp), answered.place)
  }

  <section class="card stack">
    <h2>{translate("Messages and history")}</h2>
    <form
      class="message-form"
      on.submit={
        await Server.history.write(order.id, form)
        form.reset()
      }
    >
      <div>
        <textarea
          name="message"
          aria-label={translate("Message")}
          placeholder={translate("The customer and the whole shop can read what you write here.")}
          required
        ></textarea>
      </div>
      <button>{translate("Send")}</button>
    </form>
    <ol class="timeline">
      for index, entry in entries.reversed() key entries.size - index {
        place = entries.size - 1 - index
        <EntryRow entry={entry} on.go_back={@question = Question.of(order, place, value)}/>
      }
    </ol>
  </section>
  if @question is some(asked) {
    <GoBackDialog
      question={asked}
      stage={order.stage}
      on.agree={await go_back(asked)}
      on.close={@question = none}
    />
  }
}

view EntryRow(entry: ShownEntry, on.go_back: Gate) {
  <li
    class.message={entry.event is :wrote(_)}
    class.setback={entry.event is :canceled_signatures | :canceled}
  >
    <small class="muted">
      <b>{entry.author}</b>
      if entry.is_customer { " · {translate("Customer")}" }
      " · {locale.date_time(entry.at)}"
    </small>
    <p>{describe(entry.event)}</p>
    for line in changes(entry.event) { <small class="change">{line}</small> }
    if entry.way_back is some(way_back) {
      <GoBackButton way_back={way_back} on.press={on.go_back(value)}/>
    }
  </li>
}

fn describe(event: Event) -> Text {
  match event {
    :opened => translate("Opened the order.")
    :corrected | :changed_details(_, _) => translate("Corrected the order's details.")
    :measured(none, _) => translate("Measured the opening.")
    :measured(_, _) => translate("Changed the measurements.")
    :designed(none, _) => translate("Designed the gate.")
    :designed(_, _) => translate("Changed the design.")
    :went_back(_, _) => translate("Went back to an earlier version.")
    :signed(:customer, revision) => say(:customer_signed(revision))
    :signed(:smith, revision) => say(:smith_signed(revision))
    :took_back => translate("Took back their signature.")
    :canceled_signatures => translate("The change canceled the signatures.")
    :installed => translate("Installed the gate.")
    :canceled => translate("Canceled the order.")
    :reopened => translate("Reopened the order.")
    :wrote(message) => message
  }
}

fn changes(event: Event) -> List<Text> {
  match event {
    :measured(was, now) => differences(opening_figures(was), opening_figures(now))
    :designed(was, now) => differences(design_figures(was), design_figures(now))
    :went_back(was, now) => differences(gate_figures(was), gate_figures(now))
    :changed_details(was, now) => detail_differences(was, now)
    else => []
  }
}

fn detail_differences(was: Details, now: Details) -> List<Text> {
  [
    detail_difference(translate("Which gate"), was.title, now.title),
    detail_difference(translate("Address"), was.address, now.address),
    detail_difference(translate("Phone"), was.phone, now.phone),
  ].filter_map(line => line)
}

fn detail_difference(label: Str, was: Str, now: Str) -> Text? {
  if was == now { none } else { "{label}: {or_blank(was)} → {or_blank(now)}" }
}

fn or_blank(detail: Str) -> Text {
  if detail.is_blank() { translate("(blank)") } else { detail }
}

// `was` is empty the first time, and then every figure that isn't blank is listed.
fn differences(was: [Figure], now: [Figure]) -> List<Text> {
  now.filter(figure => not was.has(figure)).filter_map(figure => {
    if was.first_where(it => it.label == figure.label) is some(earlier) {
      return some("{figure.label}: {earlier.value} → {figure.value}")
    }

    if figure.is_blank { none } else { some("{figure.label}: {figure.value}") }
  })
}
