// The two signature lines, with the buttons to sign them.
import calls
import icons { Icon }
import locale
import messages { translate }
import widgets/dialog
import ../../src/order { Party }
import ../../src/order_book { ShownOrder, ShownSignature }
import ../../src/signing
import ./stamp { stamp_of }
import ./words { mm, way_sentence }

table Say                          | text: Literal? {
  revision(number: Int)            | `Revision {number}`
  question(number: Int)            | `Sign revision {number}?`
  terms(height: Text, width: Text) | `You agree to this gate as it's drawn, {height} high, for an opening {width} wide. Once both have signed, the shop can cut the iron.`
}

Say is translated

pub view Signatures(shown: ShownOrder) {
  live stamp = calls.deciding_on(stamp_of(shown))

  fn sign(party: Party) {
    (some(opening), some(design)) = (shown.opening, shown.design) else return
    terms = say(:terms(mm(design.height), mm(opening.width)))
    if await dialog.confirm(
      say(:question(shown.revision)),
      detail: "{way_sentence(design.way)} {terms}",
      accept: translate("Sign"),
    ) {
      await Server.signing.sign(@stamp.seen, party)
    }
  }

  <section class="card stack signatures">
    <div class="row">
      <h2>{translate("Signatures")}</h2>
      if shown.design is not none {
        <span class="badge end">{say(:revision(shown.revision))}</span>
      }
    </div>
    if shown.design is some(design) { <p class="way">{way_sentence(design.way)}</p> }
    <p class="muted screen-only">{explanation(shown)}</p>
    for party in Party.all {
      signature = if party is :customer { shown.customer_signature } else { shown.smith_signature }
      <SignatureLine party={party} signature={signature}>
        if shown.allowed.has(:sign(party)) {
          <button class="primary" on.click={await sign(party)}>
            <Icon name={icons.pen_line}/>{translate("Sign this gate")}
          </button>
        }
        if shown.allowed.has(:take_back(party)) {
          <button class="small end" on.click={await Server.signing.take_back(@stamp.seen, party)}>
            {translate("Take back")}
          </button>
        }
      </SignatureLine>
    }
  </section>
}

view SignatureLine(party: Party, signature: ShownSignature?, children: view()) {
  <div class="signature {party.name}">
    <div class="row">
      if signature is some(signed) { <span class="ink">{signed.name}</span> }
      children()
    </div>
    <small class="row muted">
      if party is :customer { {translate("Customer")} } else { {translate("Smith")} }
      <span class="end">
        if signature is some(signed) {
          {locale.date_time(signed.at)}
        } else {
          {translate("Not signed")}
        }
      </span>
    </small>
  </div>
}

fn explanation(shown: ShownOrder) -> Text {
  match shown.stage {
    :to_measure if shown.opening is not none =>
      translate("This gate can't be signed until the rise for its way of hanging is measured.")
    :to_measure => translate("First, an installer will measure the opening.")
    :to_design => translate("The opening is measured. Next, the smith will design the gate.")
    :to_redesign => translate("This gate can't be signed until the smith changes the design.")
    :to_sign => translate("The gate fits. Nothing is cut until both have signed.")
    :awaiting_smith | :awaiting_customer => translate("One more signature issues the cutting list.")
    :approved => translate(
      "Both have agreed. Any change to the measurements or the design cancels both signatures."
    )
    :reopened_after_installation => translate(
      "This gate was installed, and its order has been reopened. Any change to the measurements or the design cancels both signatures."
    )
    :installed => translate("This gate has been installed.")
    :canceled => translate("This order has been canceled.")
  }
}
