// What can happen to an order at each stage, whoever asks. access.stet says who may ask.
import calls { CallError }
import ../share/gate { Flaw }
import ./order { Order, Party }

pub type Action =
  | correct
  | change_address
  | measure
  | design
  | go_back
  | sign(Party)
  | take_back(Party)
  | mark_installed
  | cancel
  | reopen

pub const actions: List<Action> = [
  :correct,
  :change_address,
  :measure,
  :design,
  :go_back,
  :sign(:customer),
  :sign(:smith),
  :take_back(:customer),
  :take_back(:smith),
  :mark_installed,
  :cancel,
  :reopen,
]

// Returns why `action` can't be done to the order as it stands, or none if it can.
pub fn refusal(saved: Order, action: Action) -> CallError? {
  if saved.status is not :open and action is not :reopen {
    return calls.invalid("This order is closed. A smith can reopen it.")
  }

  match action {
    :design if saved.opening is none => calls.invalid("The opening has to be measured first.")
    :sign(party) => signing_refusal(saved, party)
    :take_back(_) if saved.is_approved() =>
      calls.invalid("Both have signed, so cutting may have begun. Ask for a change instead.")
    :mark_installed if not saved.is_approved() =>
      calls.invalid("A gate can't be installed until both have signed.")
    :reopen if saved.status is :open => calls.invalid("This order is already open.")
    else => none
  }
}

fn signing_refusal(saved: Order, party: Party) -> CallError? {
  claim (result is none)
    == (saved.gate() is some(shown) and shown.flaw() is none and saved.signature(party) is none)

  designed = saved.gate() else return calls.invalid("There's no design to sign yet.")
  if designed.flaw() is some(flaw) { return flaw_refusal(flaw) }
  if saved.signature(party) is not none { return calls.invalid("That has already been signed.") }
  none
}

fn flaw_refusal(flaw: Flaw) -> CallError {
  match flaw {
    :rise_missing =>
      calls.invalid("The rise for this gate's way of hanging is missing, so it can't be signed.")
    :hits_ground => calls.invalid("This gate would hit the ground, so it can't be signed.")
    :side_gap_too_wide =>
      calls.invalid("This gate's side gaps are too wide, so it can't be signed.")
    :center_gap_too_wide =>
      calls.invalid("This gate's center gap is too wide, so it can't be signed.")
    :bars_dont_fit => calls.invalid("This gate's bars don't fit, so it can't be signed.")
  }
}
