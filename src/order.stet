// An order for one gate, as it's saved.
import ../share/design_entry { DesignEntry }
import ../share/gate { Design, Gate, Opening }
import ./late_requests { Counted }

// A form shows the message that follows each `where`.
pub type Title = Text
  where not it.is_blank() and it.char_count() <= 80, "Name the gate, in up to 80 characters."

pub type Address = Text
  where not it.is_blank() and it.char_count() <= 200, "Enter an address of up to 200 characters."

pub type Phone = Text where it.char_count() <= 30, "Enter a phone number of up to 30 characters."

pub data Details { title: Title, address: Address, phone: Phone }

pub type Party = customer | smith

// `name` is the one that they signed with, even if they change it later.
pub data Signature { signer_id: Text, name: Text, at: Moment }

pub type Status = open | installed | canceled

// What an order is waiting for. This is worked out from the order, and isn't saved.
pub type Stage =
  | to_measure
  | to_design
  | to_redesign
  | to_sign
  | awaiting_smith
  | awaiting_customer
  | approved
  | reopened_after_installation
  | installed
  | canceled

pub data Order {
  details: Details,
  opened_at: Moment,
  status: Status = :open,
  opening: Opening? = none,
  design: Design? = none,
  revision: Int = 0,  // A signature is only ever for the current one.
  customer_signature: Signature? = none,
  smith_signature: Signature? = none,

  // How often a signature has been taken back, or the order reopened. Either can leave it looking
  // as it did before, so this is what tells a late request from a new one.
  undo_count: Int = 0,

  // Whether this revision has been reopened after it was installed, and so is already hanging.
  was_installed: Bool = false,

  // Each form has its own count, so that a change in one doesn't get in the way of saving another.
  details_changes: Int = 0,
  opening_changes: Int = 0,
  design_changes: Int = 0,
} where (customer_signature is none and smith_signature is none) or can_be_built(opening, design)

fn can_be_built(measured: Opening?, chosen: Design?) -> Bool {
  measured is some(opening) and chosen is some(design) and Gate { opening, design }.flaw() is none
}

// The harm that the shop fears most can't be written down, let alone saved.
pub proof fn signed_gates_clear_the_ground(order: Order) {
  claim if order.customer_signature is not none or order.smith_signature is not none {
    order.opening is some(opening) and order.design is some(design) and match design.way {
      :left_inward => clears(design, opening.rises.left_inward)
      :left_outward => clears(design, opening.rises.left_outward)
      :right_inward => clears(design, opening.rises.right_inward)
      :right_outward => clears(design, opening.rises.right_outward)
      :pair_inward => clears(design, opening.rises.pair_inward)
      :pair_outward => clears(design, opening.rises.pair_outward)
    }
  }
}

spec fn clears(design: Design, measured: Int?) -> Bool {
  measured is some(rise) and design.clearance > rise
}

pub fn Order.gate(self) -> Gate? { Gate.of(@opening, @design) }

pub fn Order.counted_details(self) -> Counted<Details> {
  Counted { content: @details, changes: @details_changes }
}

pub fn Order.counted_opening(self) -> Counted<Opening?> {
  Counted { content: @opening, changes: @opening_changes }
}

pub fn Order.counted_design(self) -> Counted<DesignEntry?> {
  Counted { content: @design.map(it => DesignEntry.of(it)), changes: @design_changes }
}

pub fn Order.signature(self, party: Party) -> Signature? {
  // The claims about signing read a signature with this, as the code does.
  claim result == if party is :customer { @customer_signature } else { @smith_signature }

  match party {
    :customer => @customer_signature
    :smith => @smith_signature
  }
}

pub fn Order.is_signed(self) -> Bool {
  @customer_signature is not none or @smith_signature is not none
}

pub fn Order.is_approved(self) -> Bool {
  @customer_signature is not none and @smith_signature is not none
}

pub fn Order.stage(self) -> Stage {
  // A gate that's already hanging is never ready to cut.
  claim (result is :approved) == (@is_approved() and @status is :open and not @was_installed)
  claim (result is :reopened_after_installation)
    == (@is_approved() and @status is :open and @was_installed)
  claim (result is :installed) == (@status is :installed)

  // A missing rise comes before whatever else is wrong with the design.
  claim (result is :to_measure)
    == (@status is :open
      and (@opening is none or (@gate() is some(shown) and shown.rise() is none)))

  if @status is :installed { return :installed }
  if @status is :canceled { return :canceled }
  if @opening is none { return :to_measure }
  designed = @gate() else return :to_design
  if designed.rise() is none { return :to_measure }
  if designed.flaw() is not none { return :to_redesign }
  match (@customer_signature, @smith_signature) {
    (none, none) => :to_sign
    (some(_), none) => :awaiting_smith
    (none, some(_)) => :awaiting_customer
    (some(_), some(_)) if @was_installed => :reopened_after_installation
    (some(_), some(_)) => :approved
  }
}

pub fn Order.set_signature(edit self, party: Party, take signature: Signature?) {
  match party {
    :customer => @customer_signature = signature
    :smith => @smith_signature = signature
  }
}

// Every change to the measurements or the design is made by this.
pub fn Order.revised(self, opening: Opening?, design: Design?) -> Order {
  Order {
    ..@next_revision(),
    opening,
    design,
    opening_changes: @opening_changes + if opening == @opening { 0 } else { 1 },
    design_changes: @design_changes + if design == @design { 0 } else { 1 },
  }
}

pub fn Order.next_revision(self) -> Order {
  Order {
    ..self,
    revision: @revision + 1,
    customer_signature: none,
    smith_signature: none,
    was_installed: false,
  }
}
