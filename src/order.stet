// An order for one gate, as it's saved.
import ../share/gate { Design, Gate, Opening }

// A form shows the message that follows each `where`.
pub type Title = Text
  where not it.is_blank() and it.char_count() <= 80, "Name the gate, in up to 80 characters."

pub type Address = Text
  where not it.is_blank() and it.char_count() <= 200, "Enter an address of up to 200 characters."

pub type Phone = Text where it.char_count() <= 30, "Enter a phone number of up to 30 characters."

pub data Details { title: Title, address: Address, phone: Phone }

pub data Order {
  details: Details,
  opened_at: Moment,
  opening: Opening? = none,
  design: Design? = none,
  revision: Int = 0,  // how many times the measurements or the design have changed
}

pub fn Order.gate(self) -> Gate? { Gate { opening: try @opening, design: try @design } }

pub fn Order.set_opening(edit self, opening: Opening) {
  @start_revision()
  @opening = opening
}

pub fn Order.set_design(edit self, design: Design) {
  @start_revision()
  @design = design
}

fn Order.start_revision(edit self) { @revision += 1 }
