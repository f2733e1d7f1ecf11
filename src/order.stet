// An order for one gate, as it's saved.

// A form shows the message that follows each `where`.
pub type Title = Text
  where not it.is_blank() and it.char_count() <= 80, "Name the gate, in up to 80 characters."

pub type Address = Text
  where not it.is_blank() and it.char_count() <= 200, "Enter an address of up to 200 characters."

pub type Phone = Text where it.char_count() <= 30, "Enter a phone number of up to 30 characters."

pub data Details { title: Title, address: Address, phone: Phone }

pub data Order { details: Details, opened_at: Moment }
