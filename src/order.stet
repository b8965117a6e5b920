// An order as it's saved, and each thing that can happen to it. Nothing here knows who is asking.
// access.stet decides that.
import calls
import ../share/rolls { Limits, Roll, Shade, are_measured }

// It's part of the order's address, so it starts with a letter or a digit.
pub type OrderNumber = Text
  where it.size <= 30
      and it.bytes.first() is some('0'..='9' | 'A'..='Z' | 'a'..='z')
      and it.bytes.all(c => c is '0'..='9' | 'A'..='Z' | 'a'..='z' | '-' | '/' | '.'),
    "Use up to 30 letters and digits, with - / or . between them."

pub type Name = Text
  where not it.is_blank() and it.char_count() <= 80, "Enter a name of up to 80 characters."

pub type Color = Text
  where it.size == 7 and it.starts_with("#") and it.bytes[1..].all(c => c.to_digit(16) is not none),
    "Choose a color."

pub type Message = Text
  where not it.is_blank() and it.char_count() <= 2_000, "Write up to 2,000 characters."

// `color` only stands for the approved shade in drawings.
pub data Fabric { name: Name, shade_name: Name, color: Color }

// Who did something, by their user id, and when.
pub data Stamp { by: Text, at: Moment }

// `times_measured` is the roll's as the technician saw it, so that a save which arrives late can't
// replace a newer measurement.
pub data Reading { label: Text, shade: Shade, times_measured: Int }

// The customer reads an order's history, so nothing that's only for the dye house belongs here.
pub type Happening = entered | complained(Message) | measured(List<Reading>)

pub data Event { stamp: Stamp, what: Happening }

pub data Order {
  fabric: Fabric,
  limits: Limits,
  rolls: List<Roll>,
  complaint: Message? = none,
  history: List<Event> = [],
}

pub table Stage | for_staff: Str       | for_customer: Str {
  delivered     | "No complaint"       | "Delivered"
  measuring     | "To measure"         | "Being measured"
  ready         | "Ready for an offer" | "Being reviewed"
}

pub fn Order.new(fabric: Fabric, limits: Limits, take rolls: List<Roll>, stamp: Stamp) -> Order {
  Order { fabric, limits, rolls, history: [Event { stamp, what: :entered }] }
}

pub fn Order.stage(self) -> Stage {
  if are_measured(@rolls) { return :ready }
  has_begun = @complaint is not none or @rolls.any(roll => roll.shade is not none)
  if has_begun { :measuring } else { :delivered }
}

fn Order.record(edit self, take what: Happening, stamp: Stamp) {
  @history.push(Event { stamp, what })
}

pub fn Order.complain(edit self, complaint: Message, stamp: Stamp) {
  if @complaint is not none {
    fail calls.invalid("There's already a complaint about this order.")
  }

  @complaint = complaint
  @record(:complained(complaint), stamp)
}

pub fn Order.measure(edit self, readings: [Reading], stamp: Stamp) {
  if readings.is_empty() {
    fail calls.invalid("Enter a measurement for at least one roll.")
  }

  for reading in readings { apply_reading(edit @rolls, reading) }
  @record(:measured(readings), stamp)
}

fn apply_reading(edit rolls: List<Roll>, reading: Reading) {
  at = rolls.find_where(roll => roll.label == reading.label)
    else fail calls.invalid("Roll {reading.label} isn't part of this order.")
  if rolls[at].times_measured != reading.times_measured {
    fail calls.invalid(
      "Someone has just measured roll {reading.label}. Save again to replace their number."
    )
  }

  rolls[at].shade = reading.shade
  rolls[at].times_measured += 1
}
