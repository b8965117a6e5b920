// An order as it's saved. order_changes.stet has what can happen to one, and order_corrections.stet
// how it's corrected. Once an offer is accepted, order_places.stet says where its rolls are, and
// order_redyeing.stet has what's done with them.
part order_changes
part order_corrections
part order_measurements
part order_places
part order_redyeing

import calls
import server/store
import ../share/matching { Band, best_band }
import ../share/measurements { Measurement, Measurements }
import ../share/names
import ../share/rolls {
  Length, Limits, Meters, Roll, Shade, are_measured, labels_differ, total_meters,
}
import ../share/same_roll
import ./rules/history_rules
import ./rules/offer_rules
import ./rules/redyeing_rules
import ./rules/roll_rules

// It's part of the order's address, so it starts with a letter or a digit.
pub type NumberText = Text
  where it.size <= 30
      and it.bytes.first() is some('0'..='9' | 'A'..='Z' | 'a'..='z')
      and it.bytes.all(c => c is '0'..='9' | 'A'..='Z' | 'a'..='z' | '-' | '/' | '.'),
    "Use up to 30 letters and digits, with - / or . between them."

// In an address, "." and ".." mean this folder and the one above. An older order may have such a
// number, so this type is only for entering one.
pub type OrderNumber = NumberText
  where not "{it}/".contains("/./") and not "{it}/".contains("/../"),
    "One or two dots can't stand alone after a slash, since no link would open the order."

// A deleted order's number can be given to another, so a change names its order by this.
pub data OrderId { number: Text, entered: Moment }

pub type Name = Text
  where not it.is_blank() and it.char_count() <= 80, "Enter a name of up to 80 characters."

pub type Color = Text
  where it.size == 7 and it.starts_with("#") and it.bytes[1..].all(c => c.to_digit(16) is not none),
    "Choose a color."

pub type Message = Text
  where not it.is_blank() and it.char_count() <= 2_000, "Write up to 2,000 characters."

pub type Remark = Text where it.char_count() <= 2_000, "Write up to 2,000 characters."

// `color` only stands for the approved shade in drawings.
pub data Fabric { name: Name, shade_name: Name, color: Color }

// Who did something, by their user id, and when.
pub data Stamp { by: Text, at: Moment }

// `times_measured` is the roll's as the technician saw it, so that a save which arrives late can't
// replace a newer measurement.
pub data Reading { label: Text, shade: Shade, times_measured: Int }

// The same for a roll that has been redyed, which may have shrunk.
pub data RedyedReading { label: Text, shade: Shade, meters: Length, times_measured: Int }

// A redyed roll's latest measurement. The count includes those from before the offer.
pub data Redyed { shade: Shade, meters: Length, times_measured: Int }

// How a roll left the dye house. An order's shipments are numbered from 1.
pub type Departure = shipped(shipment: Int) | written_off

pub type Answer = waiting | disputed(Message) | accepted

// The rolls in `band` stay, and the rest come back. An order's offers are numbered from 1.
pub data Offer { number: Int, band: Band, message: Remark, answer: Answer = :waiting }

// What an offer said, for the history, which outlives the measurements that it was based on.
pub data OfferRecord { number: Int, returned: List<Text>, meters: Meters, message: Remark }

// What a correction did to one roll of the packing list.
pub type RollChange =
  | added(label: Text, meters: Meters)
  | removed(label: Text, meters: Meters)
  | resized(label: Text, from: Meters, to: Meters)

// The customer reads an order's history, so nothing that's only for the dye house belongs here.
pub type Happening =
  | entered
  | complained(Message)
  | measured(List<Reading>)
  | offered(OfferRecord)
  | withdrew(offer: Int)
  | canceled(offer: Int)
  | changed_fabric
  | changed_limits(from: Limits, to: Limits)
  | changed_rolls(from: Meters, to: Meters)  // only in lines from before rolls were named
  | corrected_rolls(from: Meters, to: Meters, changes: List<RollChange>)  // empty if only reordered
  | accepted(offer: Int)
  | disputed(offer: Int, reason: Message)
  | checked_in(label: Text)
  | undid_check_in(label: Text)
  | measured_redyed(List<RedyedReading>)
  | shipped(shipment: Int, rolls: List<Roll>)  // with their latest shades and lengths
  | wrote_off(label: Text, meters: Meters, reason: Message)  // with its length as delivered
  | respelled_rolls(total: Meters)  // a correction that names no roll, but respells one

// `address` is that of the account which accepted or disputed an offer. No other line has one, and
// nor does an answer from before addresses were saved.
pub data Event { stamp: Stamp, what: Happening, address: Text? = none }

pub data Order {
  fabric: Fabric,
  limits: Limits,
  rolls: List<Roll>,
  complaint: Message? = none,
  offer: Offer? = none,
  offers_made: Int = 0,
  checked_in: List<Text> = [],  // the labels of the rolls that have come back
  history: List<Event> = [],

  // By label. These are kept apart from `rolls`, which stay as they were in the accepted offer.
  redyed: Map<Text, Redyed> = Map(),
  departed: Map<Text, Departure> = Map(),
  shipments_made: Int = 0,

  // Its last check-in settled it, before the desk followed redyeing. Only `upgrade` sets this.
  was_settled_at_check_in: Bool = false,
}

pub Order is store.Row {
  version = 2

  fn upgrade(take old: OrderV1) -> Order {
    OrderV1 { fabric, limits, rolls, complaint, offer, offers_made, checked_in, history } = take old
    var order = Order { fabric, limits, rolls, complaint, offer, offers_made, checked_in, history }
    order.was_settled_at_check_in = not checked_in.is_empty() and order.awaited_rolls().is_empty()
    order
  }
}

// An order as it was saved before the desk followed redyeing.
data OrderV1 {
  fabric: Fabric,
  limits: Limits,
  rolls: List<Roll>,
  complaint: Message? = none,
  offer: Offer? = none,
  offers_made: Int = 0,
  checked_in: List<Text> = [],
  history: List<Event> = [],
}

pub OrderV1 is store.Row

pub table Stage | for_staff: Str       | for_customer: Str {
  delivered     | "No complaint"       | "Delivered"
  measuring     | "To measure"         | "Being measured"
  ready         | "Ready for an offer" | "Being reviewed"
  offered       | "With the customer"  | "Needs your answer"
  disputed      | "Disputed"           | "Disputed"
  returning     | "Coming back"        | "Rolls to send back"
  redyeing      | "Being redyed"       | "Being redyed"
  settled       | "Settled"            | "Settled"
}

pub fn Order.new(fabric: Fabric, limits: Limits, take rolls: List<Roll>, stamp: Stamp) -> Order {
  Order { fabric, limits, rolls, history: [Event { stamp, what: :entered }] }
}

pub fn Order.stage(self) -> Stage {
  if @offer is some(offer) {
    return match offer.answer {
      :waiting => :offered
      :disputed(_) => :disputed
      :accepted if not @awaited_rolls().is_empty() => :returning
      :accepted => if @has_rolls_at_dye_house() { :redyeing } else { :settled }
    }
  }

  if are_measured(@rolls) { return :ready }
  has_begun = @complaint is not none or @rolls.any(roll => roll.shade is not none)
  if has_begun { :measuring } else { :delivered }
}

pub fn Order.id(self, number: Str) -> OrderId {
  first = @history.first() else panic("an order's history begins when it's entered")
  OrderId { number, entered: first.stamp.at }
}

pub fn Order.updated(self) -> Moment {
  @history.last()?.stamp.at else panic("an order's history begins when it's entered")
}

pub fn Order.is_accepted(self) -> Bool { @offer?.answer is some(:accepted) }

// Each change to the limits or the packing list since the complaint or the first measurement,
// oldest first. Any such change cancels an offer, so while one stands, these all came before it.
pub fn Order.changed_terms(self) -> List<Event> {
  claim every line: Event {
    result.has(line)
      == (changes_terms(line.what) and any at in 0..@history.size {
        @history[at] == line
          and any earlier in 0..at { @history[earlier].what is :complained(_) | :measured(_) }
      })
  }

  start = @history.find_where(line => line.what is :complained(_) | :measured(_)) else return []
  @history[start..].filter(line => {
    line.what is :changed_limits(_, _) | :changed_rolls(_, _)
      or line.what is :corrected_rolls(_, _, _) | :respelled_rolls(_)
  })
}

// A new kind of line has to be put on one side or the other.
spec fn changes_terms(what: Happening) -> Bool {
  match what {
    :changed_limits(_, _) | :changed_rolls(_, _) => true
    :corrected_rolls(_, _, _) | :respelled_rolls(_) => true
    :entered | :complained(_) | :measured(_) | :changed_fabric => false
    :offered(_) | :withdrew(_) | :canceled(_) | :accepted(_) | :disputed(_, _) => false
    :checked_in(_) | :undid_check_in(_) => false
    :measured_redyed(_) | :shipped(_, _) | :wrote_off(_, _, _) => false
  }
}
