// An order as it's saved, and each thing that can happen to it. Nothing here knows who is asking.
// access.stet decides that.
import calls
import ../share/matching { Band, best_band }
import ../share/rolls { Limits, Meters, Roll, Shade, are_measured, total_meters }

// It's part of the order's address, so it starts with a letter or a digit.
pub type OrderNumber = Text
  where it.size <= 30
      and it.bytes.first() is some('0'..='9' | 'A'..='Z' | 'a'..='z')
      and it.bytes.all(c => c is '0'..='9' | 'A'..='Z' | 'a'..='z' | '-' | '/' | '.'),
    "Use up to 30 letters and digits, with - / or . between them."

pub type Name = Text
  where not it.is_blank() and it.char_count() <= 80, "Enter a name of up to 80 characters."

pub type Color = Text
  where it.size == 7 and it.starts_with("#") and it.bytes[1..].all(c => c.to_digit(16) is not none),
    "Choose a color."

pub type Message = Text
  where not it.is_blank() and it.char_count() <= 2_000, "Write up to 2,000 characters."

pub type Remark = Text where it.char_count() <= 2_000, "Write up to 2,000 characters."

// `color` only stands for the approved shade in drawings.
pub data Fabric { name: Name, shade_name: Name, color: Color }

// Who did something, by their user id, and when.
pub data Stamp { by: Text, at: Moment }

// `times_measured` is the roll's as the technician saw it, so that a save which arrives late can't
// replace a newer measurement.
pub data Reading { label: Text, shade: Shade, times_measured: Int }

pub type Answer = waiting | disputed(Message) | accepted

// The rolls in `band` stay, and the rest come back. An order's offers are numbered from 1.
pub data Offer { number: Int, band: Band, message: Remark, answer: Answer = :waiting }

// What an offer said, for the history, which outlives the measurements that it was based on.
pub data OfferRecord { number: Int, returned: List<Text>, meters: Meters, message: Remark }

// The customer reads an order's history, so nothing that's only for the dye house belongs here.
pub type Happening =
  | entered
  | complained(Message)
  | measured(List<Reading>)
  | offered(OfferRecord)
  | withdrew(offer: Int)
  | canceled(offer: Int)
  | changed_fabric
  | changed_limits(from: Limits, to: Limits)
  | changed_rolls(from: Meters, to: Meters)
  | accepted(offer: Int)
  | disputed(offer: Int, reason: Message)
  | checked_in(label: Text)
  | undid_check_in(label: Text)

pub data Event { stamp: Stamp, what: Happening }

pub data Order {
  fabric: Fabric,
  limits: Limits,
  rolls: List<Roll>,
  complaint: Message? = none,
  offer: Offer? = none,
  offers_made: Int = 0,
  checked_in: List<Text> = [],  // the labels of the rolls that have come back
  history: List<Event> = [],
}

pub table Stage | for_staff: Str       | for_customer: Str {
  delivered     | "No complaint"       | "Delivered"
  measuring     | "To measure"         | "Being measured"
  ready         | "Ready for an offer" | "Being reviewed"
  offered       | "With the customer"  | "Needs your answer"
  disputed      | "Disputed"           | "Disputed"
  returning     | "Coming back"        | "Rolls to send back"
  settled       | "Settled"            | "Settled"
}

pub fn Order.new(fabric: Fabric, limits: Limits, take rolls: List<Roll>, stamp: Stamp) -> Order {
  Order { fabric, limits, rolls, history: [Event { stamp, what: :entered }] }
}

pub fn Order.stage(self) -> Stage {
  if @offer is some(offer) {
    return match offer.answer {
      :waiting => :offered
      :disputed(_) => :disputed
      :accepted => if @awaited_rolls().is_empty() { :settled } else { :returning }
    }
  }

  if are_measured(@rolls) { return :ready }
  has_begun = @complaint is not none or @rolls.any(roll => roll.shade is not none)
  if has_begun { :measuring } else { :delivered }
}

pub fn Order.updated(self) -> Moment {
  @history.last()?.stamp.at else panic("an order's history begins when it's entered")
}

pub fn Order.is_accepted(self) -> Bool { @offer?.answer is some(:accepted) }

// The rolls that the customer has agreed to send back.
fn Order.agreed_returns(self) -> List<Roll> {
  if @offer is some(offer) and offer.answer is :accepted { offer.band.returned(@rolls) } else { [] }
}

pub fn Order.awaited_rolls(self) -> List<Roll> {
  @agreed_returns().filter(roll => not @checked_in.has(roll.label))
}

fn Order.check_not_accepted(self) {
  if @is_accepted() {
    fail calls.invalid("The customer has accepted an offer, so this order can't be changed.")
  }
}

pub fn Order.unaccepted_offer(self) -> Offer {
  @check_not_accepted()
  @offer else fail calls.invalid("There's no offer on this order now. Its history says why.")
}

fn Order.record(edit self, take what: Happening, stamp: Stamp) {
  @history.push(Event { stamp, what })
}

pub fn Order.complain(edit self, complaint: Message, stamp: Stamp) {
  @check_not_accepted()
  if @complaint is not none {
    fail calls.invalid("There's already a complaint about this order.")
  }

  @complaint = complaint
  @record(:complained(complaint), stamp)
}

pub fn Order.measure(edit self, readings: [Reading], stamp: Stamp) {
  spec taken_before = measurements_taken(old @rolls)
  claim if succeeds { @offer is none and measurements_taken(@rolls) > taken_before }

  @check_not_accepted()
  if readings.is_empty() {
    fail calls.invalid("Enter a measurement for at least one roll.")
  }

  for done, reading in readings {
    invariant measurements_taken(@rolls) == taken_before + done

    apply_reading(edit @rolls, reading)
  }

  @record(:measured(readings), stamp)
  @cancel_offer(stamp)
}

spec fn measurements_taken(rolls: [Roll]) -> Int { rolls.sum(roll => roll.times_measured) }

fn apply_reading(edit rolls: List<Roll>, reading: Reading) {
  at = rolls.find_where(roll => roll.label == reading.label)
    else fail calls.invalid("Roll {reading.label} isn't part of this order.")
  if rolls[at].times_measured != reading.times_measured {
    fail calls.invalid(
      "Someone has just measured roll {reading.label}. Save again to replace their number."
    )
  }

  rolls[at].shade = reading.shade
  rolls[at].times_measured += 1
}

// A roll that's still listed keeps its measurement.
pub fn Order.correct(edit self, fabric: Fabric, limits: Limits, listed: [Roll], stamp: Stamp) {
  @check_not_accepted()
  rolls = listed.map(roll => with_saved_measurement(roll, @rolls))
  if fabric != @fabric { @record(:changed_fabric, stamp) }
  if limits != @limits { @record(:changed_limits(@limits, limits), stamp) }
  if rolls != @rolls {
    @record(:changed_rolls(total_meters(@rolls), total_meters(rolls)), stamp)
  }

  if limits != @limits or rolls != @rolls { @cancel_offer(stamp) }
  (@fabric, @limits, @rolls) = (fabric, limits, rolls)
}

fn with_saved_measurement(listed: Roll, saved: [Roll]) -> Roll {
  same = saved.first_where(roll => roll.label == listed.label) else return listed
  Roll { ..same, meters: listed.meters }
}

// This replaces an offer that has been disputed.
pub fn Order.make_offer(edit self, message: Remark, stamp: Stamp) {
  @check_not_accepted()
  if @offer?.answer is some(:waiting) {
    fail calls.invalid("There's already an offer. Withdraw it first.")
  }

  if not are_measured(@rolls) { fail calls.invalid("Every roll has to be measured first.") }

  (number, band) = (@offers_made + 1, best_band(@rolls, @limits))
  returned = band.returned(@rolls)
  labels = returned.map(roll => Text(roll.label))
  @offer = Offer { number, band, message }
  @offers_made = number
  @record(
    :offered(OfferRecord { number, returned: labels, meters: total_meters(returned), message }),
    stamp,
  )
}

pub fn Order.withdraw_offer(edit self, stamp: Stamp) {
  withdrawn = @unaccepted_offer()
  @offer = none
  @record(:withdrew(withdrawn.number), stamp)
}

fn Order.cancel_offer(edit self, stamp: Stamp) {
  if @offer.take() is some(canceled) { @record(:canceled(canceled.number), stamp) }
}

pub fn Order.accept(edit self, stamp: Stamp) {
  offer = @unaccepted_offer()
  @offer = Offer { ..offer, answer: :accepted }
  @record(:accepted(offer.number), stamp)
}

pub fn Order.dispute(edit self, reason: Message, stamp: Stamp) {
  offer = @unaccepted_offer()
  if offer.answer is not :waiting { fail calls.invalid("This offer has already been disputed.") }
  @offer = Offer { ..offer, answer: :disputed(reason) }
  @record(:disputed(offer.number, reason), stamp)
}

pub fn Order.set_back(edit self, label: Text, is_back: Bool, stamp: Stamp) {
  if not @agreed_returns().any(roll => roll.label == label) {
    fail calls.invalid("The customer hasn't agreed to send roll {label} back.")
  }

  if is_back == @checked_in.has(label) { return }
  if is_back { @checked_in.push(label) } else { @checked_in.retain(other => other != label) }
  @record(if is_back { :checked_in(label) } else { :undid_check_in(label) }, stamp)
}
