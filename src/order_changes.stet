// An order's steps from its complaint to its check-ins. Each is refused at the wrong stage.
// Nothing here knows who is asking. access.stet decides that.
part of order

fn Order.check_not_accepted(self) {
  if @is_accepted() {
    fail calls.invalid("The customer has accepted an offer, so this order can't be changed.")
  }
}

pub fn Order.unaccepted_offer(self) -> Offer {
  @check_not_accepted()
  @offer else fail calls.invalid("There's no offer on this order now. Its history says why.")
}

fn Order.record(edit self, take what: Happening, stamp: Stamp, address: Text? = none) {
  @history.push(Event { stamp, what, address })
}

pub fn Order.complain(edit self, complaint: Message, stamp: Stamp) {
  @check_not_accepted()
  if @complaint is not none {
    fail calls.invalid("There's already a complaint about this order.")
  }

  @complaint = complaint
  @record(:complained(complaint), stamp)
}

pub fn Order.measure(edit self, readings: [Reading], stamp: Stamp) {
  spec taken_before = measurements_taken(old @rolls)
  claim if succeeds { @offer is none and measurements_taken(@rolls) > taken_before }
  claim roll_rules.list_same_rolls(old @rolls, @rolls)
  claim if labels_differ(old @rolls) { labels_differ(@rolls) }
  claim if succeeds and labels_differ(old @rolls) { are_read_into(readings, old @rolls, @rolls) }

  @check_not_accepted()
  if readings.is_empty() {
    fail calls.invalid("Enter a measurement for at least one roll.")
  }

  for done, reading in readings {
    invariant measurements_taken(@rolls) == taken_before + done
    invariant @rolls.size == old @rolls.size
    invariant every at in 0..@rolls.size {
      @rolls[at].label == (old @rolls)[at].label and @rolls[at].meters == (old @rolls)[at].meters
    }

    invariant if labels_differ(old @rolls) { are_read_into(readings[..done], old @rolls, @rolls) }

    apply_reading(edit @rolls, reading)
  }

  @record(:measured(readings), stamp)
  @cancel_offer(stamp)
}

// Each roll has the shade that was last read for its label, and one that wasn't read is as it was.
spec fn are_read_into(readings: [Reading], was: [Roll], now: [Roll]) -> Bool {
  now.size == was.size and every at in 0..was.size {
    match readings.last_where(reading => reading.label == was[at].label) {
      some(reading) => now[at].shade == reading.shade
      none => now[at] == was[at]
    }
  }
}

spec fn measurements_taken(rolls: [Roll]) -> Int { rolls.sum(roll => roll.times_measured) }

fn apply_reading(edit rolls: List<Roll>, reading: Reading) {
  at = rolls.find_where(roll => roll.label == reading.label)
    else fail calls.invalid("Roll {reading.label} isn't part of this order.")
  if rolls[at].times_measured != reading.times_measured {
    fail calls.invalid("Someone has just measured roll {reading.label}, so nothing was saved.")
  }

  rolls[at].shade = reading.shade
  rolls[at].times_measured += 1
}

// This replaces an offer that has been disputed.
pub fn Order.make_offer(edit self, message: Remark, stamp: Stamp) {
  @check_not_accepted()
  if @offer?.answer is some(:waiting) {
    fail calls.invalid("There's already an offer. Withdraw it first.")
  }

  if not are_measured(@rolls) { fail calls.invalid("Every roll has to be measured first.") }

  (number, band) = (@offers_made + 1, best_band(@rolls, @limits))
  returned = band.returned(@rolls)
  labels = returned.map(roll => Text(roll.label))
  @offer = Offer { number, band, message }
  @offers_made = number
  @record(
    :offered(OfferRecord { number, returned: labels, meters: total_meters(returned), message }),
    stamp,
  )
}

pub fn Order.withdraw_offer(edit self, stamp: Stamp) {
  withdrawn = @unaccepted_offer()
  @offer = none
  @record(:withdrew(withdrawn.number), stamp)
}

fn Order.cancel_offer(edit self, stamp: Stamp) {
  if @offer.take() is some(canceled) { @record(:canceled(canceled.number), stamp) }
}

pub fn Order.accept(edit self, stamp: Stamp, address: Text?) {
  offer = @unaccepted_offer()
  @offer = Offer { ..offer, answer: :accepted }
  @record(:accepted(offer.number), stamp, address: address)
}

pub fn Order.dispute(edit self, reason: Message, stamp: Stamp, address: Text?) {
  offer = @unaccepted_offer()
  if offer.answer is not :waiting { fail calls.invalid("This offer has already been disputed.") }
  @offer = Offer { ..offer, answer: :disputed(reason) }
  @record(:disputed(offer.number, reason), stamp, address: address)
}

pub fn Order.set_back(edit self, label: Text, is_back: Bool, stamp: Stamp) {
  claim if succeeds { @checked_in.has(label) == is_back }
  claim every other: Text {
    other == label or @checked_in.has(other) == (old @checked_in).has(other)
  }

  if not @agreed_returns().any(roll => roll.label == label) {
    fail calls.invalid("The customer hasn't agreed to send roll {label} back.")
  }

  if is_back == @checked_in.has(label) { return }
  if @was_settled_at_check_in {
    fail calls.invalid("This order was settled when its last roll came back, and stays settled.")
  }

  if @departed.has(label) {
    fail calls.invalid("Roll {label} has been shipped or written off, so its check-in stands.")
  }

  if @redyed.has(label) {
    fail calls.invalid("Roll {label} has been measured again, so its check-in stands.")
  }

  if is_back { @checked_in.push(label) } else { @checked_in.retain(other => other != label) }
  @record(if is_back { :checked_in(label) } else { :undid_check_in(label) }, stamp)
}
