// What's done with a roll that's at the dye house. None of it touches the accepted offer.
part of order

// Returns the roll as it was delivered.
fn Order.roll_at_dye_house(self, label: Str) -> Roll {
  @rolls.first_where(roll => roll.label == label and @place_of(roll) is :at_dye_house)
    else fail calls.invalid("Roll {label} isn't at the dye house for redyeing.")
}

pub fn Order.measure_redyed(edit self, readings: [RedyedReading], stamp: Stamp) {
  if readings.is_empty() {
    fail calls.invalid("Enter a measurement for at least one roll.")
  }

  for reading in readings {
    RedyedReading { label, shade, meters, times_measured } = reading
    delivered = @roll_at_dye_house(label)
    if times_measured != @latest(delivered).times_measured {
      fail calls.invalid("Someone has just measured roll {label}, so nothing was saved.")
    }

    if meters > delivered.meters {
      fail calls.invalid(
        "Roll {label} can't be longer than the {delivered.meters} m that was delivered."
      )
    }

    @redyed[label] = Redyed { shade, meters, times_measured: times_measured + 1 }
  }

  @record(:measured_redyed(readings), stamp)
}

pub fn Order.ship(edit self, labels: [Text], stamp: Stamp) {
  range = @passing_range()
  for label in labels {
    match @finding(@roll_at_dye_house(label), range) {
      :unmeasured =>
        fail calls.invalid("Roll {label} hasn't been measured since it was checked in.")
      :off_shade => fail calls.invalid("Roll {label} doesn't pass, so nothing was shipped.")
      :passes => {}
    }
  }

  going = @passing_rolls().filter(roll => labels.has(roll.label))
  check_go_together(going, @limits)
  @shipments_made += 1
  for roll in going { @departed[roll.label] = :shipped(@shipments_made) }
  @record(:shipped(@shipments_made, going), stamp)
}

fn check_go_together(going: [Roll], limits: Limits) {
  (some(darkest), some(lightest)) = (going.min_by(shade_of), going.max_by(shade_of))
    else fail calls.invalid("Choose at least one roll to ship.")
  if shade_of(lightest) - shade_of(darkest) > limits.spread {
    fail calls.invalid(
      "Rolls {darkest.label} and {lightest.label} differ by more than the allowed spread, so nothing was shipped."
    )
  }
}

fn shade_of(roll: Roll) -> Int {
  roll.shade else panic("a roll that passes has been measured")
}

pub fn Order.write_off(edit self, label: Text, reason: Message, stamp: Stamp) {
  delivered = @roll_at_dye_house(label)
  @departed[label] = :written_off
  @record(:wrote_off(label, delivered.meters, reason), stamp)
}
