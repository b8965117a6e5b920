// What's done with a roll that's at the dye house. None of it touches the accepted offer.
part of order

// Returns the roll as it was delivered.
fn Order.roll_at_dye_house(self, label: Str) -> Roll {
  @rolls.first_where(roll => roll.label == label and @place_of(roll) is :at_dye_house)
    else fail calls.invalid("Roll {label} isn't at the dye house for redyeing.")
}

pub fn Order.measure_redyed(edit self, readings: [RedyedReading], stamp: Stamp) {
  if readings.is_empty() { fail calls.invalid("Enter a measurement for at least one roll.") }

  for reading in readings {
    RedyedReading { label, shade, meters, times_measured } = reading
    delivered = @roll_at_dye_house(label)
    if times_measured != @latest(delivered).times_measured {
      fail calls.invalid("Someone has just measured roll {label}, so nothing was saved.")
    }

    if meters > delivered.meters {
      fail calls.invalid("Roll {label} can't be longer than the {delivered.meters} m that was delivered.")
    }

    @redyed[label] = Redyed { shade, meters, times_measured: times_measured + 1 }
  }

  @record(:measured_redyed(readings), stamp)
}
