// What's done with a roll that's at the dye house. None of it touches the accepted offer.
part of order

// Returns the roll as it was delivered.
fn Order.roll_at_dye_house(self, label: Str) -> Roll {
  @rolls.first_where(roll => roll.label == label and @place_of(roll) is :at_dye_house)
    else fail calls.invalid("Roll {label} isn't at the dye house for redyeing.")
}

pub fn Order.measure_redyed(edit self, readings: [RedyedReading], stamp: Stamp) {
  claim if redyeing_rules.shipped_rolls_match(old self) { redyeing_rules.shipped_rolls_match(self) }

  if readings.is_empty() {
    fail calls.invalid("Enter a measurement for at least one roll.")
  }

  for reading in readings {
    invariant identical(self, Order { ..old self, redyed: @redyed })
    invariant every label: Text {
      @redyed.get(label) == (old @redyed).get(label)
        or (@redyed.get(label) is some(latest) and any roll in @rolls {
          roll.label == label
            and (old self).place_of(roll) is :at_dye_house
            and latest.meters <= roll.meters
        })
    }

    RedyedReading { label, shade, meters, times_measured } = reading
    delivered = @roll_at_dye_house(label)
    if times_measured != @latest(delivered).times_measured {
      fail calls.invalid("Someone has just measured roll {label}, so nothing was saved.")
    }

    if meters > delivered.meters {
      fail calls.invalid(
        "Roll {label} can't be longer than the {delivered.meters} m that was delivered."
      )
    }

    @redyed[label] = Redyed { shade, meters, times_measured: times_measured + 1 }
  }

  @record(:measured_redyed(readings), stamp)
}

pub fn Order.ship(edit self, labels: [Text], stamp: Stamp) {
  // These are what the proofs of `State.rules` need to know.
  claim identical(self, Order {
    ..old self,
    departed: @departed,
    shipments_made: @shipments_made,
    history: @history,
  })

  claim if succeeds {
    @history.size == old @history.size + 1
      and (old @history).is_prefix_of(@history)
      and @history[old @history.size]
        is Event { stamp: signed, what: :shipped(_, _), address: none }
      and signed == stamp
  }

  claim if succeeds { redyeing_rules.rolls_leave_once(old self, self) }
  claim if succeeds { redyeing_rules.writes_nothing_off(old self, self) }
  claim if succeeds { redyeing_rules.departures_are_told_truly(old self, self) }
  claim if succeeds and redyeing_rules.shipped_rolls_match(old self) {
    redyeing_rules.shipped_rolls_match(self)
  }

  going = @shipment_of(labels)
  @shipments_made += 1
  mark_shipped(edit @departed, going, @shipments_made)
  @record(:shipped(@shipments_made, going), stamp)
}

// Returns those rolls with their latest shades and lengths, if they may go together.
fn Order.shipment_of(self, labels: [Text]) -> List<Roll> {
  claim if succeeds { not result.is_empty() and are_within_spread(result, @limits) }
  claim if succeeds {
    every roll: Roll {
      result.has(roll) == (@passing_rolls().has(roll) and labels.has(roll.label))
    }
  }

  range = @passing_range()
  for label in labels {
    match @finding(@roll_at_dye_house(label), range) {
      :unmeasured =>
        fail calls.invalid("Roll {label} hasn't been measured since it was checked in.")
      :off_shade => fail calls.invalid("Roll {label} doesn't pass, so nothing was shipped.")
      :passes => {}
    }
  }

  going = @passing_rolls().filter(roll => labels.has(roll.label))
  (some(darkest), some(lightest)) = (going.min_by(shade_of), going.max_by(shade_of))
    else fail calls.invalid("Choose at least one roll to ship.")
  if shade_of(lightest) - shade_of(darkest) > @limits.spread {
    fail calls.invalid(
      "Rolls {darkest.label} and {lightest.label} differ by more than the allowed spread, so nothing was shipped."
    )
  }

  going
}

spec fn are_within_spread(going: [Roll], limits: Limits) -> Bool {
  every roll in going {
    every other in going {
      if roll.shade is some(shade) and other.shade is some(other_shade) {
        shade - other_shade <= limits.spread
      }
    }
  }
}

fn shade_of(roll: Roll) -> Int {
  roll.shade else panic("a roll that passes has been measured")
}

fn mark_shipped(edit departed: Map<Text, Departure>, going: [Roll], shipment: Int) {
  claim every label: Text {
    departed.get(label)
      == if any roll in going { roll.label == label } {
        some(Departure.shipped(shipment))
      } else {
        (old departed).get(label)
      }
  }

  for done, roll in going {
    invariant every label: Text {
      departed.get(label)
        == if any gone in going[..done] { gone.label == label } {
          some(Departure.shipped(shipment))
        } else {
          (old departed).get(label)
        }
    }

    departed[roll.label] = :shipped(shipment)
  }
}

pub fn Order.write_off(edit self, label: Text, reason: Message, stamp: Stamp) {
  delivered = @roll_at_dye_house(label)
  @departed[label] = :written_off
  @record(:wrote_off(label, delivered.meters, reason), stamp)
}
