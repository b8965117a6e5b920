// What has been measured of an order's rolls, and what's left to save of a sheet that arrives late.
part of order

pub fn Order.measurements(self) -> Measurements {
  var by_key = Map<Text, List<Measurement>>()
  for line in @history {
    if line.what is :measured(readings) {
      for Reading { label, shade, .. } in readings {
        by_key.get_or_insert(same_roll.key_of(label), []).push(Measurement { shade })
      }
    } else if line.what is :measured_redyed(readings) {
      for RedyedReading { label, shade, meters, .. } in readings {
        by_key.get_or_insert(same_roll.key_of(label), []).push(Measurement { shade, meters })
      }
    }
  }

  var by_label = Map<Text, List<Measurement>>()
  for roll in @rolls {
    taken = by_key.get(same_roll.key_of(roll.label)) else continue

    // Any before these were of a roll with this label that has been removed.
    by_label[roll.label] = taken[taken.size - @latest(roll).times_measured..]
  }

  Measurements { by_label }
}

// The readings get their rolls' labels as they're spelled now. See `left_to_save` for the rest.
pub fn Order.unsaved(self, readings: [Reading]) -> List<Reading>? {
  (keys, saved) = (same_roll.keys_of(@rolls), @measurements())
  respelled = readings.map(reading => {
    at = same_roll.position_of(reading.label, keys) else return reading
    Reading { ..reading, label: @rolls[at].label }
  })

  left_to_save(respelled, reading => {
    saved.has_since(reading.label, reading.times_measured, Measurement { shade: reading.shade })
  })
}

// A label can't be respelled once an offer is accepted.
pub fn Order.unsaved_redyed(self, readings: [RedyedReading]) -> List<RedyedReading>? {
  saved = @measurements()
  left_to_save(readings, reading => {
    RedyedReading { label, shade, meters, times_measured } = reading
    saved.has_since(label, times_measured, Measurement { shade, meters })
  })
}

// Leaves out the readings that have been saved since they were typed. It's none if that's all of
// them, and the save then succeeds with nothing to do. A sheet that was sent blank gives an empty
// list instead, which goes on to be refused.
fn left_to_save<R: Copy + Owned>(sent: [R], is_saved: fn(R) -> Bool) -> List<R>? {
  left = sent.filter(reading => not is_saved(reading))
  if left.is_empty() and not sent.is_empty() { none } else { left }
}
