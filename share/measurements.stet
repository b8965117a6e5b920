// Tells whether a typed number has been saved since it was typed. The sheets then drop it, and so
// does the server if it was already on its way.
import ./rolls { Length, Shade }

// Only a redyed roll's has a length.
pub data Measurement { shade: Shade, meters: Length? = none }

// Every measurement of each of an order's rolls, by its label and oldest first.
pub data Measurements { by_label: Map<Text, List<Measurement>> }

// `times_measured` is how many the roll had when the number was typed.
pub fn Measurements.has_since(self, label: Str, times_measured: Int, typed: Measurement) -> Bool {
  claim result
    == (@by_label.get(label) is some(taken)
      and any at in 0..taken.size { at >= times_measured and taken[at] == typed })

  @by_label.get(label)?.find_last_where(saved => saved == typed) is some(at)
    and at >= times_measured
}
