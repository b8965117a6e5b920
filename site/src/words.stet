// How figures are written on every screen.
import locale
import ../../share/matching { Band }
import ../../share/rolls { Meters, Roll, total_meters }

// The space doesn't break, so the unit stays with its number.
pub fn meters(length: Meters) -> Text { "{locale.number(length, decimals: 1)}\u{a0}m" }

pub fn rolls_and_meters(group: [Roll]) -> Text {
  "{group.size.with_noun("roll", "rolls")}, {meters(total_meters(group))}"
}

// A measurement always has its sign.
pub fn signed(shade: Int) -> Text {
  if shade > 0 { "+{shade}" } else if shade < 0 { "−{-shade}" } else { "0" }
}

// As in "C at +2 (38.0 m)".
pub fn measured_roll(label: Str, shade: Int, length: Meters) -> Text {
  "{label} at {signed(shade)} ({meters(length)})"
}

// As in "−1 to +3".
pub fn range(band: Band) -> Text {
  (from, to) = (signed(band.darkest), signed(band.lightest))
  if from == to { from } else { "{from} to {to}" }
}

// As in "rolls A, B, and F".
pub fn labels(listed: [Text]) -> Text {
  "{if listed.size == 1 { "roll" } else { "rolls" }} {locale.list(listed)}"
}
