import ./rolls { Length, Shade, total_meters }

// Each pair is a roll's shade and its length. The rolls are labeled 1, 2, 3 and so on.
fn measured(pairs: [(Shade, Length)]) -> List<Roll> {
  List.filled_by(pairs.size, i => Roll { label: "{i + 1}", shade: pairs[i].0, meters: pairs[i].1 })
}

fn kept_labels(pairs: [(Shade, Length)], limits: Limits) -> Text {
  order = measured(pairs)
  best_band(order, limits).kept(order).map(roll => Text(roll.label)).join(" ")
}

const usual = Limits { distance: 4, spread: 2 }

test "one long roll is kept in place of three short ones" {
  expect kept_labels([(-3, 20), (-3, 20), (3, 60.1), (-2, 20)], usual) == "3"
}

test "a roll that's exactly at a limit stays, and one that's a step past it doesn't" {
  expect kept_labels([(4, 50), (5, 90), (2, 50), (1, 10)], usual) == "1 3"
  expect kept_labels([(-4, 50), (-5, 90), (-2, 50), (-1, 10)], usual) == "1 3"
}

test "a roll of just the approved shade comes back if the rest are too far from it" {
  expect kept_labels([(0, 50), (3, 50), (4, 50)], usual) == "2 3"
}

test "nothing stays if every roll is too far off, however well they match each other" {
  expect kept_labels([(5, 50), (5, 50)], usual) == ""
  expect kept_labels([], usual) == ""
}

test "limits of zero keep only rolls that are exact" {
  expect kept_labels([(0, 10), (1, 50), (0, 10)], Limits { distance: 0, spread: 9 }) == "1 3"
  expect kept_labels([(0, 10), (1, 50), (0, 10)], Limits { distance: 9, spread: 0 }) == "2"
}

test "a tie goes to more rolls, then to the closer ones, and then to the darker" {
  expect kept_labels([(0, 50), (4, 25), (4, 25)], usual) == "2 3"
  expect kept_labels([(-4, 50), (1, 50)], usual) == "2"
  expect kept_labels([(2, 50), (-2, 50)], usual) == "2"
}

type Near = Int where -6 <= it <= 6
type Short = Int where 1 <= it <= 3
type Tight = Int where 0 <= it <= 5

// Small numbers make for many ties, and for many rolls that are at a limit.
fn small_order(drawn: [(Near, Short)]) -> List<Roll> {
  measured(drawn[..min(drawn.size, 8)].map(((shade, n)) => (Shade(shade), Length(Meters.units(n)))))
}

// Tries every group there is.
fn most_meters(order: [Roll], limits: Limits) -> Meters {
  var most: Meters = 0
  for choice in 0..(1 << order.size) {
    var group = List<Roll>()
    for i, roll in order {
      if (choice >> i) & 1 == 1 { group.push(roll) }
    }

    shades = group.filter_map(roll => roll.shade)
    is_allowed =
      shades.all(a => a.abs() <= limits.distance and shades.all(b => a - b <= limits.spread))
    if is_allowed { most = max(most, total_meters(group)) }
  }

  most
}

test "it keeps as many meters as trying every group does" (
  drawn: List<(Near, Short)>,
  distance: Tight,
  spread: Tight,
) {
  (order, limits) = (small_order(drawn), Limits { distance, spread })
  expect total_meters(best_band(order, limits).kept(order)) == most_meters(order, limits)
}

test "the order of the packing list makes no difference" (
  drawn: List<(Near, Short)>,
  distance: Tight,
  spread: Tight,
) {
  (order, limits) = (small_order(drawn), Limits { distance, spread })
  expect best_band(order.reversed(), limits).kept(order) == best_band(order, limits).kept(order)
}
