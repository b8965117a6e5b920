import server/private_rows { Private }
import ../../share/packing_list
import ../../share/rolls { Label, Limits }
import ../order { Happening, RollChange }
import ./breaking { broken_rule, recorded, try_edit, with_lines }
import ./sample_orders { measured_order, new_order }

test "only staff can change an order's rolls, measurements or limits" {
  var changed = new_order()
  if each(true, false) { changed.rolls[0].shade = 9 } else { changed.limits.spread = 0 }
  expect broken_rule("mia", :manager, new_order(), with_lines("mia", new_order(), changed)) is none
  expect broken_rule("ann", :customer, new_order(), recorded("ann", changed))
    == "only staff can change an order's rolls, measurements or limits"
  expect broken_rule("tom", :technician, new_order(), measured_order()) is none
}

test "only a manager corrects an order's fabric, limits or packing list" {
  var changed = new_order()
  match each(0..7) {
    0 => changed.fabric.shade_name = "Black"
    1 => changed.limits.distance = 9
    2 => changed.limits.spread = 0
    3 => changed.rolls[2].meters = 4
    4 => changed.rolls[2].label = "Z"
    5 => changed.rolls.push(Roll { label: "Z", meters: 4 })
    else => _ = changed.rolls.pop()
  }

  expect broken_rule("mia", :manager, new_order(), with_lines("mia", new_order(), changed)) is none
  expect broken_rule("tom", :technician, new_order(), recorded("tom", changed))
    == "only a manager corrects an order's fabric, limits or packing list"
}

const terms_told = "the history tells of each change to the limits or a roll"

test "the history tells of a change to the limits" {
  (was, wider) = (measured_order(), Limits { distance: 6, spread: 8 })
  what: Happening =
    each(:changed_fabric, :changed_limits(wider, wider), :changed_limits(was.limits, was.limits))
  expect broken_rule("mia", :admin, was, recorded("mia", Order { ..was, limits: wider }, what))
    == terms_told
}

test "the history names each roll that's added, removed or given another length" {
  var now = new_order()
  now.rolls = packing_list.read("A 60\nB 50\nD 25")
  var changes: List<RollChange> = [:resized("A", 40, 60), :removed("C", 45), :added("D", 25)]
  expect broken_rule(
    "mia",
    :admin,
    new_order(),
    recorded("mia", now, :corrected_rolls(135, 135, changes)),
  ) is none
  _ = changes.remove(each(0..3))
  what: Happening = each(:changed_rolls(135, 135), :corrected_rolls(135, 135, changes))
  expect broken_rule("mia", :admin, new_order(), recorded("mia", now, what)) == terms_told
}

test "a roll that's still listed keeps its measurement" {
  (was, label) = (measured_order(), each("A", "a", "A\u{a0}"))
  var now = measured_order()
  now.rolls[0].label = Label.of(label) else never
  match each(0..3) {
    0 => now.rolls[0].shade = none
    1 => now.rolls[0].shade = was.rolls[1].shade
    else => now.rolls[0].times_measured = 0
  }

  what: Happening = :corrected_rolls(135, 135, roll_changes(was.rolls, now.rolls))
  expect broken_rule("mia", :admin, was, recorded("mia", now, what))
    == "a roll that's still listed keeps its measurement"
}

test "each of an order's rolls has its own label" {
  rule = "each of an order's rolls has its own label"
  var twins = new_order()
  twins.rolls[each(1, 2)].label = "A"
  expect broken_rule("mia", :admin, new_order(), with_lines("mia", new_order(), twins)) == rule
  expect try_edit(
    "tom",
    :technician,
    new_order(),
    db => db.orders.put("N-2", Private("alder", twins)),
  ) == rule
}

test "the history tells of a complaint or a measurement" {
  var changed = recorded("tom", new_order())
  if each(true, false) { changed.complaint = "It's patchy." } else { changed.rolls[0].shade = 1 }
  expect broken_rule("tom", :technician, new_order(), changed)
    == "the history tells of a complaint or a measurement"
}
