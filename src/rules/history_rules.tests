import server/private_rows { Private }
import ./breaking { broken_rule, recorded, try_edit, with_lines }
import ./sample_orders { by, measured_order, new_order }

test "an order's history is never rewritten" {
  var changed = measured_order()
  if each(true, false) { _ = changed.history.pop() } else { changed.history[0].stamp.by = "mia" }
  expect broken_rule("mia", :admin, measured_order(), changed)
    == "an order's history is never rewritten"
}

test "every change to an order adds to its history" {
  var changed = measured_order()
  match each(0..4) {
    0 => changed.rolls[0].shade = 9
    1 => changed.limits.distance = 9
    2 => changed.fabric.color = "#000000"
    else => changed.complaint = "It's patchy."
  }

  expect broken_rule("mia", :admin, measured_order(), changed)
    == "every change to an order adds to its history"
  expect broken_rule("mia", :admin, measured_order(), with_lines("mia", measured_order(), changed))
    is none
}

test "the history says who made each change, and when" {
  rule = "the history says who made each change, and when"
  forged = each(by("tom"), Stamp { by: "mia", at: Moment.epoch() + 1s })
  var changed = recorded("mia", recorded("mia", new_order()))
  changed.history[each(1, 2)].stamp = forged
  expect broken_rule("mia", :admin, new_order(), changed) == rule

  entered = Order { ..new_order(), history: each([], [Event { stamp: forged, what: :entered }]) }
  expect try_edit("mia", :admin, new_order(), db => db.orders.put("N-2", Private("alder", entered)))
    == rule
}
