import server/private_rows { Private }
import ../../share/rolls { Length, Limits, Roll }
import ../order { Redyed }
import ./breaking { broken_by, broken_rule, recorded, try_edit }
import ./sample_orders { new_order, redyed_order, remeasured, shipped_a, wrote_off_c }

test "only staff measure or ship a redyed roll, and only a manager writes one off" {
  rule = "only staff measure or ship a redyed roll, and only a manager writes one off"
  (was, now) = (redyed_order(), each(remeasured(redyed_order(), "C", 1, "ann"), shipped_a("ann")))
  expect broken_rule("ann", :technician, was, now) is none
  expect broken_rule("ann", :customer, was, now) == rule
  expect broken_rule("tom", :technician, was, wrote_off_c("tom")) == rule
  expect broken_rule("tom", :manager, was, wrote_off_c("tom")) is none

  entered = each(
    Order { ..new_order(), redyed: was.redyed },
    Order { ..new_order(), was_settled_at_check_in: true },
  )
  expect try_edit("tom", :technician, was, db => db.orders.put("N-2", Private("alder", entered)))
    == rule
}

test "only a roll at the dye house is measured again, at no more than its delivered length" {
  rule = "only a roll at the dye house is measured again, at no more than its delivered length"
  (label, meters) =
    each(("K", Length(30)), ("D", Length(30)), ("A", Length(30)), ("C", Length(38.1)))
  var now = recorded("mia", shipped_a()), forgotten = recorded("mia", shipped_a())
  now.redyed[label] = Redyed { shade: 2, meters, times_measured: 3 }
  _ = forgotten.redyed.swap_remove("B")
  expect broken_by(shipped_a(), now) == rule and broken_by(shipped_a(), forgotten) == rule
}

test "only a roll at the dye house is shipped or written off, and that's final" {
  rule = "only a roll at the dye house is shipped or written off, and that's final"
  var now = recorded("mia", shipped_a()), taken_back = recorded("mia", shipped_a())
  now.departed[each("K", "D", "A")] = each(:written_off, :shipped(2))
  taken_back.departed.clear()
  expect broken_by(shipped_a(), now) == rule and broken_by(shipped_a(), taken_back) == rule
}

const told_truly = "the history tells of shipments and write-offs as they were"

test "the history tells of a shipment as it was" {
  var now = shipped_a()
  last = now.history.size - 1
  :shipped(_, rolls) = copy now.history[last].what else never
  now.history[last].what = each(
    :changed_fabric,
    :shipped(2, rolls),
    :shipped(1, []),
    :shipped(1, [Roll { ..rolls[0], shade: 1 }]),
    :shipped(1, [Roll { ..rolls[0], meters: 40 }]),
    :shipped(1, rolls + [Roll { ..rolls[0], label: "B", shade: -1 }]),
  )
  expect broken_by(redyed_order(), now) == told_truly
  expect broken_by(redyed_order(), recorded("mia", Order { ..redyed_order(), shipments_made: 1 }))
    == told_truly
}

test "the history tells of a write-off as it was, and only once" {
  var now = wrote_off_c()
  last = now.history.size - 1
  expect broken_by(now, recorded("mia", now, now.history[last].what)) == told_truly
  now.history[last].what =
    each(:changed_fabric, :wrote_off("B", 42.5, "No."), :wrote_off("C", 30, "No."))
  expect broken_by(redyed_order(), now) == told_truly
}

// Ships B without asking whether it passes.
fn with_b_forced_out(take order: Order) -> Order {
  order.shipments_made += 1
  order.departed["B"] = :shipped(order.shipments_made)
  recorded("mia", order, :shipped(order.shipments_made, [order.latest(order.rolls[2])]))
}

test "a shipped roll matches all that the customer holds" {
  rule = "a shipped roll matches all that the customer holds"
  expect broken_by(redyed_order(), with_b_forced_out(redyed_order())) is none
  was = each(
    shipped_a(),                         // B is too far from A,
    remeasured(redyed_order(), "B", 4),  // or from K,
    // or from the approved shade.
    Order { ..remeasured(redyed_order(), "B", 2), limits: Limits { distance: 1, spread: 2 } },
  )
  expect broken_by(was, with_b_forced_out(was)) == rule
}
