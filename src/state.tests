// These tests break each rule in `State.rules` on purpose.
import ../share/packing_list
import ../share/rolls { Label, Limits, Roll }
import ./order { Event, Happening, RollChange, Stamp, roll_changes }
import ./rules/breaking { broken_rule, is_allowed, recorded, try_edit, with_lines }
import ./rules/sample_orders { by, measured_order, new_order, offered_order }

test "only a manager can set someone else's name" {
  expect is_allowed("ann", :customer, db => db.names.put("ann", "Ann"))
  expect not is_allowed("tom", each(:customer, :technician), db => db.names.put("ann", "Ann"))
  expect is_allowed("mia", :manager, db => db.names.put("ann", "Ann"))
}

test "only a manager can add or rename a customer" {
  company = Company { name: "Birch" }
  expect is_allowed("mia", :manager, db => db.companies.put("birch", company))
  expect not is_allowed("tom", :technician, db => db.companies.put("birch", company))
}

test "only a manager says who works for a customer" {
  expect is_allowed("mia", :manager, db => db.employers.put("ann", "birch"))
  expect not is_allowed("ann", each(:customer, :technician), db => db.employers.put("ann", "birch"))
}

test "an order never moves to another customer" {
  expect not is_allowed("mia", :admin, db => db.orders.put("N-1", Private("birch", new_order())))
}

test "an order's history is never rewritten" {
  var changed = measured_order()
  if each(true, false) { _ = changed.history.pop() } else { changed.history[0].stamp.by = "mia" }
  expect broken_rule("mia", :admin, measured_order(), changed)
    == "an order's history is never rewritten"
}

test "every change to an order adds to its history" {
  var changed = measured_order()
  match each(0..4) {
    0 => changed.rolls[0].shade = 9
    1 => changed.limits.distance = 9
    2 => changed.fabric.color = "#000000"
    else => changed.complaint = "It's patchy."
  }

  expect broken_rule("mia", :admin, measured_order(), changed)
    == "every change to an order adds to its history"
  expect broken_rule("mia", :admin, measured_order(), with_lines("mia", measured_order(), changed))
    is none
}

test "the history says who made each change, and when" {
  rule = "the history says who made each change, and when"
  forged = each(by("tom"), Stamp { by: "mia", at: Moment.epoch() + 1s })
  var changed = recorded("mia", recorded("mia", new_order()))
  changed.history[each(1, 2)].stamp = forged
  expect broken_rule("mia", :admin, new_order(), changed) == rule

  entered = Order { ..new_order(), history: each([], [Event { stamp: forged, what: :entered }]) }
  expect try_edit("mia", :admin, new_order(), db => db.orders.put("N-2", Private("alder", entered)))
    == rule
}

const terms_told = "the history tells of each change to the limits or a roll"

test "the history tells of a change to the limits" {
  (was, wider) = (measured_order(), Limits { distance: 6, spread: 8 })
  what: Happening =
    each(:changed_fabric, :changed_limits(wider, wider), :changed_limits(was.limits, was.limits))
  expect broken_rule("mia", :admin, was, recorded("mia", Order { ..was, limits: wider }, what))
    == terms_told
}

test "the history names each roll that's added, removed or given another length" {
  var now = new_order()
  now.rolls = packing_list.read("A 60\nB 50\nD 25")
  var changes: List<RollChange> = [:resized("A", 40, 60), :removed("C", 45), :added("D", 25)]
  expect broken_rule(
    "mia",
    :admin,
    new_order(),
    recorded("mia", now, :corrected_rolls(135, 135, changes)),
  ) is none
  _ = changes.remove(each(0..3))
  what: Happening = each(:changed_rolls(135, 135), :corrected_rolls(135, 135, changes))
  expect broken_rule("mia", :admin, new_order(), recorded("mia", now, what)) == terms_told
}

test "a roll that's still listed keeps its measurement" {
  (was, label) = (measured_order(), each("A", "a", "A\u{a0}"))
  var now = measured_order()
  now.rolls[0].label = Label.of(label) else never
  match each(0..3) {
    0 => now.rolls[0].shade = none
    1 => now.rolls[0].shade = was.rolls[1].shade
    else => now.rolls[0].times_measured = 0
  }

  what: Happening = :corrected_rolls(135, 135, roll_changes(was.rolls, now.rolls))
  expect broken_rule("mia", :admin, was, recorded("mia", now, what))
    == "a roll that's still listed keeps its measurement"
}

test "the history tells of a complaint or a measurement" {
  var changed = recorded("tom", new_order())
  if each(true, false) { changed.complaint = "It's patchy." } else { changed.rolls[0].shade = 1 }
  expect broken_rule("tom", :technician, new_order(), changed)
    == "the history tells of a complaint or a measurement"
}

test "an offer lists a correction from before rolls were named" {
  old_line: Happening = :changed_rolls(135, 90)
  expect recorded("mia", measured_order(), old_line).changed_terms().map(line => line.what)
    == [old_line]
}

test "only staff can change an order's rolls, measurements or limits" {
  var changed = new_order()
  if each(true, false) { changed.rolls[0].shade = 9 } else { changed.limits.spread = 0 }
  expect broken_rule("mia", :manager, new_order(), with_lines("mia", new_order(), changed)) is none
  expect broken_rule("ann", :customer, new_order(), recorded("ann", changed))
    == "only staff can change an order's rolls, measurements or limits"
  expect broken_rule("tom", :technician, new_order(), measured_order()) is none
}

test "only a manager corrects an order's fabric, limits or packing list" {
  var changed = new_order()
  match each(0..7) {
    0 => changed.fabric.shade_name = "Black"
    1 => changed.limits.distance = 9
    2 => changed.limits.spread = 0
    3 => changed.rolls[2].meters = 4
    4 => changed.rolls[2].label = "Z"
    5 => changed.rolls.push(Roll { label: "Z", meters: 4 })
    else => _ = changed.rolls.pop()
  }

  expect broken_rule("mia", :manager, new_order(), with_lines("mia", new_order(), changed)) is none
  expect broken_rule("tom", :technician, new_order(), recorded("tom", changed))
    == "only a manager corrects an order's fabric, limits or packing list"
}

test "each of an order's rolls has its own label" {
  rule = "each of an order's rolls has its own label"
  var twins = new_order()
  twins.rolls[each(1, 2)].label = "A"
  expect broken_rule("mia", :admin, new_order(), with_lines("mia", new_order(), twins)) == rule
  expect try_edit(
    "tom",
    :technician,
    new_order(),
    db => db.orders.put("N-2", Private("alder", twins)),
  ) == rule
}

fn complained_of(user_id: Str) -> Order {
  var order = new_order()
  order.complain("It's patchy.", by(user_id))
  order
}

test "a customer changes only their own orders" {
  expect broken_rule("ann", :customer, new_order(), complained_of("ann")) is none
  expect broken_rule("tom", :technician, new_order(), complained_of("tom")) is none
  outsider = each("bo", "someone with no company")
  expect broken_rule(outsider, :customer, new_order(), complained_of(outsider))
    == "a customer changes only their own orders"
}

test "a complaint is never removed or reworded" {
  was = complained_of("ann")
  now = recorded("mia", Order { ..was, complaint: each(none, some("All is well.")) })
  expect broken_rule("mia", :admin, was, now) == "a complaint is never removed or reworded"
}

test "only staff write notes" {
  note = Private(dye_house, Note { text: "Jet 3 ran cold.", stamp: by("tom") })
  expect is_allowed("tom", :technician, db => db.notes.put(("N-1", "1"), note))
  expect not is_allowed("ann", :customer, db => db.notes.put(("N-1", "1"), note))
}

test "a note is never edited, and goes only with its order" {
  var before = State {}, tx = saved_state.fake_tx("mia", Moment.epoch(), Role.admin.rank())
  before.orders.put("N-1", Private("alder", new_order()))
  before.notes.put(("N-1", "1"), Private(dye_house, Note {
    text: "Jet 3 ran cold.",
    stamp: by("mia"),
  }))

  var after = copy before
  is_order_deleted = each(true, false)
  if is_order_deleted { after.orders.remove("N-1") }
  is_note_deleted = each(true, false)
  if is_note_deleted {
    after.notes.remove(("N-1", "1"))
  } else {
    after.notes.put(("N-1", "1"), Private(dye_house, Note {
      text: "All was well.",
      stamp: by("mia"),
    }))
  }

  saved_state.run_rules(before, after, edit tx)
  expect (tx.broken_rule is none) == (is_order_deleted and is_note_deleted)
}

test "staff enter orders, and a manager deletes one only before its first offer" {
  expect is_allowed("tom", :technician, db => db.orders.put("N-2", Private("alder", new_order())))
  expect not is_allowed("ann", :customer, db => db.orders.put("N-2", Private("alder", new_order())))
  expect is_allowed("mia", :manager, db => db.orders.remove("N-1"))
  expect not is_allowed("tom", :technician, db => db.orders.remove("N-1"))
  withdrawn = Order { ..offered_order(), offer: none }
  expect try_edit("mia", :admin, withdrawn, db => db.orders.remove("N-1")) is not none
}
