// These tests break each rule in `State.rules` on purpose.
import ../share/matching { Band }
import ../share/packing_list
import ../share/rolls { Label, Limits, Roll }
import ./order { Event, Happening, Offer, OfferRecord, RollChange, Stamp, roll_changes }
import ./rules/breaking { broken_rule, is_allowed, recorded, try_edit, with_lines }
import ./rules/sample_orders {
  accepted_order, by, disputed_order, measured_order, new_order, no_address, offered_order,
}

test "only a manager can set someone else's name" {
  expect is_allowed("ann", :customer, db => db.names.put("ann", "Ann"))
  expect not is_allowed("tom", each(:customer, :technician), db => db.names.put("ann", "Ann"))
  expect is_allowed("mia", :manager, db => db.names.put("ann", "Ann"))
}

test "only a manager can add or rename a customer" {
  company = Company { name: "Birch" }
  expect is_allowed("mia", :manager, db => db.companies.put("birch", company))
  expect not is_allowed("tom", :technician, db => db.companies.put("birch", company))
}

test "only a manager says who works for a customer" {
  expect is_allowed("mia", :manager, db => db.employers.put("ann", "birch"))
  expect not is_allowed("ann", each(:customer, :technician), db => db.employers.put("ann", "birch"))
}

test "an order never moves to another customer" {
  expect not is_allowed("mia", :admin, db => db.orders.put("N-1", Private("birch", new_order())))
}

test "an order's history is never rewritten" {
  var changed = measured_order()
  if each(true, false) { _ = changed.history.pop() } else { changed.history[0].stamp.by = "mia" }
  expect broken_rule("mia", :admin, measured_order(), changed)
    == "an order's history is never rewritten"
}

test "every change to an order adds to its history" {
  var changed = measured_order()
  match each(0..4) {
    0 => changed.rolls[0].shade = 9
    1 => changed.limits.distance = 9
    2 => changed.fabric.color = "#000000"
    else => changed.complaint = "It's patchy."
  }

  expect broken_rule("mia", :admin, measured_order(), changed)
    == "every change to an order adds to its history"
  expect broken_rule("mia", :admin, measured_order(), with_lines("mia", measured_order(), changed))
    is none
}

test "the history says who made each change, and when" {
  rule = "the history says who made each change, and when"
  forged = each(by("tom"), Stamp { by: "mia", at: Moment.epoch() + 1s })
  var changed = recorded("mia", recorded("mia", new_order()))
  changed.history[each(1, 2)].stamp = forged
  expect broken_rule("mia", :admin, new_order(), changed) == rule

  entered = Order { ..new_order(), history: each([], [Event { stamp: forged, what: :entered }]) }
  expect try_edit("mia", :admin, new_order(), db => db.orders.put("N-2", Private("alder", entered)))
    == rule
}

const told_truly = "the history tells of offers and answers as they were"

test "the history tells of no answer, withdrawal or measurement that didn't happen" {
  what: Happening =
    each(:accepted(1), :disputed(1, "No."), :withdrew(1), :canceled(1), :measured([]))
  expect broken_rule("mia", :admin, offered_order(), recorded("mia", offered_order(), what))
    == told_truly
}

test "the history doesn't tell of an offer or an answer twice, or of one that wasn't there" {
  was = each(offered_order(), accepted_order(), disputed_order())
  again = was.history[was.history.size - 1].what
  expect broken_rule("mia", :admin, was, recorded("mia", was, again)) == told_truly
  expect broken_rule("mia", :admin, new_order(), recorded("mia", new_order(), :withdrew(1)))
    == told_truly
}

test "the history tells of an answer as it was given" {
  var answered = each(accepted_order(), disputed_order())
  answered.history[3].what =
    each(:changed_fabric, :accepted(2), :disputed(2, "A looks fine."), :disputed(1, "Other words."))
  expect broken_rule("ann", :customer, offered_order(), answered) == told_truly
}

test "the history tells of an offer as it was made" {
  var offered = offered_order()
  :offered(told) = copy offered.history[2].what else never
  offered.history[2].what = :offered(
    each(
      OfferRecord { ..told, number: 2 },
      OfferRecord { ..told, returned: ["A", "B"] },
      OfferRecord { ..told, message: "We'll pay for all of it." },
    )
  )
  expect broken_rule("mia", :manager, measured_order(), offered) == told_truly
}

const terms_told = "the history tells of each change to the limits or a roll"

test "the history tells of a change to the limits" {
  (was, wider) = (measured_order(), Limits { distance: 6, spread: 8 })
  what: Happening =
    each(:changed_fabric, :changed_limits(wider, wider), :changed_limits(was.limits, was.limits))
  expect broken_rule("mia", :admin, was, recorded("mia", Order { ..was, limits: wider }, what))
    == terms_told
}

test "the history names each roll that's added, removed or given another length" {
  var now = new_order()
  now.rolls = packing_list.read("A 60\nB 50\nD 25")
  var changes: List<RollChange> = [:resized("A", 40, 60), :removed("C", 45), :added("D", 25)]
  expect broken_rule(
    "mia",
    :admin,
    new_order(),
    recorded("mia", now, :corrected_rolls(135, 135, changes)),
  ) is none
  _ = changes.remove(each(0..3))
  what: Happening = each(:changed_rolls(135, 135), :corrected_rolls(135, 135, changes))
  expect broken_rule("mia", :admin, new_order(), recorded("mia", now, what)) == terms_told
}

test "a roll that's still listed keeps its measurement" {
  (was, label) = (measured_order(), each("A", "a", "A\u{a0}"))
  var now = measured_order()
  now.rolls[0].label = Label.of(label) else never
  match each(0..3) {
    0 => now.rolls[0].shade = none
    1 => now.rolls[0].shade = was.rolls[1].shade
    else => now.rolls[0].times_measured = 0
  }

  what: Happening = :corrected_rolls(135, 135, roll_changes(was.rolls, now.rolls))
  expect broken_rule("mia", :admin, was, recorded("mia", now, what))
    == "a roll that's still listed keeps its measurement"
}

test "the history tells of a complaint or a measurement" {
  var changed = recorded("tom", new_order())
  if each(true, false) { changed.complaint = "It's patchy." } else { changed.rolls[0].shade = 1 }
  expect broken_rule("tom", :technician, new_order(), changed)
    == "the history tells of a complaint or a measurement"
}

test "an offer lists a correction from before rolls were named" {
  old_line: Happening = :changed_rolls(135, 90)
  expect recorded("mia", measured_order(), old_line).changed_terms().map(line => line.what)
    == [old_line]
}

test "an answer's line has its account's address, and no other has one" {
  rule = "an answer's line has its account's address, and no other has one"
  var answered = each(accepted_order(), disputed_order())
  expect not order_rules.only_answers_give("ann@example.com", answered.history)
  answered.history[3].address = "ann@example.com"
  expect order_rules.only_answers_give("ann@example.com", answered.history)
  expect broken_rule("ann", :customer, offered_order(), answered) == rule

  var offered = offered_order(), entered = new_order()
  offered.history[2].address = "mia@example.com"
  entered.history[0].address = "tom@example.com"
  expect not order_rules.only_answers_give("mia@example.com", offered.history)
  expect broken_rule("mia", :manager, measured_order(), offered) == rule
  expect try_edit(
    "tom",
    :technician,
    new_order(),
    db => db.orders.put("N-2", Private("alder", entered)),
  ) == rule
}

test "only staff can change an order's rolls, measurements or limits" {
  var changed = new_order()
  if each(true, false) { changed.rolls[0].shade = 9 } else { changed.limits.spread = 0 }
  expect broken_rule("mia", :manager, new_order(), with_lines("mia", new_order(), changed)) is none
  expect broken_rule("ann", :customer, new_order(), recorded("ann", changed))
    == "only staff can change an order's rolls, measurements or limits"
  expect broken_rule("tom", :technician, new_order(), measured_order()) is none
}

test "only a manager corrects an order's fabric, limits or packing list" {
  var changed = new_order()
  match each(0..7) {
    0 => changed.fabric.shade_name = "Black"
    1 => changed.limits.distance = 9
    2 => changed.limits.spread = 0
    3 => changed.rolls[2].meters = 4
    4 => changed.rolls[2].label = "Z"
    5 => changed.rolls.push(Roll { label: "Z", meters: 4 })
    else => _ = changed.rolls.pop()
  }

  expect broken_rule("mia", :manager, new_order(), with_lines("mia", new_order(), changed)) is none
  expect broken_rule("tom", :technician, new_order(), recorded("tom", changed))
    == "only a manager corrects an order's fabric, limits or packing list"
}

test "each of an order's rolls has its own label" {
  rule = "each of an order's rolls has its own label"
  var twins = new_order()
  twins.rolls[each(1, 2)].label = "A"
  expect broken_rule("mia", :admin, new_order(), with_lines("mia", new_order(), twins)) == rule
  expect try_edit(
    "tom",
    :technician,
    new_order(),
    db => db.orders.put("N-2", Private("alder", twins)),
  ) == rule
}

fn complained_of(user_id: Str) -> Order {
  var order = new_order()
  order.complain("It's patchy.", by(user_id))
  order
}

test "a customer changes only their own orders" {
  expect broken_rule("ann", :customer, new_order(), complained_of("ann")) is none
  expect broken_rule("tom", :technician, new_order(), complained_of("tom")) is none
  outsider = each("bo", "someone with no company")
  expect broken_rule(outsider, :customer, new_order(), complained_of(outsider))
    == "a customer changes only their own orders"
}

test "a complaint is never removed or reworded" {
  was = complained_of("ann")
  now = recorded("mia", Order { ..was, complaint: each(none, some("All is well.")) })
  expect broken_rule("mia", :admin, was, now) == "a complaint is never removed or reworded"
}

test "only a manager makes or withdraws an offer" {
  withdrawn = recorded("mia", Order { ..offered_order(), offer: none }, :withdrew(1))
  (was, now) = each((measured_order(), offered_order()), (offered_order(), withdrawn))
  expect broken_rule("mia", :manager, was, now) is none
  expect broken_rule("ann", each(:customer, :technician), was, now)
    == "only a manager makes or withdraws an offer"
}

test "an offer keeps the best group of fully measured rolls" {
  rule = "an offer keeps the best group of fully measured rolls"
  keeps_only_a = Offer { number: 1, band: Band { darkest: -3, lightest: -1 }, message: "" }
  expect broken_rule("mia", :manager, measured_order(), Order {
    ..measured_order(),
    offer: keeps_only_a,
  }) == rule

  unmeasured = Offer { number: 1, band: Band { darkest: 0, lightest: 0 }, message: "" }
  expect broken_rule("mia", :manager, new_order(), Order { ..new_order(), offer: unmeasured })
    == rule
  expect not is_allowed(
    "mia",
    :manager,
    db => db.orders.put("N-2", Private("alder", offered_order())),
  )
}

test "each offer takes the next number" {
  (measured, offered) = (measured_order(), offered_order())
  withdrawn = Order { ..offered, offer: none }
  first = offered.offer else never
  (was, now) = each(
    (copy measured, Order { ..offered, offers_made: 0 }),  // It isn't counted.
    (copy measured, Order { ..offered, offers_made: 2, offer: Offer { ..first, number: 2 } }),
    (copy measured, Order { ..offered, offer: Offer { ..first, number: 2 } }),
    (copy measured, accepted_order()),
    (copy measured, copy withdrawn),  // It's counted, but there's no offer.
    (copy withdrawn, Order { ..withdrawn, offers_made: 0 }),
    (copy withdrawn, copy offered),  // It comes back with its old number.
    (copy offered, Order { ..offered, offer: Offer { ..first, message: "We'll pay nothing." } }),
  )
  expect broken_rule("mia", :manager, was, now) == "each offer takes the next number"
}

test "an order counts the offers in its history" {
  rule = "an order counts the offers in its history"
  var untold = offered_order()
  untold.history[2].what = :changed_fabric
  expect broken_rule("mia", :manager, measured_order(), untold) == rule

  // One that began below zero would seem to have had no offer after its first.
  entered = Private("alder", Order { ..new_order(), offers_made: each(-1, 1) })
  expect try_edit("tom", :technician, new_order(), db => db.orders.put("N-2", entered)) == rule

  // Only a start could meet these, since another rule refuses the change first.
  var misnumbered = offered_order(), told_twice = offered_order()
  if edit misnumbered.offer is some(offer) { offer.number = 2 }
  told_twice.history.push(told_twice.history[2])
  expect order_rules.count_matches_history(offered_order())
  expect not order_rules.count_matches_history(each(misnumbered, told_twice))
}

test "a new measurement, roll or limit cancels the offer" {
  (user_id, role) = each(("tom", Role.technician), ("mia", Role.manager))
  var changed = recorded(user_id, offered_order())
  if role is :technician { changed.rolls[0].times_measured += 1 } else { changed.limits.spread = 3 }
  expect broken_rule(user_id, role, offered_order(), changed)
    == "a new measurement, roll or limit cancels the offer"
  changed.offer = none
  expect broken_rule(user_id, role, offered_order(), with_lines(user_id, offered_order(), changed))
    is none
}

test "an offer's kept rolls are within both limits" {
  (rolls, band) = (measured_order().rolls, Band { darkest: -3, lightest: 2 })
  expect order_rules.kept_rolls_match(band, rolls, Limits { distance: 3, spread: 5 })
  expect not order_rules.kept_rolls_match(band, rolls, Limits { distance: 2, spread: 5 })
  expect not order_rules.kept_rolls_match(band, rolls, Limits { distance: 3, spread: 4 })
}

test "only the order's customer answers an offer" {
  var answered = offered_order()
  if each(true, false) {
    answered.accept(by("ann"), no_address)
  } else {
    answered.dispute("No.", by("ann"), no_address)
  }

  expect broken_rule("ann", :customer, offered_order(), answered) is none
  (user_id, role) = each(("bo", Role.customer), ("ann", Role.technician), ("mia", Role.admin))
  expect broken_rule(user_id, role, offered_order(), answered)
    == "only the order's customer answers an offer"
}

test "a dispute is never wiped out or reworded" {
  var changed = disputed_order()
  if edit changed.offer is some(offer) { offer.answer = each(:waiting, :disputed("All is well.")) }
  expect broken_rule("ann", :customer, disputed_order(), changed)
    == "a dispute is never wiped out or reworded"
  expect broken_rule("mia", each(:technician, :admin), disputed_order(), changed) is not none
}

test "a disputed offer can be accepted, withdrawn or made again" {
  var accepted = disputed_order(), withdrawn = disputed_order(), repeated = disputed_order()
  accepted.accept(by("ann"), no_address)
  withdrawn.withdraw_offer(by("mia"))
  repeated.make_offer("It shows in daylight.", by("mia"))
  expect broken_rule("ann", :customer, disputed_order(), accepted) is none
  expect broken_rule("mia", :manager, disputed_order(), each(withdrawn, repeated)) is none
}

test "an accepted offer is final" {
  var changed = Order { ..accepted_order(), offer: each(none, offered_order().offer) }
  if changed.offer is none and each(true, false) { changed.rolls[1].shade = 9 }
  expect broken_rule("mia", :admin, accepted_order(), changed) == "an accepted offer is final"
}

test "only staff write notes" {
  note = Private(dye_house, Note { text: "Jet 3 ran cold.", stamp: by("tom") })
  expect is_allowed("tom", :technician, db => db.notes.put(("N-1", "1"), note))
  expect not is_allowed("ann", :customer, db => db.notes.put(("N-1", "1"), note))
}

test "a note is never edited, and goes only with its order" {
  var before = State {}, tx = saved_state.fake_tx("mia", Moment.epoch(), Role.admin.rank())
  before.orders.put("N-1", Private("alder", new_order()))
  before.notes.put(("N-1", "1"), Private(dye_house, Note {
    text: "Jet 3 ran cold.",
    stamp: by("mia"),
  }))

  var after = copy before
  is_order_deleted = each(true, false)
  if is_order_deleted { after.orders.remove("N-1") }
  is_note_deleted = each(true, false)
  if is_note_deleted {
    after.notes.remove(("N-1", "1"))
  } else {
    after.notes.put(("N-1", "1"), Private(dye_house, Note {
      text: "All was well.",
      stamp: by("mia"),
    }))
  }

  saved_state.run_rules(before, after, edit tx)
  expect (tx.broken_rule is none) == (is_order_deleted and is_note_deleted)
}

test "staff enter orders, and a manager deletes one only before its first offer" {
  expect is_allowed("tom", :technician, db => db.orders.put("N-2", Private("alder", new_order())))
  expect not is_allowed("ann", :customer, db => db.orders.put("N-2", Private("alder", new_order())))
  expect is_allowed("mia", :manager, db => db.orders.remove("N-1"))
  expect not is_allowed("tom", :technician, db => db.orders.remove("N-1"))
  withdrawn = Order { ..offered_order(), offer: none }
  expect try_edit("mia", :admin, withdrawn, db => db.orders.remove("N-1")) is not none
}

test "only a roll that the customer agreed to send is checked in" {
  (accepted, offered) = (accepted_order(), offered_order())
  rule = "only a roll that the customer agreed to send is checked in"
  expect broken_rule("tom", :technician, accepted, checked_in("tom", accepted, "A")) is none
  expect broken_rule("tom", :technician, accepted, checked_in("tom", accepted, "B")) == rule
  expect broken_rule("tom", :technician, offered, checked_in("tom", offered, "A")) == rule
  entered = Private("alder", Order { ..new_order(), checked_in: ["A"] })
  expect try_edit("tom", :technician, accepted, db => db.orders.put("N-2", entered)) == rule
}

test "only staff check a roll in, or undo that" {
  (user_id, role) = each(("tom", Role.technician), ("ann", Role.customer))
  is_back = each(true, false)
  was = if is_back { accepted_order() } else { checked_in("tom", accepted_order(), "A") }
  var now = copy was
  now.set_back("A", is_back, by(user_id))
  expect broken_rule(user_id, role, was, now)
    == if role is :customer { "only staff check a roll in, or undo that" } else { none }
}

fn checked_in(user_id: Str, order: Order, label: Text) -> Order {
  recorded(user_id, Order { ..order, checked_in: [label] }, :checked_in(label))
}
