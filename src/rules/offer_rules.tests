import server/private_rows { Private }
import ../order { Offer, OfferRecord }
import ../roles { Role }
import ./breaking { broken_rule, is_allowed, recorded, try_edit, with_lines }
import ./sample_orders {
  accepted_order, by, disputed_order, measured_order, new_order, no_address, offered_order,
}

// ## Making an offer

test "only a manager makes or withdraws an offer" {
  withdrawn = recorded("mia", Order { ..offered_order(), offer: none }, :withdrew(1))
  (was, now) = each((measured_order(), offered_order()), (offered_order(), withdrawn))
  expect broken_rule("mia", :manager, was, now) is none
  expect broken_rule("ann", each(:customer, :technician), was, now)
    == "only a manager makes or withdraws an offer"
}

test "an offer keeps the best group of fully measured rolls" {
  rule = "an offer keeps the best group of fully measured rolls"
  keeps_only_a = Offer { number: 1, band: Band { darkest: -3, lightest: -1 }, message: "" }
  expect broken_rule("mia", :manager, measured_order(), Order {
    ..measured_order(),
    offer: keeps_only_a,
  }) == rule

  unmeasured = Offer { number: 1, band: Band { darkest: 0, lightest: 0 }, message: "" }
  expect broken_rule("mia", :manager, new_order(), Order { ..new_order(), offer: unmeasured })
    == rule
  expect not is_allowed(
    "mia",
    :manager,
    db => db.orders.put("N-2", Private("alder", offered_order())),
  )
}

test "an offer's kept rolls are within both limits" {
  (rolls, band) = (measured_order().rolls, Band { darkest: -3, lightest: 2 })
  expect kept_rolls_match(band, rolls, Limits { distance: 3, spread: 5 })
  expect not kept_rolls_match(band, rolls, Limits { distance: 2, spread: 5 })
  expect not kept_rolls_match(band, rolls, Limits { distance: 3, spread: 4 })
}

test "each offer takes the next number" {
  (measured, offered) = (measured_order(), offered_order())
  withdrawn = Order { ..offered, offer: none }
  first = offered.offer else never
  (was, now) = each(
    (copy measured, Order { ..offered, offers_made: 0 }),  // It isn't counted.
    (copy measured, Order { ..offered, offers_made: 2, offer: Offer { ..first, number: 2 } }),
    (copy measured, Order { ..offered, offer: Offer { ..first, number: 2 } }),
    (copy measured, accepted_order()),
    (copy measured, copy withdrawn),  // It's counted, but there's no offer.
    (copy withdrawn, Order { ..withdrawn, offers_made: 0 }),
    (copy withdrawn, copy offered),  // It comes back with its old number.
    (copy offered, Order { ..offered, offer: Offer { ..first, message: "We'll pay nothing." } }),
  )
  expect broken_rule("mia", :manager, was, now) == "each offer takes the next number"
}

test "a new measurement, roll or limit cancels the offer" {
  (user_id, role) = each(("tom", Role.technician), ("mia", Role.manager))
  var changed = recorded(user_id, offered_order())
  if role is :technician { changed.rolls[0].times_measured += 1 } else { changed.limits.spread = 3 }
  expect broken_rule(user_id, role, offered_order(), changed)
    == "a new measurement, roll or limit cancels the offer"
  changed.offer = none
  expect broken_rule(user_id, role, offered_order(), with_lines(user_id, offered_order(), changed))
    is none
}

// ## Answering it

test "only the order's customer answers an offer" {
  var answered = offered_order()
  if each(true, false) {
    answered.accept(by("ann"), no_address)
  } else {
    answered.dispute("No.", by("ann"), no_address)
  }

  expect broken_rule("ann", :customer, offered_order(), answered) is none
  (user_id, role) = each(("bo", Role.customer), ("ann", Role.technician), ("mia", Role.admin))
  expect broken_rule(user_id, role, offered_order(), answered)
    == "only the order's customer answers an offer"
}

test "a dispute is never wiped out or reworded" {
  var changed = disputed_order()
  if edit changed.offer is some(offer) { offer.answer = each(:waiting, :disputed("All is well.")) }
  expect broken_rule("ann", :customer, disputed_order(), changed)
    == "a dispute is never wiped out or reworded"
  expect broken_rule("mia", each(:technician, :admin), disputed_order(), changed) is not none
}

test "a disputed offer can be accepted, withdrawn or made again" {
  var accepted = disputed_order(), withdrawn = disputed_order(), repeated = disputed_order()
  accepted.accept(by("ann"), no_address)
  withdrawn.withdraw_offer(by("mia"))
  repeated.make_offer("It shows in daylight.", by("mia"))
  expect broken_rule("ann", :customer, disputed_order(), accepted) is none
  expect broken_rule("mia", :manager, disputed_order(), each(withdrawn, repeated)) is none
}

test "an accepted offer is final" {
  var changed = Order { ..accepted_order(), offer: each(none, offered_order().offer) }
  if changed.offer is none and each(true, false) { changed.rolls[1].shade = 9 }
  expect broken_rule("mia", :admin, accepted_order(), changed) == "an accepted offer is final"
}

// ## The history

const told_truly = "the history tells of offers and answers as they were"

test "the history tells of no answer, withdrawal or measurement that didn't happen" {
  what: Happening =
    each(:accepted(1), :disputed(1, "No."), :withdrew(1), :canceled(1), :measured([]))
  expect broken_rule("mia", :admin, offered_order(), recorded("mia", offered_order(), what))
    == told_truly
}

test "the history doesn't tell of an offer or an answer twice, or of one that wasn't there" {
  was = each(offered_order(), accepted_order(), disputed_order())
  again = was.history[was.history.size - 1].what
  expect broken_rule("mia", :admin, was, recorded("mia", was, again)) == told_truly
  expect broken_rule("mia", :admin, new_order(), recorded("mia", new_order(), :withdrew(1)))
    == told_truly
}

test "the history tells of an answer as it was given" {
  var answered = each(accepted_order(), disputed_order())
  answered.history[3].what =
    each(:changed_fabric, :accepted(2), :disputed(2, "A looks fine."), :disputed(1, "Other words."))
  expect broken_rule("ann", :customer, offered_order(), answered) == told_truly
}

test "the history tells of an offer as it was made" {
  var offered = offered_order()
  :offered(told) = copy offered.history[2].what else never
  offered.history[2].what = :offered(
    each(
      OfferRecord { ..told, number: 2 },
      OfferRecord { ..told, returned: ["A", "B"] },
      OfferRecord { ..told, message: "We'll pay for all of it." },
    )
  )
  expect broken_rule("mia", :manager, measured_order(), offered) == told_truly
}

test "an answer's line has its account's address, and no other has one" {
  rule = "an answer's line has its account's address, and no other has one"
  var answered = each(accepted_order(), disputed_order())
  expect not only_answers_give("ann@example.com", answered.history)
  answered.history[3].address = "ann@example.com"
  expect only_answers_give("ann@example.com", answered.history)
  expect broken_rule("ann", :customer, offered_order(), answered) == rule

  var offered = offered_order(), entered = new_order()
  offered.history[2].address = "mia@example.com"
  entered.history[0].address = "tom@example.com"
  expect not only_answers_give("mia@example.com", offered.history)
  expect broken_rule("mia", :manager, measured_order(), offered) == rule
  expect try_edit(
    "tom",
    :technician,
    new_order(),
    db => db.orders.put("N-2", Private("alder", entered)),
  ) == rule
}

test "an order counts the offers in its history" {
  rule = "an order counts the offers in its history"
  var untold = offered_order()
  untold.history[2].what = :changed_fabric
  expect broken_rule("mia", :manager, measured_order(), untold) == rule

  // One that began below zero would seem to have had no offer after its first.
  entered = Private("alder", Order { ..new_order(), offers_made: each(-1, 1) })
  expect try_edit("tom", :technician, new_order(), db => db.orders.put("N-2", entered)) == rule

  // Only a start could meet these, since another rule refuses the change first.
  var misnumbered = offered_order(), told_twice = offered_order()
  if edit misnumbered.offer is some(offer) { offer.number = 2 }
  told_twice.history.push(told_twice.history[2])
  expect count_matches_history(offered_order())
  expect not count_matches_history(each(misnumbered, told_twice))
}
