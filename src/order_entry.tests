import test_tabs { css }
import server/scenarios
import ./desk { desk_with_offer, fill_in, navy_poplin, open_desk }
import ./main { play }
import ./notes

with scenarios

test "a technician enters an order, and its customer finds it" with test_tabs {
  play(() => {
    desk = open_desk()
    tab = desk.tom.open_tab("/")
    fill_in(tab, "b/27", "R1\t990.5\nR2\t48,2")
    expect tab.texts(css("output")) == ["2 rolls, 1,038.7 m"]
    tab.click("Save the order")
    expect tab.texts(css(".terms dd")) == ["2 rolls, 1,038.7 m", "±5", "3"]

    theirs = desk.bo.open_tab("/")
    expect theirs.texts(css("tbody td"))[1..4] == ["Delivered", "2", "1,038.7 m"]
    expect not theirs.is_visible("Enter an order") and not theirs.is_visible("N-1")
    theirs.click("B/27")
    expect theirs.texts(css("tbody td")) == ["R1", "990.5 m", "–", "R2", "48.2 m", "–"]
    theirs.visit("/orders/N-1")
    expect theirs.is_visible("You have no order with that number.")
  })
}

test "a mistake in an order is explained, and what was typed stays" with test_tabs {
  play(() => {
    tab = open_desk().tom.open_tab("/")
    fill_in(tab, "N 2", "R1 50\nR1 60")
    tab.click("Save the order")
    expect tab.is_visible("Use up to 30 letters and digits, with - / or . between them.")
    tab.type("Order number", "N-2")
    tab.click("Save the order")
    expect tab.has_text(css("form"), "Line 2: roll R1 is listed twice.")
    expect tab.address() == "/new-order" and tab.value("Fabric") == "Canvas"
  })
}

test "a correction keeps the measurements, and cancels the offer if it changes the terms"
    with test_tabs {
  play(() => {
    desk = desk_with_offer()
    tab = desk.mia.open_tab("/orders/N-1")
    tab.click("Correct the order")
    tab.type("Fabric", "Organic poplin")
    tab.click("Save the correction")
    expect desk.order().stage is :offered and desk.order().fabric.name == "Organic poplin"

    tab.click("Correct the order")
    tab.type("Allowed spread", "4")
    tab.type("Packing list", "A 40\nB 42.5\nC 38\nE 60\nD 70\nG 10")
    tab.click("Save the correction")
    expect tab.texts(css("td .shade")) == ["−1", "−2", "0", "+3", "+4"]
    expect tab.has_text(css(".next-step"), "5 of 6 rolls measured")
    expect tab.texts(css(".history p"))[..3] == [
      "That canceled offer 1.",
      "Corrected the packing list, from 306.0 m in all to 260.5 m.",
      "Changed the limits from ±4 with a spread of 2 to ±4 with a spread of 4.",
    ]
  })
}

test "the history names each roll that a correction adds, removes or gives another length"
    with test_tabs {
  (packed, total, named) = each(
    (
      "A 60\nB 42.5\nC 38\nD 70\nE 65.5",
      "276.0",
      ["Roll A went from 40.0 m to 60.0 m.", "Roll F (50.0 m) was removed."],
    ),
    (
      "G 50\nB 42.5\nA 40\nC 38\nD 70\nE 65.5",
      "306.0",
      ["Roll F (50.0 m) was removed.", "Roll G (50.0 m) was added."],
    ),
    (
      "B 42.5\nA 40\nC 38\nD 70\nE 65.5\nF 50",
      "306.0",
      ["The same rolls are listed in another order."],
    ),
  )
  play(() => {
    desk = open_desk()
    desk.measure_all()
    desk.correct(typed => typed.packing_list = packed)
    tab = desk.ann.open_tab("/orders/N-1")
    expect tab.texts(css(".history p"))[0]
      == "Corrected the packing list, from 306.0 m in all to {total} m."
    expect tab.texts(css(".history .roll-changes div")).join("|") == named.join("|")
  })
}

test "a long list of corrected rolls is folded away" with test_tabs {
  play(() => {
    desk = open_desk()
    desk.correct(typed => typed.packing_list = "A 40")
    tab = desk.ann.open_tab("/orders/N-1")
    expect not tab.is_visible("Roll F (50.0\u{a0}m) was removed.")
    tab.click("Each of the 5 rolls")
    expect tab.is_visible("Roll F (50.0\u{a0}m) was removed.")
    expect tab.count(css(".history .roll-changes div")) == 5
  })
}

test "a correction can't undo another manager's, or follow an acceptance" {
  play(() => {
    desk = open_desk()
    var wider = copy navy_poplin
    wider.limits.spread = 3
    start = desk.mia.send(Server.order_entry.particulars_of("N-1"))
    saved = desk.mia.send(Server.order_entry.correct(desk.id(), Edit.of(start, wider)))
    expect desk.mia.send(Server.order_entry.correct(desk.id(), Edit.of(start, start))) fails e
      and e.code == "changed_elsewhere"

    desk.measure_all()
    desk.offer()
    desk.accept()
    expect desk.mia.send(Server.order_entry.correct(desk.id(), Edit.of(saved, start))) fails e
      and e.message.starts_with("The customer has accepted an offer")
  })
}

test "a manager deletes a mistaken order, and its notes don't pass to the next with that number"
    with test_tabs {
  play(() => {
    desk = open_desk()
    desk.enter("N-10", desk.alder)
    for number in ["N-1", "N-10"] { desk.add_note(number, "Jet 3 ran cold.") }

    old_screen = desk.seen()
    tab = desk.mia.open_tab("/orders/N-1/correct")
    tab.click("Delete the order")
    tab.click("Delete")
    expect tab.address() == "/" and tab.texts(css(".row-link")) == ["N-10"]

    desk.enter("N-1", desk.birch)
    expect desk.tom.send(Server.notes.list("N-1")).is_empty()
    expect desk.tom.send(Server.notes.list("N-10")).size == 1
    expect desk.mia.send(Server.order_entry.delete(old_screen)) fails e
      and e.code == "changed_elsewhere"
  })
}

test "a technician can't correct or delete, and nobody deletes an order that has had an offer"
    with test_tabs {
  play(() => {
    desk = open_desk()
    expect not desk.tom.open_tab("/orders/N-1").is_visible("Correct the order")
    unchanged = Edit.of(navy_poplin, navy_poplin)
    expect desk.tom.send(Server.order_entry.correct(desk.id(), unchanged)) fails e
      and e.kind is :forbidden
    expect desk.tom.send(Server.order_entry.delete(desk.seen())) fails e and e.kind is :forbidden

    desk.measure_all()
    desk.offer()
    desk.remeasure("A", 0)
    expect not desk.mia.open_tab("/orders/N-1/correct").is_visible("Delete the order")
    expect desk.mia.send(Server.order_entry.delete(desk.seen())) fails e
      and e.message == "This order has had an offer, so it stays on record."
  })
}
