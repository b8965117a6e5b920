import test_tabs { css }
import server/scenarios
import ./desk { desk_with_offer, open_desk }
import ./main { play }
import ./answers

with scenarios

test "the staff share notes on an order, which its customer never sees" with test_tabs {
  play(() => {
    desk = open_desk()
    desk.enter("N-10", desk.alder)
    desk.mia.send(Server.notes.add(desk.id("N-10"), "About another order."))
    desk.mia.send(Server.notes.add(desk.id(), "Jet 3 ran cold."))
    tab = desk.tom.open_tab("/orders/N-1")
    tab.type("New note", "Check the steam valve.")
    tab.click("Add the note")
    expect tab.texts(css(".notes article p")) == ["Check the steam valve.", "Jet 3 ran cold."]
    expect tab.texts(css(".notes article small"))[1].starts_with("Mia · ")

    theirs = desk.ann.open_tab("/orders/N-1").screen()
    expect theirs.contains("Order N-1")
      and not theirs.contains("Jet 3")
      and not theirs.contains("note")
    expect desk.ann.send(Server.notes.list("N-1")) fails e and e.kind is :forbidden
    expect desk.ann.send(Server.notes.add(desk.id(), "Hello")) fails e and e.kind is :forbidden
  })
}

test "a note doesn't disturb a customer who is about to accept" {
  play(() => {
    desk = desk_with_offer()
    seen = desk.seen()
    desk.add_note("N-1", "Jet 3 ran cold.")
    desk.ann.send(Server.answers.accept(seen))
  })
}
