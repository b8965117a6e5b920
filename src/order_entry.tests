import test_tabs { BrowserTab, css }
import server/scenarios
import ./desk { open_desk }
import ./main { play }

with scenarios

fn fill_in(tab: BrowserTab, number: Str, packed: Str) {
  tab.click("Enter an order")
  tab.type("Order number", number)
  tab.type("Customer", "Birch Workwear")
  tab.type("Fabric", "Canvas")
  tab.type("Approved shade", "Moss")
  tab.type("Allowed distance", "5")
  tab.type("Allowed spread", "3")
  tab.type("Packing list", packed)
}

test "a technician enters an order, and its customer finds it" with test_tabs {
  play(() => {
    desk = open_desk()
    tab = desk.tom.open_tab("/")
    fill_in(tab, "b/27", "R1\t990.5\nR2\t48,2")
    expect tab.texts(css("output")) == ["2 rolls, 1,038.7 m"]
    tab.click("Save the order")
    expect tab.texts(css(".terms dd")) == ["2 rolls, 1,038.7 m", "±5", "3"]

    theirs = desk.bo.open_tab("/")
    expect theirs.texts(css("tbody td"))[1..4] == ["Delivered", "2", "1,038.7 m"]
    expect not theirs.is_visible("Enter an order") and not theirs.is_visible("N-1")
    theirs.click("B/27")
    expect theirs.texts(css("tbody td")) == ["R1", "990.5 m", "–", "R2", "48.2 m", "–"]
    theirs.visit("/orders/N-1")
    expect theirs.is_visible("You have no order with that number.")
  })
}

test "a mistake in an order is explained, and what was typed stays" with test_tabs {
  play(() => {
    tab = open_desk().tom.open_tab("/")
    fill_in(tab, "N 2", "R1 50\nR1 60")
    tab.click("Save the order")
    expect tab.is_visible("Use up to 30 letters and digits, with - / or . between them.")
    tab.type("Order number", "N-2")
    tab.click("Save the order")
    expect tab.has_text(css("form"), "Line 2: roll R1 is listed twice.")
    expect tab.address() == "/new-order" and tab.value("Fabric") == "Canvas"
  })
}
