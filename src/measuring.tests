import tasks
import test_tabs { css }
import server/scenarios { kill, start, wait }
import ./desk { first_readings, open_desk }
import ./main { play }

with scenarios

test "a technician measures some rolls, and later the rest" with test_tabs {
  play(() => {
    desk = open_desk()
    tab = desk.tom.open_tab("/orders/N-1/measure")
    tab.type("Shade of A", "-3")
    tab.press_in("Shade of A", "enter")
    expect tab.is_focused("Shade of B")
    tab.type("Shade of B", "0")
    tab.click("Save measurements")
    expect tab.has_text(css(".next-step"), "2 of 6 rolls measured")
    expect tab.texts(css(".history p"))[0] == "Measured A at −3, B at 0."

    tab.click("Measure the rolls")
    expect tab.is_focused("Shade of C")
    for (label, text) in [("A", "−2"), ("C", " +1 "), ("D", "2"), ("E", "3"), ("F", "9")] {
      tab.type("Shade of {label}", text)
    }

    tab.click("Save measurements")
    expect tab.texts(css("td .shade")) == ["−2", "0", "+1", "+2", "+3", "+9"]
    expect tab.texts(css(".history p"))[0] == "Measured 5 rolls."
    tab.click("Each measurement")
    expect tab.has_text(css("details"), "A at −2, C at +1, D at +2, E at +3, F at +9")
    expect tab.texts(css("header .badge")) == ["Ready for an offer"]
  })
}

test "nothing is saved while any measurement isn't a whole number, or if there's none"
    with test_tabs {
  play(() => {
    desk = open_desk()
    tab = desk.tom.open_tab("/orders/N-1/measure")
    tab.click("Save measurements")
    expect tab.is_visible("Enter a measurement for at least one roll.")
    tab.type("Shade of A", "1")
    for mistake in ["1.5", "dark", "1000"] {
      tab.type("Shade of B", mistake)
      tab.click("Save measurements")
      expect tab.is_visible("Roll B: enter a whole number from -999 to 999.")
    }

    expect desk.order().rolls.all(roll => roll.shade is none) and tab.value("Shade of A") == "1"
  })
}

test "what a technician has typed survives a reload, and a colleague's save" with test_tabs {
  play(() => {
    desk = open_desk()
    tab = desk.tom.open_tab("/orders/N-1/measure")
    tab.type("Shade of D", "-3")
    tab.type("Shade of E", "2")
    tab.reload()
    tab.focus("Shade of F")
    desk.mia.send(Server.measuring.save(desk.id(), first_readings([("A", 1)])))
    wait(15s)
    expect tab.texts(css("td .shade")) == ["+1"] and tab.is_focused("Shade of F")
    tab.click("Save measurements")
    expect tab.texts(css("td .shade")) == ["+1", "−3", "+2"]
    tab.click("Measure the rolls")
    expect tab.value("Shade of D") == "" and not tab.screen().contains("You had typed")
  })
}

test "Cancel throws away what was typed" with test_tabs {
  play(() => {
    tab = open_desk().tom.open_tab("/orders/N-1/measure")
    tab.type("Shade of A", "3")
    tab.click("Cancel")
    tab.click("Enter measurements")
    expect tab.value("Shade of A") == ""
  })
}

test "a number that was typed earlier doesn't replace a colleague's without a warning"
    with test_tabs {
  play(() => {
    desk = open_desk()
    tab = desk.tom.open_tab("/orders/N-1/measure")
    tab.type("Shade of A", "3")
    desk.mia.send(Server.measuring.save(desk.id(), first_readings([("A", -1)])))
    wait(15s)
    tab.click("Save measurements")
    expect desk.order().rolls[0].shade == -1 and tab.has_text(css("form"), "measured roll A")
    tab.click("Save measurements")
    expect desk.order().rolls[0].shade == 3
  })
}

// What becomes of a sheet between its typing and its save.
type Meanwhile = stays_open | hidden | reloaded | reopened | late_request

test "a save stops, and names each roll, just if it was measured after its number was typed"
    with test_tabs {
  meanwhile = each(Meanwhile.all)
  (theirs, warning) = each((["A", "B"], "rolls A and B"), (["B", "F"], "roll B"), (["F"], ""))
  play(() => {
    desk = open_desk()
    var tab = desk.tom.open_tab("/orders/N-1/measure")
    desk.remeasure("C", -1)
    wait(15s)
    for label in ["A", "B", "C"] { tab.type("Shade of {label}", "3") }
    wait(5s)
    match meanwhile {
      :stays_open | :reloaded => {}
      :hidden => tab.hide()
      :reopened => tab.close()
      :late_request => {
        tab.set_network(:late_request(5s))
        tab.click("Save measurements")
      }
    }

    for label in theirs { desk.remeasure(label, -1) }
    match meanwhile {
      :stays_open => {}
      :hidden => tab.show()
      :reloaded => tab.reload()
      :reopened => tab = desk.tom.open_tab("/orders/N-1/measure")
      :late_request => tab.set_network(:ok)
    }

    wait(15s)
    if not warning.is_empty() or meanwhile is not :late_request { tab.click("Save measurements") }
    if not warning.is_empty() {
      expect desk.order().rolls.all(roll => roll.shade != 3)
      expect tab.has_text(css("form"), "measured {warning} since")
      tab.click("Save measurements")
    }

    expect desk.order().rolls.filter(roll => roll.shade == 3).map(roll => Text(roll.label))
      == ["A", "B", "C"]
  })
}

test "measurements are saved once, whatever the network does" with test_tabs {
  play(() => {
    desk = open_desk()
    tab = desk.tom.open_tab("/orders/N-1/measure")
    tab.type("Shade of A", "1")
    tab.set_network(each(:lost_request(1), :lost_reply(1), :repeat(5s)))
    tab.click("Save measurements")
    wait(45s)
    expect tab.address() == "/orders/N-1"
    kill()
    start([])
    expect desk.order().rolls[0].times_measured == 1 and desk.order().history.size == 2
  })
}

test "two people can measure different rolls at once, but not the same one" {
  play(() => {
    desk = open_desk()
    people = [copy desk.tom, copy desk.mia, copy desk.mia]
    readings = first_readings([("A", 1), ("A", 2), ("B", 3)])
    simulate(only: [], () => {
      saved = tasks.map_index(3, i => {
        people[i].post_call(Server.measuring.save(desk.id(), [readings[i]])).status() < 300
      })

      expect saved[0] != saved[1] and saved[2]
      shades = desk.order().rolls.filter_map(roll => roll.shade)
      expect shades.size == 2 and shades[0] == (if saved[0] { 1 } else { 2 }) and shades[1] == 3
    })
  })
}

test "a customer can't measure, and a roll that isn't in the order spoils the whole save"
    with test_tabs {
  play(() => {
    desk = open_desk()
    expect desk.ann.open_tab("/orders/N-1/measure").count(css("input")) == 0
    expect desk.ann.send(Server.measuring.save(desk.id(), first_readings([("A", 1)]))) fails e
      and e.kind is :forbidden
    readings = first_readings([("A", 1), ("Z", 1)])
    expect desk.tom.send(Server.measuring.save(desk.id(), readings)) fails e
      and e.message == "Roll Z isn't part of this order."
    expect desk.order().rolls[0].shade is none
  })
}
