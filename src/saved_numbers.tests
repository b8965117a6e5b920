// A typed number counts as saved once that very number has been saved for its roll, by anyone.
import tasks
import test_tabs { BrowserTab, css }
import server/scenarios { wait }
import ./desk { Desk, first_readings, open_desk }
import ./dye_house { check_in, desk_with_r1, measure, ship }
import ./main { play }
import ./measuring

with scenarios, test_tabs

const labels: [Str] = ["A", "B", "C", "D", "E", "F"]

fn typed(tab: BrowserTab) -> List<Text> { labels.map(label => tab.value("Shade of {label}")) }

fn says_unsaved(tab: BrowserTab) -> Bool {
  ["hasn't been saved", "not have been saved", "wasn't saved"].any(it => tab.screen().contains(it))
}

fn sheet_with_six_numbers(desk: Desk) -> BrowserTab {
  tab = desk.tom.open_tab("/orders/N-1/measure")
  for label in labels { tab.type("Shade of {label}", "+1") }
  tab
}

const all_six = "A 1, B 1, C 1, D 1, E 1, F 1"

test "after a lost reply and a reload, the sheet has nothing unsaved" {
  play(() => {
    desk = open_desk()
    tab = sheet_with_six_numbers(desk)
    tab.set_network(:lost_reply(1))
    tab.click("Save measurements")
    tab.reload()
    expect tab.texts(css("td .shade")) == ["+1", "+1", "+1", "+1", "+1", "+1"]
    expect typed(tab) == ["", "", "", "", "", ""] and not says_unsaved(tab)

    desk.offer()
    wait(5s)
    tab.click("Save measurements")
    expect desk.order().stage is :offered and desk.saves() == [all_six]

    tab.type("Shade of A", "+1")
    expect not says_unsaved(tab)
    tab.click("Save measurements")
    expect desk.order().stage is :ready and desk.saves() == [all_six, "A 1"]
  })
}

test "after a lost request and a reload, every number is still unsaved" {
  play(() => {
    desk = open_desk()
    tab = sheet_with_six_numbers(desk)
    tab.set_network(:lost_request(1))
    tab.click("Save measurements")
    tab.reload()
    expect typed(tab) == ["+1", "+1", "+1", "+1", "+1", "+1"] and says_unsaved(tab)
    tab.click("Save measurements")
    expect desk.saves() == [all_six]
  })
}

test "a number that a colleague has saved goes, and the others stay with their warning" {
  play(() => {
    desk = open_desk()
    tab = desk.tom.open_tab("/orders/N-1/measure")
    for (label, text) in [("A", "+1"), ("B", "+2"), ("C", "+3")] {
      tab.type("Shade of {label}", text)
    }

    desk.mia.send(Server.measuring.save(desk.id(), first_readings([("A", 1), ("B", 5)])))
    tab.reload()
    expect typed(tab) == ["", "+2", "+3", "", "", ""] and says_unsaved(tab)
    tab.click("Save measurements")
    expect tab.has_text(css("form"), "measured roll B since") and desk.saves() == ["A 1, B 5"]
    tab.click("Save measurements")
    expect desk.saves() == ["A 1, B 5", "B 2, C 3"]
  })
}

test "a number that a colleague saved and then replaced goes from a hidden tab, with no warning" {
  play(() => {
    desk = open_desk()
    tab = desk.tom.open_tab("/orders/N-1/measure")
    tab.type("Shade of A", "+1")
    tab.type("Shade of B", "+2")
    tab.hide()
    desk.mia.send(Server.measuring.save(desk.id(), first_readings([("A", 1)])))
    desk.remeasure("A", 4)
    tab.show()
    wait(5s)
    expect typed(tab) == ["", "+2", "", "", "", ""]
    tab.click("Save measurements")
    expect desk.saves() == ["A 1", "A 4", "B 2"] and desk.order().rolls[0].shade == 4
  })
}

fn redyed_sheet_with_a_number(desk: Desk) -> BrowserTab {
  check_in(desk, ["A"])
  tab = desk.tom.open_tab("/orders/R-1/redyed")
  tab.type("Shade of A", "+1")
  tab.type("Length of A", "38.5")
  tab
}

test "after a lost reply and a reload, the sheet for redyed rolls has nothing unsaved" {
  play(() => {
    desk = desk_with_r1()
    tab = redyed_sheet_with_a_number(desk)
    tab.set_network(:lost_reply(1))
    tab.click("Save measurements")
    tab.reload()
    expect tab.value("Shade of A") == "" and tab.value("Length of A") == "38.5"
    expect not says_unsaved(tab)
    tab.click("Save measurements")
    expect desk.saves("R-1")[1..] == ["A 1 38.5"]

    tab.type("Shade of A", "+1")
    expect not says_unsaved(tab)
    tab.click("Save measurements")
    expect desk.saves("R-1")[1..] == ["A 1 38.5", "A 1 38.5"]
  })
}

test "a redyed roll's numbers are unsaved if a colleague saved only one of them" {
  play(() => {
    desk = desk_with_r1()
    tab = redyed_sheet_with_a_number(desk)
    measure(desk, [each(("A", 1, 39), ("A", 2, 38.5))])
    tab.reload()
    expect tab.value("Shade of A") == "+1" and tab.value("Length of A") == "38.5"
    expect says_unsaved(tab)
    tab.click("Save measurements")
    expect tab.has_text(css("form"), "measured roll A since") and desk.saves("R-1").size == 2
  })
}

test "a shade that's typed with no length is saved only along with the length that was shown" {
  play(() => {
    desk = desk_with_r1()
    check_in(desk, ["A", "B"])
    tab = desk.tom.open_tab("/orders/R-1/redyed")
    tab.type("Shade of A", "+1")
    tab.type("Shade of B", "+2")
    measure(desk, [("A", 1, 40), ("B", 2, 41)])
    wait(15s)
    expect tab.value("Shade of A") == ""
    expect tab.value("Shade of B") == "+2" and tab.value("Length of B") == "41.0"
    tab.click("Save measurements")
    expect tab.is_visible(
      "Someone has measured roll B since you typed. Save again to use the numbers that are on this sheet."
    )
    tab.click("Save measurements")
    expect desk.saves("R-1")[1..] == ["A 1 40.0, B 2 41.0", "B 2 41.0"]
  })
}

test "a sheet that can no longer be saved shows just the numbers that weren't" {
  (is_reloaded, is_all_saved) = (each(false, true), each(false, true))
  play(() => {
    desk = open_desk()
    tab = desk.tom.open_tab("/orders/N-1/measure")
    tab.type("Shade of A", "-1")
    tab.type("Shade of B", if is_all_saved { "-2" } else { "+2" })
    tab.hide()
    desk.measure_all()
    desk.offer()
    desk.accept()
    if is_reloaded { tab.reload() }
    tab.show()
    wait(5s)
    expect tab.is_visible("The offer has been accepted, so the measurements are final.")
    expect says_unsaved(tab) != is_all_saved and not tab.screen().contains("Shade of A")
    expect tab.is_visible("Shade of B: +2") != is_all_saved
    if not is_all_saved {
      tab.click("Discard")
      tab.click("Discard them all")
    }

    expect not says_unsaved(tab) and not tab.screen().contains("Shade of")
  })
}

test "a redyed roll that has been shipped isn't warned about if its numbers were saved" {
  (is_saved, is_last, is_reloaded) = (each(true, false), each(true, false), each(true, false))
  play(() => {
    desk = desk_with_r1()
    if not is_last { check_in(desk, ["B"]) }
    tab = redyed_sheet_with_a_number(desk)
    tab.hide()
    measure(desk, [("A", 1, if is_saved { 38.5 } else { 39 })])
    ship(desk, ["A"])
    if is_reloaded { tab.reload() }
    tab.show()
    wait(5s)
    expect says_unsaved(tab) == (not is_saved and (is_last or is_reloaded))
    expect not tab.screen().contains("You had typed")
    if is_last {
      expect tab.is_visible("Length of A: 38.5") != is_saved
    } else {
      tab.click("Save measurements")
      expect tab.has_text(css("form"), "no longer has roll A") != is_saved
    }
  })
}

test "a save that arrives late leaves out what has been saved meanwhile" {
  (is_redyed, has_more) = (each(false, true), each(false, true))
  play(() => {
    desk = desk_with_r1()
    check_in(desk, ["A", "B"])
    (number, sheet) = if is_redyed { ("R-1", "redyed") } else { ("N-1", "measure") }
    tab = desk.tom.open_tab("/orders/{number}/{sheet}")
    tab.type("Shade of A", "-1")
    if has_more { tab.type("Shade of B", "2") }
    tab.set_network(:late_request(5s))
    tab.click("Save measurements")
    if is_redyed { measure(desk, [("A", -1, 40)]) } else { desk.remeasure("A", -1) }
    before = desk.saves(number)
    wait(15s)
    rest: List<Text> = if not has_more { [] } else if is_redyed { ["B 2 42.5"] } else { ["B 2"] }
    expect tab.address() == "/orders/{number}" and desk.saves(number) == before + rest
  })
}

test "two people who save the same number at once have measured the roll once" {
  play(() => {
    desk = open_desk()
    people = [copy desk.tom, copy desk.mia]
    simulate(only: [], () => {
      _ = tasks.map_index(2, i => {
        people[i].send(Server.measuring.save(desk.id(), first_readings([("A", 1)])))
      })

      expect desk.saves() == ["A 1"]
    })
  })
}

test "a number that's typed for a removed roll outlasts the others being saved" {
  play(() => {
    desk = open_desk()
    tab = desk.tom.open_tab("/orders/N-1/measure")
    tab.type("Shade of A", "+1")
    tab.type("Shade of B", "+2")
    desk.correct(particulars => particulars.packing_list = "B 50")
    wait(15s)
    desk.remeasure("B", 2)
    wait(15s)
    desk.correct(particulars => particulars.packing_list = "A 40\nB 50")
    wait(15s)
    expect tab.value("Shade of A") == "+1" and tab.value("Shade of B") == ""
  })
}

test "a roll that's removed and listed again has none of its old measurements" {
  play(() => {
    desk = open_desk()
    desk.remeasure("A", 1)
    for listed in ["B 50", "A 40\nB 50"] {
      desk.correct(particulars => particulars.packing_list = listed)
    }

    tab = desk.tom.open_tab("/orders/N-1/measure")
    tab.type("Shade of A", "+1")
    tab.click("Save measurements")
    expect desk.saves() == ["A 1", "A 1"]
  })
}
