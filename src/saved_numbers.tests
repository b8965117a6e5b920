// A typed number counts as saved once that very number has been saved for its roll, by anyone.
import test_tabs { BrowserTab, css }
import server/scenarios { wait }
import ./desk { Desk, first_readings, open_desk }
import ./dye_house { check_in, desk_with_r1, measure }
import ./main { play }
import ./measuring

with scenarios, test_tabs

const labels: [Str] = ["A", "B", "C", "D", "E", "F"]

fn typed(tab: BrowserTab) -> List<Text> { labels.map(label => tab.value("Shade of {label}")) }

fn says_unsaved(tab: BrowserTab) -> Bool { tab.screen().contains("You typed this earlier") }

// Each save of measurements in the history, oldest first.
pub fn saves(desk: Desk, number: Str = "N-1") -> List<Text> {
  desk.order(number).history.filter_map(line => match line.what {
    :measured(readings) => readings.map(it => "{it.label} {it.shade}").join(", ")
    :measured_redyed(readings) => readings.map(it => "{it.label} {it.shade} {it.meters}").join(", ")
    else => none
  })
}

fn sheet_with_six_numbers(desk: Desk) -> BrowserTab {
  tab = desk.tom.open_tab("/orders/N-1/measure")
  for label in labels { tab.type("Shade of {label}", "+1") }
  tab
}

const all_six = "A 1, B 1, C 1, D 1, E 1, F 1"

test "after a lost reply and a reload, the sheet has nothing unsaved" {
  play(() => {
    desk = open_desk()
    tab = sheet_with_six_numbers(desk)
    tab.set_network(:lost_reply(1))
    tab.click("Save measurements")
    tab.reload()
    expect tab.texts(css("td .shade")) == ["+1", "+1", "+1", "+1", "+1", "+1"]
    expect typed(tab) == ["", "", "", "", "", ""] and not says_unsaved(tab)

    desk.offer()
    wait(5s)
    tab.click("Save measurements")
    expect tab.is_visible("Enter a measurement for at least one roll.")
    expect desk.order().stage is :offered and saves(desk) == [all_six]

    tab.type("Shade of A", "+1")
    tab.click("Save measurements")
    expect desk.order().stage is :ready and saves(desk) == [all_six, "A 1"]
  })
}

test "after a lost request and a reload, every number is still unsaved" {
  play(() => {
    desk = open_desk()
    tab = sheet_with_six_numbers(desk)
    tab.set_network(:lost_request(1))
    tab.click("Save measurements")
    tab.reload()
    expect typed(tab) == ["+1", "+1", "+1", "+1", "+1", "+1"] and says_unsaved(tab)
    tab.click("Save measurements")
    expect saves(desk) == [all_six]
  })
}

test "a number that a colleague has saved goes, and the others stay with their warning" {
  play(() => {
    desk = open_desk()
    tab = desk.tom.open_tab("/orders/N-1/measure")
    for (label, text) in [("A", "+1"), ("B", "+2"), ("C", "+3")] {
      tab.type("Shade of {label}", text)
    }

    desk.mia.send(Server.measuring.save(desk.id(), first_readings([("A", 1), ("B", 5)])))
    tab.reload()
    expect typed(tab) == ["", "+2", "+3", "", "", ""] and says_unsaved(tab)
    tab.click("Save measurements")
    expect tab.has_text(css("form"), "measured roll B since") and saves(desk) == ["A 1, B 5"]
    tab.click("Save measurements")
    expect saves(desk) == ["A 1, B 5", "B 2, C 3"]
  })
}

fn redyed_sheet_with_a_number(desk: Desk) -> BrowserTab {
  check_in(desk, ["A"])
  tab = desk.tom.open_tab("/orders/R-1/redyed")
  tab.type("Shade of A", "+1")
  tab.type("Length of A", "38.5")
  tab
}

test "after a lost reply and a reload, the sheet for redyed rolls has nothing unsaved" {
  play(() => {
    desk = desk_with_r1()
    tab = redyed_sheet_with_a_number(desk)
    tab.set_network(:lost_reply(1))
    tab.click("Save measurements")
    tab.reload()
    expect tab.value("Shade of A") == "" and tab.value("Length of A") == "38.5"
    expect not says_unsaved(tab)
    tab.click("Save measurements")
    expect tab.is_visible("Enter a measurement for at least one roll.")
    expect saves(desk, "R-1")[1..] == ["A 1 38.5"]
  })
}

test "a redyed roll's numbers are unsaved if a colleague saved only one of them" {
  play(() => {
    desk = desk_with_r1()
    tab = redyed_sheet_with_a_number(desk)
    measure(desk, [each(("A", 1, 39), ("A", 2, 38.5))])
    tab.reload()
    expect tab.value("Shade of A") == "+1" and tab.value("Length of A") == "38.5"
    expect says_unsaved(tab)
    tab.click("Save measurements")
    expect tab.has_text(css("form"), "measured roll A since") and saves(desk, "R-1").size == 2
  })
}
