// The sheet on which redyed rolls are measured.
import test_tabs { css }
import server/scenarios { wait }
import ./desk { Desk }
import ./dye_house { check_in, desk_with_r1, desk_with_r1_redyed, measure, ship }
import ./main { play }
import ./redyeing

with scenarios, test_tabs

// The latest shade and length of each roll that's at the dye house.
fn latest(desk: Desk) -> List<Text> {
  desk.tom.send(Server.redyeing.list())
    .map(roll => "{roll.label} {roll.shade else never} {roll.meters}")
}

test "a technician measures several rolls in one save, and each length starts as the latest" {
  play(() => {
    desk = desk_with_r1()
    check_in(desk, ["A", "C", "D"])
    tab = desk.tom.open_tab("/orders/R-1")
    tab.click("Measure redyed rolls")
    expect tab.texts(css("td strong")) == ["A", "C", "D"] and tab.value("Length of C") == "38.0"
    tab.type("Shade of A", "-1")
    tab.press_in("Shade of A", "enter")
    expect tab.is_focused("Length of A")
    tab.press("enter")
    expect tab.is_focused("Shade of C")
    tab.type("Shade of D", "+3")
    tab.type("Length of D", "44,5")
    tab.click("Save measurements")
    expect latest(desk) == ["A -1 40.0", "C 5 38.0", "D 3 44.5"]

    tab.click("Measure redyed rolls")
    expect tab.value("Length of D") == "44.5" and tab.value("Shade of D") == ""
    tab.type("Shade of D", "2")
    tab.click("Save measurements")
    expect latest(desk) == ["A -1 40.0", "C 5 38.0", "D 2 44.5"]
  })
}

test "nothing is saved while a length is out of range, or has no shade" {
  play(() => {
    desk = desk_with_r1_redyed()
    (tab, before) = (desk.tom.open_tab("/orders/R-1/redyed"), latest(desk))
    tab.type("Shade of A", "1")
    tab.type("Length of D", "44.5")
    tab.click("Save measurements")
    expect tab.is_visible("Roll D: enter its shade, as a whole number from -999 to 999.")
    tab.type("Shade of D", "3")
    for mistake in ["50.1", "0", "-1", "44.55", ""] {
      tab.type("Length of D", mistake)
      tab.click("Save measurements")
      expect tab.is_visible(
        "Roll D: enter a length from 0.1 to the 50.0\u{a0}m that was delivered."
      )
    }

    expect latest(desk) == before
  })
}

// What becomes of a sheet between its typing and its save.
type Meanwhile = stays_open | hidden | reloaded | late_request

test "a save stops once if a roll was measured after its number was typed" {
  meanwhile = each(Meanwhile.all)
  play(() => {
    desk = desk_with_r1_redyed()
    tab = desk.tom.open_tab("/orders/R-1/redyed")
    tab.type("Shade of A", "1")
    tab.type("Length of A", "39")
    wait(5s)
    if meanwhile is :hidden { tab.hide() }
    if meanwhile is :late_request {
      tab.set_network(:late_request(5s))
      tab.click("Save measurements")
    }

    measure(desk, [("A", 2, 40), ("B", 2, 41)])
    match meanwhile {
      :stays_open => {}
      :hidden => tab.show()
      :reloaded => tab.reload()
      :late_request => tab.set_network(:ok)
    }

    wait(15s)
    tab.click("Save measurements")
    expect latest(desk)[..2] == ["A 2 40.0", "B 2 41.0"]
    expect tab.has_text(css("form"), "measured roll A since")
    tab.click("Save measurements")
    expect latest(desk)[..2] == ["A 1 39.0", "B 2 41.0"]
  })
}

test "a length that was typed earlier doesn't replace a colleague's without a warning" {
  is_reloaded = each(false, true)
  play(() => {
    desk = desk_with_r1_redyed()
    tab = desk.tom.open_tab("/orders/R-1/redyed")
    tab.type("Length of A", "39")
    wait(5s)
    measure(desk, [("A", 2, 38)])
    if is_reloaded { tab.reload() }
    wait(15s)
    tab.type("Shade of A", "1")
    tab.click("Save measurements")
    expect latest(desk)[0] == "A 2 38.0" and tab.has_text(css("form"), "measured roll A since")
    tab.click("Save measurements")
    expect latest(desk)[0] == "A 1 39.0"
  })
}

test "a save stops once if one of its rolls has been shipped meanwhile" {
  play(() => {
    desk = desk_with_r1_redyed()
    tab = desk.tom.open_tab("/orders/R-1/redyed")
    for label in ["A", "D"] { tab.type("Shade of {label}", "1") }
    ship(desk, ["D"])
    wait(15s)
    tab.click("Save measurements")
    expect latest(desk)[0] == "A -1 40.0" and tab.has_text(css("form"), "no longer has roll D")
    tab.click("Save measurements")
    expect latest(desk)[0] == "A 1 40.0"
  })
}

test "a customer has no sheet, and can't measure" {
  play(() => {
    desk = desk_with_r1_redyed()
    expect not desk.ann.open_tab("/orders/R-1").is_visible("Measure redyed rolls")
    expect desk.ann.open_tab("/orders/R-1/redyed").count(css("input")) == 0
    expect desk.ann.send(Server.redyeing.measure(desk.id("R-1"), [])) fails e
      and e.kind is :forbidden
  })
}

test "the sheet and the table of returned rolls fit a phone" {
  play(() => {
    tab = desk_with_r1_redyed().mia.open_tab("/orders/R-1/redyed")
    tab.resize(360, 800)
    field = tab.bounding_box("Length of A")
    expect field.x + field.width <= 360.0
    tab.visit("/orders/R-1")
    button = tab.bounding_box("Write off A")
    expect button.x + button.width <= 360.0 and not tab.overflows_horizontally(css("html"))
  })
}
