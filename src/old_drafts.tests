// Numbers that were typed on a device have to outlast a new release. An earlier build stored these
// two drafts, and only their ids and the time that their orders were entered have been replaced.
import test_tabs { BrowserTab, css }
import server/scenarios
import ./desk { Desk, open_desk }
import ./dye_house { desk_with_r1_redyed, measure }
import ./main { play }

with scenarios, test_tabs

// A has +1, typed once it had been measured, and B has +2.
const measure_draft: Str = embed "../test/support/old_drafts/measure.json"

// A has +1 and 39 m, B has +2, and C's length is erased. Each had been measured twice.
const redyed_draft: Str = embed "../test/support/old_drafts/redyed.json"

fn open_with_draft(desk: Desk, number: Str, sheet: Str, draft: Str) -> BrowserTab {
  entered = desk.id(number).entered
  stored = draft.replace("ENTERED_TIME", "{entered}").replace("ENTERED_MS", "{entered.ms()}")
  tab = desk.tom.open_tab("/")
  tab.store(:unsent, "stet-draft/00000000-0000-4000-8000-000000000000", stored)
  tab.reload()
  tab.visit("/orders/{number}/{sheet}")
  tab
}

test "numbers that an earlier build kept are back on the sheet, with their counts" {
  play(() => {
    desk = open_desk()
    for label in ["A", "B"] { desk.remeasure(label, 0) }
    tab = open_with_draft(desk, "N-1", "measure", measure_draft)
    expect ["A", "B", "C"].map(label => tab.value("Shade of {label}")) == ["+1", "+2", ""]
    tab.click("Save measurements")
    expect tab.has_text(css("form"), "measured roll B since")
    tab.click("Save measurements")
    expect desk.saves() == ["A 0", "B 0", "A 1, B 2"]
  })
}

test "so are those for redyed rolls, apart from any that have been saved since" {
  play(() => {
    desk = desk_with_r1_redyed()
    measure(desk, [("B", 2, 42.5)])
    tab = open_with_draft(desk, "R-1", "redyed", redyed_draft)
    expect ["A", "B", "C"].map(label => tab.value("Shade of {label}")) == ["+1", "", ""]
    expect ["A", "B", "C"].map(label => tab.value("Length of {label}")) == ["39", "42.5", ""]
    tab.type("Length of C", "38")
    tab.click("Save measurements")
    expect desk.saves("R-1")[2..] == ["B 2 42.5", "A 1 39.0"]
  })
}
