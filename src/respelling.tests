// Labels that differ only in case or spaces name the same roll, so correcting one loses nothing.
import test_tabs { css }
import server/scenarios { wait }
import ./desk { Desk, first_readings, open_desk }
import ./main { play }
import ./measuring

with scenarios, test_tabs

fn desk_with_small_letters() -> Desk {
  desk = open_desk()
  desk.correct(typed => typed.packing_list = "a1 40\na2 50\nLot\u{a0}7 60")
  desk
}

fn desk_with_offer_on_small_letters() -> Desk {
  desk = desk_with_small_letters()
  readings = first_readings([("a1", 1), ("a2", 2), ("Lot\u{a0}7", 6)])
  desk.tom.send(Server.measuring.save(desk.id(), readings))
  desk.offer()
  desk
}

fn rolls(desk: Desk) -> List<Text> {
  desk.order().rolls.map(roll => "{roll.label} {roll.shade.map(it => "at {it}") else "unmeasured"}")
}

test "a respelled roll keeps its measurement, and is named only if its length changed" {
  play(() => {
    desk = desk_with_offer_on_small_letters()
    tab = desk.mia.open_tab("/orders/N-1/correct")
    tab.type("Packing list", "A1 40\nA2 55\nLot 7 60")
    tab.click("Save the correction")
    expect rolls(desk) == ["A1 at 1", "A2 at 2", "Lot 7 at 6"]
    expect tab.texts(css("header .badge")) == ["Ready for an offer"]
    expect tab.texts(css(".history p"))[..2]
      == ["That canceled offer 1.", "Corrected the packing list, from 150.0 m in all to 155.0 m."]

    resized = "Roll A2 went from 50.0 m to 55.0 m."
    expect tab.texts(css(".history li:nth-child(2) .roll-changes div")) == [resized]
    desk.offer()
    expect desk.ann.open_tab("/orders/N-1").texts(css(".changed-terms .roll-changes div"))
      == [resized]

    desk.correct(typed => typed.packing_list = "B1 40\nA2 55\nLot 7 60")
    wait(5s)
    expect rolls(desk) == ["B1 unmeasured", "A2 at 2", "Lot 7 at 6"]
    expect tab.texts(css(".history li:nth-child(2) .roll-changes div"))
      == ["Roll A1 (40.0 m) was removed.", "Roll B1 (40.0 m) was added."]
  })
}

test "respelling alone is a correction, which cancels the offer and names no roll" {
  play(() => {
    desk = desk_with_offer_on_small_letters()
    desk.correct(typed => typed.packing_list = "A1 40\nA2 50\nLot 7 60")
    expect rolls(desk) == ["A1 at 1", "A2 at 2", "Lot 7 at 6"] and desk.order().stage is :ready
    desk.offer()
    tab = desk.ann.open_tab("/orders/N-1")
    for place in [".changed-terms li", ".history li:nth-child(3)"] {
      expect tab.texts(css("{place} p, {place} .roll-changes div")) == [
        "Corrected the packing list, from 150.0 m in all to 150.0 m.",
        "The same rolls are listed, with the case or spaces of a label corrected.",
      ]
    }
  })
}

test "a reordering and a respelling each say which they were, in the history and in the offer" {
  play(() => {
    desk = open_desk()
    desk.correct(typed => typed.packing_list = "a1 40\nB 50")
    desk.log_complaint()
    for listed in ["B 50\na1 40", "A1 40\nB 50"] {
      desk.correct(typed => typed.packing_list = listed)
    }

    desk.tom.send(Server.measuring.save(desk.id(), first_readings([("A1", 1), ("B", 2)])))
    desk.offer()
    tab = desk.ann.open_tab("/orders/N-1")
    totals = "Corrected the packing list, from 90.0 m in all to 90.0 m."
    reordered = "The same rolls are listed in another order."
    respelled = "The same rolls are listed, with the case or spaces of a label corrected."
    expect tab.texts(css(".changed-terms li :is(p, .roll-changes div)"))
      == [totals, reordered, totals, respelled]
    expect tab.texts(css(".history li :is(p, .roll-changes div)"))[2..7]
      == [totals, respelled, totals, reordered, "Made a complaint."]
  })
}

test "a number that's typed for a roll stays with it when the rolls are reordered" {
  play(() => {
    desk = open_desk()
    desk.correct(typed => typed.packing_list = "A1 40\nB 50")
    tab = desk.tom.open_tab("/orders/N-1/measure")
    tab.type("Shade of A1", "+1")
    desk.correct(typed => typed.packing_list = "B 50\nA1 40")
    wait(15s)
    expect tab.texts(css("td strong")) == ["B", "A1"]
    expect tab.value("Shade of A1") == "+1" and tab.value("Shade of B") == ""
  })
}

// What becomes of a sheet while its roll is respelled.
type Meanwhile = stays_open | reloaded | reopened | late_request

test "a number that's typed for a roll stays with it when it's respelled" {
  meanwhile = each(Meanwhile.all)
  play(() => {
    desk = desk_with_small_letters()
    var tab = desk.tom.open_tab("/orders/N-1/measure")
    tab.type("Shade of a1", "+3")
    wait(5s)
    if meanwhile is :reopened { tab.close() }
    if meanwhile is :late_request {
      tab.set_network(:late_request(5s))
      tab.click("Save measurements")
    }

    desk.correct(typed => typed.packing_list = "A1 40\na2 50\nLot 7 60")
    wait(15s)
    if meanwhile is :reloaded { tab.reload() }
    if meanwhile is :reopened { tab = desk.tom.open_tab("/orders/N-1/measure") }
    if meanwhile is not :late_request {
      expect tab.value("Shade of A1") == "+3" and tab.has_text(css("aside"), "+3")
      tab.click("Save measurements")
    }

    expect rolls(desk) == ["A1 at 3", "a2 unmeasured", "Lot 7 unmeasured"]
    expect tab.address() == "/orders/N-1"
    expect tab.texts(css(".history p"))[0] == "Measured A1 at +3."
  })
}
