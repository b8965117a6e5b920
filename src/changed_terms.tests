// An offer lists each change to the limits or the packing list since the complaint or the first
// measurement.
import test_tabs { BrowserTab, css }
import server/scenarios { becomes_true }
import ../share/rolls { Limits }
import ./answers
import ./complaints
import ./desk { Desk, desk_with_offer, open_desk, usual_terms }
import ./main { play }
import ./order { Happening }
import ./rules/breaking { recorded }
import ./rules/sample_orders { measured_order }

with scenarios, test_tabs

const widened = "Changed the limits from ±4 with a spread of 2 to ±6 with a spread of 8."
const tightened = "Changed the limits from ±6 with a spread of 8 to ±4 with a spread of 2."

fn complain(desk: Desk) {
  desk.ann.send(Server.complaints.add(desk.id(), "It's patchy."))
}

fn widen(desk: Desk) {
  desk.correct(typed => typed.limits = Limits { distance: 6, spread: 8 })
}

// The terms, and then each change that's listed with them.
fn terms_in(tab: BrowserTab, place: Str) -> List<Text> {
  tab.texts(css("{place} :is(.offer-terms, .changed-terms li > p, .roll-changes div)"))
}

// Makes the offer, and returns its terms, which have to read the same in every place.
fn offered_terms(desk: Desk) -> List<Text> {
  ours = desk.mia.open_tab("/orders/N-1")
  proposed = terms_in(ours, ".next-step")
  ours.click("Make this offer")
  expect terms_in(ours, ".next-step") == proposed
  expect terms_in(desk.tom.open_tab("/orders/N-1"), ".next-step") == proposed

  theirs = desk.ann.open_tab("/orders/N-1")
  expect terms_in(theirs, ".next-step") == proposed
  theirs.click("Accept the offer")
  expect terms_in(theirs, "dialog") == proposed
  theirs.click("Accept")
  expect desk.order().is_accepted and terms_in(theirs, ".next-step") == proposed
  expect theirs.count(css(".changed-terms")) == if proposed.size > 1 { 1 } else { 0 }
  proposed
}

test "an offer says that the limits were widened after the complaint" {
  play(() => {
    desk = open_desk()
    complain(desk)
    is_measured_first = each(true, false)
    if is_measured_first { desk.measure_all() }
    widen(desk)
    if not is_measured_first { desk.measure_all() }
    expect offered_terms(desk)
      == ["Every roll is within the order's limits, so none comes back.", widened]
  })
}

test "an offer lists a correction since the first measurement, even if the complaint came later" {
  play(() => {
    desk = open_desk()
    desk.measure_all()
    desk.correct(typed => typed.packing_list = "A 60\nB 42.5\nC 38\nD 70\nE 65.5")
    if each(false, true) { complain(desk) }
    expect offered_terms(desk) == [
      "The dye house takes back rolls D and E to redye (2 rolls, 135.5 m). The rest stays (3 rolls, 140.5 m).",
      "Corrected the packing list, from 306.0 m in all to 276.0 m.",
      "Roll A went from 40.0 m to 60.0 m.",
      "Roll F (50.0 m) was removed.",
    ]
  })
}

test "an offer lists no change from before the complaint, and none to the fabric" {
  play(() => {
    desk = open_desk()
    desk.correct(typed => typed.limits.spread = 3)
    complain(desk)
    desk.measure_all()
    desk.correct(typed => typed.fabric.name = "Organic poplin")
    expect offered_terms(desk) == [usual_terms]
  })
}

test "an offer lists a change that was undone, even if that was after an earlier offer" {
  play(() => {
    desk = open_desk()
    complain(desk)
    desk.measure_all()
    widen(desk)
    if each(false, true) { desk.offer() }
    desk.correct(typed => typed.limits = Limits { distance: 4, spread: 2 })
    expect offered_terms(desk) == [usual_terms, widened, tightened]
  })
}

test "an offer folds no roll away, and lists the removal of the only one that was measured" {
  play(() => {
    desk = open_desk()
    desk.remeasure("F", 6)
    desk.correct(typed => typed.packing_list = "A 40")
    desk.remeasure("A", 0)
    desk.offer()
    tab = desk.ann.open_tab("/orders/N-1")
    tab.click("Accept the offer")
    expect terms_in(tab, "dialog")[2..].map(line => Text(line[5..6])) == ["B", "C", "D", "E", "F"]
    expect tab.count(css(".next-step details")) == 0
  })
}

test "a disputed offer still lists the changes, for repeating it or accepting it after all" {
  play(() => {
    desk = open_desk()
    desk.measure_all()
    widen(desk)
    desk.offer()
    desk.ann.send(Server.answers.dispute(desk.seen(), "No."))
    expect terms_in(desk.mia.open_tab("/orders/N-1"), ".next-step")[1..] == [widened]
    tab = desk.ann.open_tab("/orders/N-1")
    tab.click("Accept it after all")
    expect terms_in(tab, "dialog")[1..] == [widened]
  })
}

test "a change that's made while the customer is confirming stops their acceptance" {
  play(() => {
    desk = desk_with_offer()
    tab = desk.ann.open_tab("/orders/N-1")
    tab.click("Accept the offer")
    tab.hide()
    widen(desk)
    desk.offer()
    tab.show()
    if each(true, false) {
      expect becomes_true(15s, () => terms_in(tab, "dialog").has(widened))
    }

    tab.click("Accept")
    expect tab.has_text(css("body"), "has changed since") and desk.order().stage is :offered
    tab.click("Accept the offer")
    expect terms_in(tab, "dialog")[1..] == [widened]
    tab.click("Accept")
    expect desk.order().is_accepted
  })
}

test "an offer lists a correction from before rolls were named" {
  old_line: Happening = :changed_rolls(135, 90)
  expect recorded("mia", measured_order(), old_line).changed_terms().map(line => line.what)
    == [old_line]
}
