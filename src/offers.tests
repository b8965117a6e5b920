import tasks
import test_tabs { css }
import server/scenarios { becomes_true }
import ./desk { desk_with_offer, first_readings, open_desk, usual_terms }
import ./main { play }
import ./measuring
import ./answers

with scenarios

test "a manager makes an offer, which the customer sees, and then withdraws it" with test_tabs {
  play(() => {
    desk = open_desk()
    desk.measure_all()
    (ours, theirs) = (desk.mia.open_tab("/orders/N-1"), desk.ann.open_tab("/orders/N-1"))
    expect ours.texts(css(".offer-terms")) == [usual_terms]
    ours.type("Message to the customer (optional)", "We can collect on Friday.")
    ours.click("Make this offer")
    expect becomes_true(15s, () => theirs.texts(css(".offer-terms")) == [usual_terms])
    expect theirs.has_text(css(".next-step"), "We can collect on Friday.")
    expect theirs.count(css("td .verdict")) == 6
    expect theirs.texts(css(".kept .roll b")) == ["E", "D"]
    expect theirs.texts(css(".history p"))[0]
      == "Made offer 1, to take back rolls A, B, C, and F (170.5 m)."

    ours.click("Withdraw the offer")
    ours.click("Withdraw")
    expect becomes_true(15s, () => theirs.count(css(".offer-terms")) == 0)
    expect theirs.is_visible("Offer 1 no longer stands. The history says why.")
  })
}

test "a message is quoted if its box goes, and the box comes back empty" with test_tabs {
  play(() => {
    desk = open_desk()
    desk.measure_all()
    (tab, box) = (desk.mia.open_tab("/orders/N-1"), "Message to the customer (optional)")
    tab.type(box, "We will collect on Friday")
    desk.correct(typed => typed.packing_list += "\nG 30")
    expect becomes_true(15s, () => not tab.is_visible(box))
    expect tab.screen().contains("We will collect on Friday")
    desk.remeasure("G", 3)
    expect becomes_true(15s, () => tab.is_visible(box)) and tab.value(box) == ""
  })
}

test "a manager can withdraw an offer that has been disputed" with test_tabs {
  play(() => {
    desk = desk_with_offer()
    desk.ann.send(Server.answers.dispute(desk.seen(), "No."))
    tab = desk.mia.open_tab("/orders/N-1")
    expect tab.is_visible("Withdraw the offer")
    tab.click("Withdraw the offer")
    tab.click("Withdraw")
    expect desk.order().stage is :ready
  })
}

test "an offer can take back nothing, or everything" with test_tabs {
  play(() => {
    desk = open_desk()
    (shade, expected) = each(
      (4, "Every roll is within the order's limits, so none comes back."),
      (
        5,
        "No roll is close enough to the approved shade, so the whole order comes back to be redyed (6 rolls, 306.0 m).",
      ),
    )
    readings = desk.order().rolls.map(roll => first_readings([(roll.label, shade)])[0])
    desk.tom.send(Server.measuring.save(desk.id(), readings))
    desk.offer()
    expect desk.ann.open_tab("/orders/N-1").texts(css(".offer-terms")) == [expected]
  })
}

test "a new measurement cancels the offer, even if it's the same number" with test_tabs {
  play(() => {
    desk = desk_with_offer()
    tab = desk.tom.open_tab("/orders/N-1/measure")
    expect tab.is_visible("Saving a measurement cancels offer 1.")
    tab.type("Shade of F", "6")
    tab.click("Save measurements")
    expect tab.texts(css("header .badge")) == ["Ready for an offer"]
    expect tab.texts(css(".history p"))[..2] == ["That canceled offer 1.", "Measured F at +6."]
    expect desk.order().offer is none
  })
}

test "only a manager makes or withdraws an offer, and only once every roll is measured"
    with test_tabs {
  play(() => {
    desk = open_desk()
    expect desk.offer() fails e and e.message == "Every roll has to be measured first."
    desk.measure_all()
    for person in [copy desk.tom, copy desk.ann] {
      expect not person.open_tab("/orders/N-1").is_visible("Make this offer")
      expect person.send(Server.offers.make(desk.seen(), "")) fails e and e.kind is :forbidden
    }

    desk.offer()
    expect desk.offer() fails e and e.message == "There's already an offer. Withdraw it first."
    for person in [copy desk.tom, copy desk.ann] {
      expect not person.open_tab("/orders/N-1").is_visible("Withdraw the offer")
      expect person.send(Server.offers.withdraw(desk.seen())) fails e and e.kind is :forbidden
    }
  })
}

test "a manager whose screen is behind a new measurement has to look again" with test_tabs {
  play(() => {
    desk = open_desk()
    desk.measure_all()
    tab = desk.mia.open_tab("/orders/N-1")
    tab.hide()
    desk.remeasure("F", -1)
    tab.show()
    tab.click("Make this offer")
    expect tab.has_text(css("body"), "has changed since") and desk.order().offer is none
    tab.click("Make this offer")
    expect tab.has_text(css(".offer-terms"), "takes back rolls D and E")
    expect desk.order().stage is :offered
  })
}

test "an offer that races a measurement never survives it" {
  play(() => {
    desk = open_desk()
    desk.measure_all()
    seen = desk.seen()
    simulate(only: [], () => {
      _ = tasks.map_index(2, i => {
        if i == 0 {
          _ = desk.mia.post_call(Server.offers.make(seen, ""))
        } else {
          desk.remeasure("D", 9)
        }

        i
      })

      expect desk.order().offer is none
    })
  })
}

test "a withdrawal that's late doesn't take away the next offer" {
  play(() => {
    desk = desk_with_offer()
    first = desk.seen()
    desk.remeasure("F", -1)
    desk.offer()
    expect desk.mia.send(Server.offers.withdraw(first)) fails e and e.code == "changed_elsewhere"
  })
}
