import test_tabs { css }
import server/scenarios
import ../share/rolls { Shade }
import ./desk { Desk, first_readings, open_desk, usual_shades }
import ./main { play }
import ./measuring

with scenarios

// N-1's offer is accepted. N-2's is only made, so none of its rolls is awaited.
fn desk_with_returns() -> Desk {
  desk = open_desk()
  desk.enter("N-2", desk.alder)
  for number in ["N-1", "N-2"] {
    desk.measure_all(number)
    desk.offer(number)
  }

  desk.accept("N-1")
  desk
}

test "an order is being redyed once its last roll is checked in" with test_tabs {
  play(() => {
    desk = desk_with_returns()
    tab = desk.tom.open_tab("/returns")
    expect tab.texts(css("td strong")) == ["A", "B", "C", "F"]
      and tab.texts(css("hgroup p")) == ["4 rolls, 170.5 m in all"]
    expect tab.texts(css("tbody td"))[1..5] == ["Alder Shirts", "A", "40.0 m", "−1"]
    tab.click("Check in B of N-1")
    expect tab.texts(css("hgroup p")) == ["3 rolls, 128.0 m in all"]
    tab.click("Undo")
    expect tab.texts(css("hgroup p")) == ["4 rolls, 170.5 m in all"]

    tab.visit("/orders/N-1")
    for label in ["A", "B", "C"] { tab.click("Roll {label}") }
    expect tab.is_visible("Back at the dye house: 3 of 4") and desk.order().stage is :returning
    tab.click("Roll F")
    expect tab.texts(css("header .badge")) == ["Being redyed"]
    expect desk.tom.send(Server.returns.awaited()).is_empty()
    tab.visit("/")
    expect tab.texts(css(".queue strong")) == ["0", "0", "1", "0", "0", "1"]
    tab.click(css(".queue", showing: "Being redyed"))
    expect tab.texts(css(".row-link")) == ["N-1"]
  })
}

test "a roll is redyed to match those that stay, or the approved shade if none does"
    with test_tabs {
  play(() => {
    desk = desk_with_returns()
    desk.enter("N-3", desk.alder)
    too_dark = usual_shades.map(((label, _)) => (label, Shade(-7)))
    desk.tom.send(Server.measuring.save(desk.id("N-3"), first_readings(too_dark)))
    desk.offer("N-3")
    desk.accept("N-3")
    targets = desk.tom.open_tab("/returns").texts(css(".target"))
    expect targets.size == 10 and targets[3] == "+3 to +4" and targets[4] == "0"
  })
}

test "a customer sees only their own rolls to send, and can't check one in" with test_tabs {
  play(() => {
    desk = desk_with_returns()
    tab = desk.ann.open_tab("/returns")
    expect tab.texts(css("td strong")) == ["A", "B", "C", "F"] and not tab.is_visible("Check in")
    tab.visit("/orders/N-1")
    expect tab.is_disabled("Roll A")
    expect desk.ann.send(Server.returns.set_back(desk.id(), "A", true)) fails e
      and e.kind is :forbidden
    expect desk.bo.open_tab("/returns").texts(css("hgroup p")) == ["0 rolls, 0.0 m in all"]
  })
}

test "only a roll that's due back can be checked in, and twice counts as once" {
  play(() => {
    desk = desk_with_returns()
    for (number, label) in [("N-1", "D"), ("N-1", "Z"), ("N-2", "A")] {
      expect desk.tom.send(Server.returns.set_back(desk.id(number), label, true)) fails e
        and e.message == "The customer hasn't agreed to send roll {label} back."
    }

    for person in [copy desk.tom, copy desk.mia] {
      person.send(Server.returns.set_back(desk.id(), "A", true))
    }

    expect desk.order().checked_in == ["A"]
  })
}
