import tasks
import test_tabs { css }
import server/scenarios { becomes_true, checkpoint, wait }
import ../share/matching { Band }
import ./desk { Desk, mails_to }
import ./dye_house {
  accept_order, check_in, desk_with_r1, desk_with_r1_redyed, measure, passing, ship,
}
import ./main { play }
import ./people { id_of }
import ./redyeing

with scenarios

fn passing_range(desk: Desk, number: Str = "R-1") -> (Int, Int) {
  Band { darkest, lightest } = desk.order(number).returns?.passing_range else never
  (darkest, lightest)
}

// The labels of each shipment's rolls.
fn shipments(desk: Desk) -> List<Text> {
  desk.order("R-1").history.filter_map(line => {
    :shipped(number, rolls) = line.what else return none
    "{number}: {rolls.map(roll => Text(roll.label)).join(" ")}"
  })
}

test "a roll is shipped while others are still to come back, which moves their target"
    with test_tabs {
  play(() => {
    desk = desk_with_r1()
    check_in(desk, ["A", "B"])
    expect ship(desk, ["A"]) fails e
      and e.message == "Roll A hasn't been measured since it was checked in."
    measure(desk, [("A", 3, 40)])
    ship(desk, ["A"])
    expect desk.order("R-1").stage is :returning
    for reader in [copy desk.ann, copy desk.tom] {
      tab = reader.open_tab("/returns")
      expect tab.texts(css("td strong")) == ["C", "D"]
      expect tab.texts(css(".target")) == ["+1 to +3", "+1 to +3"]
    }

    expect desk.tom.open_tab("/redyeing").texts(css("td strong, .target")) == ["B", "+1 to +3"]
  })
}

test "the proposed shipment goes once it's confirmed, and narrows the passing range"
    with test_tabs {
  play(() => {
    desk = desk_with_r1_redyed()
    tab = desk.tom.open_tab("/orders/R-1")
    expect tab.texts(css(".proposal"))
      == ["The most that can go together is rolls C and D (2 rolls, 88.0 m)."]
    tab.click("Ship the chosen rolls")
    tab.click("Cancel")
    expect shipments(desk).is_empty()

    tab.click("Ship the chosen rolls")
    expect tab.texts(css("dialog p"))[0]
      .starts_with("C at +2 (38.0 m), D at +3 (50.0 m). That's 2 rolls, 88.0 m.")
    tab.set_network(each(:ok, :lost_reply(1)))
    tab.click("Ship")
    expect becomes_true(45s, () => tab.is_visible("No roll at the dye house passes yet."))
    expect shipments(desk) == ["1: C D"]
      and passing_range(desk) == (1, 3)
      and passing(desk).is_empty()
    expect tab.texts(css(".place"))
      == ["At the dye house", "At the dye house", "Shipped in shipment 1", "Shipped in shipment 1"]
    expect tab.texts(css(".history p"))[0] == "Sent shipment 1, of rolls C and D (88.0 m)."
    expect tab.texts(css(".offer-terms"))[0].contains("(4 rolls, 170.5 m)")
    expect desk.order("R-1").rolls[4].shade == 6
  })
}

test "a shipment that breaks a rule is refused whole, and names a roll at fault" {
  play(() => {
    desk = desk_with_r1_redyed()
    measure(desk, [("B", -2, 42.5)])
    before = desk.order("R-1")
    mistakes: List<(List<Text>, Text)> = [
      (["A", "D"], "Rolls A and D differ by more than the allowed spread, so nothing was shipped."),
      (["A", "B"], "Roll B doesn't pass, so nothing was shipped."),
      (["C", "K"], "Roll K isn't at the dye house for redyeing."),
      ([], "Choose at least one roll to ship."),
    ]

    for (labels, why) in mistakes { expect ship(desk, labels) fails e and e.message == why }
    expect desk.ann.send(Server.redyeing.ship(desk.seen("R-1"), ["C"])) fails e
      and e.kind is :forbidden
    expect desk.order("R-1") == before

    ship(desk, ["D", "D"])
    expect ship(desk, ["C", "D"]) fails e
      and e.message == "Roll D isn't at the dye house for redyeing."
    ship(desk, ["C"])
    expect shipments(desk) == ["1: D", "2: C"]
  })
}

test "a tie in latest lengths goes to the closer rolls, and the staff can choose others"
    with test_tabs {
  play(() => {
    desk = desk_with_r1_redyed()
    measure(desk, [("D", 3, 44.5)])
    tab = desk.tom.open_tab("/orders/R-1")
    expect ["A", "B", "C", "D"].map(label => tab.is_checked("Ship {label}"))
      == [true, true, false, false]
    tab.click("Ship C")
    tab.click("Ship the chosen rolls")
    tab.click("Ship")
    expect tab.has_text(css(".ship-form"), "Rolls A and C differ by more than the allowed spread")
    tab.click("Ship A")
    expect tab.texts(css(".ship-form output")) == ["2 rolls, 80.5 m"]
    tab.click("Ship the chosen rolls")
    tab.click("Ship")
    expect shipments(desk) == ["1: B C"]
      and passing_range(desk) == (0, 2)
      and passing(desk).is_empty()
    expect desk.ann.open_tab("/orders/R-1").count(css(".ship-form")) == 0
  })
}

test "if no roll stays, the first shipment sets the target" {
  play(() => {
    desk = desk_with_r1()
    accept_order(desk, "R-2", "X 30\nY 30", [("X", 6), ("Y", 7)])
    check_in(desk, ["X", "Y"], "R-2")
    expect passing_range(desk, "R-2") == (-4, 4)
    measure(desk, [("X", 4, 30)], "R-2")
    ship(desk, ["X"], "R-2")
    expect desk.tom.send(Server.redyeing.list()).map(roll => roll.target)
      == [Band { darkest: 4, lightest: 4 }]
    expect passing_range(desk, "R-2") == (2, 4)
    for shade in [0, 5, 2] {
      measure(desk, [("Y", shade, 30)], "R-2")
      expect passing(desk).has("Y") == (shade == 2)
    }

    ship(desk, ["Y"], "R-2")
    expect desk.order("R-2").stage is :settled
  })
}

test "a shipment has a delivery note and a mail, for its own customer and without the notes"
    with test_tabs {
  play(() => {
    desk = desk_with_r1_redyed()
    _ = desk.add_other_ann()
    desk.add_note("R-1", "Jet 3 ran cold.")
    measure(desk, [("A", 2, 38.5)])
    wait(1m)
    since = checkpoint()
    ship(desk, ["D", "C"])
    ship(desk, ["A"])
    wait(1m)
    for reader in [copy desk.ann, copy desk.tom] {
      tab = reader.open_tab("/orders/R-1")
      tab.click("Delivery note 1")
      expect tab.texts(css("td")) == ["C", "+2", "38.0 m", "D", "+3", "50.0 m"]
      facts = tab.texts(css("dd"))
      expect facts[..3] == ["R-1", "Alder Shirts", "1"] and facts[4] == "2 rolls, 88.0 m"
      expect not tab.screen().contains("Jet 3")
      tab.visit("/orders/R-1/shipments/2")
      expect tab.texts(css("td")) == ["A", "+2", "38.5 m"]
      tab.visit("/orders/R-1/shipments/3")
      expect tab.is_visible("Order R-1 has no shipment 3.")
    }

    expect desk.bo.open_tab("/orders/R-1/shipments/1")
      .is_visible("You have no order with that number.")
    expect since.outgoing_calls("MAIL").size == 4
    link = "The delivery note is here:\n\nhttps://app.example/orders/R-1/shipments"
    for name in ["ann", "other"] {
      expect mails_to(name, since).sorted() == [
        (
          "Shipment 1 of order R-1 is on its way",
          "We've redyed and shipped 88.0 m of order R-1.\n\nRoll C: 38.0 m\nRoll D: 50.0 m\n\n{link}/1\n",
        ),
        (
          "Shipment 2 of order R-1 is on its way",
          "We've redyed and shipped 38.5 m of order R-1.\n\nRoll A: 38.5 m\n\n{link}/2\n",
        ),
      ]
    }
  })
}

test "having nobody to mail doesn't stop a shipment" {
  play(() => {
    desk = desk_with_r1_redyed()
    desk.mia.send(Server.people.set_disabled(id_of(desk.mia, "Ann"), true))
    since = checkpoint()
    ship(desk, ["C"])
    wait(1m)
    expect shipments(desk) == ["1: C"] and since.outgoing_calls("MAIL").is_empty()
  })
}

test "when two people ship at once, just one shipment is saved and mailed" {
  play(() => {
    desk = desk_with_r1_redyed()
    wait(1m)
    (people, seen, since) = ([copy desk.tom, copy desk.mia], desk.seen("R-1"), checkpoint())
    choices: List<List<Text>> = [["C", "D"], ["A", "B"]]
    simulate(only: [], () => {
      saved = tasks.map_index(
        2,
        i => people[i].post_call(Server.redyeing.ship(seen, choices[i])).status() < 300,
      )
      expect saved[0] != saved[1]
        and shipments(desk) == [if saved[0] { "1: C D" } else { "1: A B" }]
      wait(1m)
      expect since.outgoing_calls("MAIL").map(sent => sent.body.contains("Roll C")) == [saved[0]]
    })
  })
}

test "whoever is beaten to a shipment is told, even if no roll passes any more" with test_tabs {
  has_pressed = each(true, false)
  play(() => {
    desk = desk_with_r1_redyed()
    tab = desk.mia.open_tab("/orders/R-1")
    for label in ["A", "B", "C", "D"] { tab.click("Ship {label}") }
    tab.click("Ship the chosen rolls")
    if has_pressed {
      tab.set_network(:late_request(5s))
      tab.click("Ship")
    }

    ship(desk, ["C", "D"])
    wait(30s)
    if not has_pressed { tab.click("Ship") }
    expect shipments(desk) == ["1: C D"] and tab.has_text(css(".ship-form"), "changed")
  })
}

// When the other's measurement reaches the screen of whoever is shipping.
type Arrival = too_late | before_the_press | during_the_question

test "shipping from a screen that's out of date is refused" with test_tabs {
  arrival = each(Arrival.all)
  play(() => {
    desk = desk_with_r1_redyed()
    tab = desk.tom.open_tab("/orders/R-1")
    if arrival is not :before_the_press { tab.click("Ship the chosen rolls") }
    if arrival is :too_late {
      tab.set_network(:late_request(5s))
      tab.click("Ship")
    }

    measure(desk, [("D", 2, 50)])
    wait(15s)
    if arrival is :before_the_press { tab.click("Ship the chosen rolls") }
    if arrival is not :too_late { tab.click("Ship") }
    expect shipments(desk).is_empty() and tab.has_text(css(".ship-form"), "changed")

    tab.set_network(:ok)
    wait(15s)
    tab.click("Ship the chosen rolls")
    tab.click("Ship")
    expect shipments(desk) == ["1: B C D"]
  })
}
