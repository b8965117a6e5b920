import tasks
import test_tabs { css }
import server/scenarios { checkpoint, wait }
import ./desk { mails_to }
import ./dye_house { check_in, desk_with_r1, desk_with_r1_redyed, measure, ship, write_off }
import ./main { play }
import ./people { id_of }
import ./redyeing
import ./returns

with scenarios

test "a manager writes off the last roll with a reason, which settles the order" with test_tabs {
  play(() => {
    desk = desk_with_r1_redyed()
    _ = desk.add_other_ann()
    wait(1m)
    since = checkpoint()
    ship(desk, ["C", "D"])
    measure(desk, [("A", 2, 38.5), ("B", 0, 41)])
    ship(desk, ["A"])
    expect not desk.tom.open_tab("/orders/R-1").is_visible("Write off B")
    expect desk.tom.send(Server.redyeing.write_off(desk.seen("R-1"), "B", "Streaked.")) fails e
      and e.kind is :forbidden

    tab = desk.mia.open_tab("/orders/R-1")
    tab.click("Write off B")
    expect tab.has_text(css("dialog"), "The customer will read this.")
      and tab.has_text(css("dialog"), "This is final.")
    tab.type("Why is it being written off?", "  ")
    tab.click("Write it off")
    expect desk.order("R-1").stage is :redyeing
    tab.type("Why is it being written off?", "Streaked in the second bath")
    tab.click("Write it off")
    expect tab.texts(css("header .badge")) == ["Settled"] and tab.count(css("dialog")) == 0
    expect desk.tom.send(Server.redyeing.list()).is_empty()

    theirs = desk.ann.open_tab("/orders/R-1")
    expect theirs.texts(css(".place"))[..2] == ["Shipped in shipment 2", "Written off"]
    expect theirs.texts(css(".history p"))[0] == "Wrote off roll B (42.5 m)."
    expect theirs.texts(css(".history blockquote")) == ["Streaked in the second bath"]

    wait(1m)
    expect since.outgoing_calls("MAIL").size == 6
    for name in ["ann", "other"] {
      mails = mails_to(name, since).sorted()
      expect mails.size == 3
        and mails[0]
          == (
            "A roll of order R-1 was written off",
            "We've written off roll B (42.5 m) of order R-1, for this reason:\n\nStreaked in the second bath\n\nYou can see the order here:\n\nhttps://app.example/orders/R-1\n",
          )
    }
  })
}

test "nothing more is done with a roll once it's shipped or written off" {
  play(() => {
    desk = desk_with_r1()
    check_in(desk, ["A", "B", "C", "D"])
    measure(desk, [("A", 2, 38.5)])
    ship(desk, ["A"])
    write_off(desk, "B")
    before = desk.order("R-1")
    for label in ["A", "B"] {
      expect measure(desk, [(label, 1, 30)]) fails e and e.kind is :invalid
      expect ship(desk, [label]) fails e and e.kind is :invalid
      expect write_off(desk, label) fails e and e.kind is :invalid
      expect desk.tom.send(Server.returns.set_back(before.id, label, false)) fails e
        and e.message == "Roll {label} has been shipped or written off, so its check-in stands."
    }

    expect desk.order("R-1") == before
  })
}

test "only a roll that's at the dye house is written off, even with nobody to mail" {
  play(() => {
    desk = desk_with_r1()
    check_in(desk, ["A"])
    desk.mia.send(Server.people.set_disabled(id_of(desk.mia, "Ann"), true))
    for label in ["B", "K", "Z"] {
      expect write_off(desk, label) fails e
        and e.message == "Roll {label} isn't at the dye house for redyeing."
    }

    write_off(desk, "A")
    expect desk.order("R-1").stage is :returning
  })
}

test "a write-off is refused if the order has changed since it was shown" with test_tabs {
  play(() => {
    desk = desk_with_r1_redyed()
    (tab, old_screen) = (desk.mia.open_tab("/orders/R-1"), desk.seen("R-1"))
    tab.click("Write off B")
    tab.type("Why is it being written off?", "It's too dark.")
    measure(desk, [("B", 1, 42.5)])
    wait(15s)
    expect desk.mia.send(Server.redyeing.write_off(old_screen, "B", "It's too dark.")) fails _
    tab.click("Write it off")
    expect tab.has_text(css("dialog"), "changed")
      and desk.tom.send(Server.redyeing.list()).size == 4
    tab.click("Write it off")
    expect desk.tom.send(Server.redyeing.list()).map(roll => roll.label) == ["A", "C", "D"]
  })
}

test "when a roll is shipped and written off at once, just one is saved and mailed" {
  play(() => {
    desk = desk_with_r1_redyed()
    wait(1m)
    (seen, since) = (desk.seen("R-1"), checkpoint())
    requests = [
      desk.tom.new_call(Server.redyeing.ship(seen, ["B"])),
      desk.mia.new_call(Server.redyeing.write_off(seen, "B", "It's torn.")),
    ]
    simulate(only: [], () => {
      saved = tasks.map_index(2, i => requests[i].send().status() < 300)
      wait(1m)
      expect saved[0] != saved[1]
      expect since.outgoing_calls("MAIL").map(sent => sent.body.contains("written off"))
        == [saved[1]]
    })
  })
}
