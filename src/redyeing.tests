import tasks
import test_tabs { css }
import server/scenarios
import ./dye_house { accept_order, check_in, desk_with_r1, desk_with_r1_redyed, measure, passing }
import ./main { play }
import ./returns

with scenarios

test "the staff have one list of every order's rolls that are at the dye house" with test_tabs {
  play(() => {
    desk = desk_with_r1()
    tab = desk.tom.open_tab("/")
    tab.click("Redyeing")
    expect tab.texts(css("hgroup p")) == ["0 rolls, 0.0 m at their latest lengths"]

    check_in(desk, ["A", "B"])
    accept_order(desk, "R-2", "X 30\nY 30", [("X", 6), ("Y", 7)])
    check_in(desk, ["X", "Y"], "R-2")
    measure(desk, [("X", 4, 29.5), ("Y", 5, 30)], "R-2")
    tab.reload()
    expect tab.texts(css("tbody td")).chunks(8).map(row => row[2..].join(" | ")) == [
      "A | 40.0 m | −3 | +1 | −1 to +3 | Not measured yet",
      "B | 42.5 m | −4 | +1 | −1 to +3 | Not measured yet",
      "X | 29.5 m | +4 | 0 | −4 to +4 | Passes",
      "Y | 30.0 m | +5 | 0 | −4 to +4 | Doesn't pass",
    ]
    expect tab.texts(css("hgroup p")) == ["4 rolls, 142.0 m at their latest lengths"]

    expect not desk.ann.open_tab("/").is_visible("Redyeing")
    expect desk.ann.send(Server.redyeing.list()) fails e and e.kind is :forbidden
  })
}

test "only a roll that's at the dye house is measured again, and any other spoils the save" {
  play(() => {
    desk = desk_with_r1()
    check_in(desk, ["A", "B"])
    before = desk.order("R-1")
    for label in ["C", "K", "Z"] {
      expect measure(desk, [("A", 1, 40), (label, 1, 30)]) fails e
        and e.message == "Roll {label} isn't at the dye house for redyeing."
    }

    expect measure(desk, []) fails e and e.kind is :invalid
    expect desk.order("R-1") == before and passing(desk).is_empty()
  })
}

test "the latest measurement counts, and the accepted offer keeps its own" with test_tabs {
  play(() => {
    desk = desk_with_r1_redyed()
    accepted = desk.order("R-1")
    expect accepted.stage is :redyeing and passing(desk) == ["A", "B", "C", "D"]
    measure(desk, [("A", -2, 40), ("D", 4, 44.5)])
    expect passing(desk) == ["B", "C"]
    now = desk.order("R-1")
    expect (now.offer, now.rolls) == (accepted.offer, accepted.rolls) and now.rolls[4].shade == 6
    expect desk.ann.open_tab("/orders/R-1").texts(css(".history p"))[0]
      == "Measured A at −2 (40.0 m), D at +4 (44.5 m) after redyeing."
  })
}

test "a length can be up to what was delivered, even if the last was shorter" {
  play(() => {
    desk = desk_with_r1_redyed()
    expect measure(desk, [("D", 3, 50.1)]) fails e
      and e.message == "Roll D can't be longer than the 50.0 m that was delivered."
    measure(desk, [("D", 3, 0.1)])
    measure(desk, [("D", 3, 50)])
  })
}

test "a check-in can't be undone once its roll has been measured again" {
  play(() => {
    desk = desk_with_r1()
    check_in(desk, ["A", "B"])
    measure(desk, [("A", 1, 40)])
    desk.tom.send(Server.returns.set_back(desk.id("R-1"), "B", false))
    expect desk.tom.send(Server.returns.set_back(desk.id("R-1"), "A", false)) fails e
      and e.message == "Roll A has been measured again, so its check-in stands."
    expect desk.tom.send(Server.redyeing.list()).map(roll => roll.label) == ["A"]
  })
}

test "both sides see where each returned roll is, with its latest measurement" with test_tabs {
  play(() => {
    desk = desk_with_r1()
    check_in(desk, ["A", "B"])
    measure(desk, [("A", 1, 39.5)])
    for reader in [copy desk.ann, copy desk.tom] {
      tab = reader.open_tab("/orders/R-1")
      expect tab.texts(css(".returned td")).chunks(4).map(row => row.join(" | ")) == [
        "A | 39.5 m | +1 | At the dye house Passes",
        "B | 42.5 m | −4 | At the dye house Not measured yet",
        "C | 38.0 m | +5 | Still to come back",
        "D | 50.0 m | +6 | Still to come back",
      ]
      expect tab.texts(css(".aim")) == ["The target is +1, and the passing range is −1 to +3."]
    }

    ours = desk.tom.open_tab("/orders/R-1")
    expect ["A", "B", "C"].map(label => ours.is_disabled("Roll {label}")) == [true, false, false]
  })
}

test "two people can measure different redyed rolls at once, but not the same one" {
  play(() => {
    desk = desk_with_r1()
    check_in(desk, ["A", "B"])
    (people, id) = ([copy desk.tom, copy desk.mia, copy desk.mia], desk.id("R-1"))
    simulate(only: [], () => {
      saved = tasks.map_index(3, i => {
        reading = RedyedReading {
          label: ["A", "A", "B"][i],
          shade: i,
          meters: 40,
          times_measured: 1,
        }

        people[i].post_call(Server.redyeing.measure(id, [reading])).status() < 300
      })

      expect saved[0] != saved[1] and saved[2]
      expect desk.tom.send(Server.redyeing.list()).filter_map(roll => roll.shade)
        == [if saved[0] { 0 } else { 1 }, 2]
    })
  })
}
