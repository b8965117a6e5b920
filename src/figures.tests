// The six figures on an accepted order's page, and what the list of orders makes of them.
import test_tabs { css }
import server/scenarios
import ./desk { Desk }
import ./dye_house {
  accept_order, check_in, desk_with_r1, desk_with_r1_redyed, measure, ship, write_off,
}
import ./main { play }

with scenarios, test_tabs

// Kept, still to come back, at the dye house, shipped, shrunk and written off.
fn figures(desk: Desk, number: Str = "R-1") -> Text {
  shown = [copy desk.ann, copy desk.tom].map(
    reader => reader.open_tab("/orders/{number}").texts(css(".figures dd"))
  )
  expect shown[0] == shown[1]
  shown[0].join(", ")
}

test "the figures follow each roll as it comes back and is shipped" {
  play(() => {
    desk = desk_with_r1()
    expect desk.ann.open_tab("/orders/R-1").texts(css(".figures dt"))
      == ["Kept", "Still to come back", "At the dye house", "Shipped", "Shrunk", "Written off"]
    expect figures(desk) == "200.0 m, 170.5 m, 0.0 m, 0.0 m, 0.0 m, 0.0 m"
    check_in(desk, ["A", "B"])
    measure(desk, [("A", 3, 40)])
    ship(desk, ["A"])
    expect figures(desk) == "200.0 m, 88.0 m, 42.5 m, 40.0 m, 0.0 m, 0.0 m"
  })
}

test "shrinkage counts only once a roll is shipped" {
  play(() => {
    desk = desk_with_r1_redyed()
    measure(desk, [("D", 3, 44.5)])
    ship(desk, ["B", "C"])
    expect figures(desk) == "200.0 m, 0.0 m, 90.0 m, 80.5 m, 0.0 m, 0.0 m"
    write_off(desk, "D")
    expect figures(desk) == "200.0 m, 0.0 m, 40.0 m, 80.5 m, 0.0 m, 50.0 m"
  })
}

test "a settled order accounts for every meter" {
  play(() => {
    desk = desk_with_r1_redyed()
    ship(desk, ["C", "D"])
    measure(desk, [("A", 2, 38.5)])
    ship(desk, ["A"])
    write_off(desk, "B")
    expect figures(desk) == "200.0 m, 0.0 m, 0.0 m, 126.5 m, 1.5 m, 42.5 m"

    accept_order(desk, "R-2", "X 30", [("X", 1)])
    expect figures(desk, "R-2") == "30.0 m, 0.0 m, 0.0 m, 0.0 m, 0.0 m, 0.0 m"
    expect desk.order("R-2").stage is :settled and figures(desk, "N-1") == ""
  })
}

fn to_redye(desk: Desk) -> Text {
  shown = [copy desk.ann, copy desk.tom].map(
    reader => reader.open_tab("/?search=R-1").texts(css("tbody td")).reversed()[1]
  )
  expect shown[0] == shown[1]
  shown[0]
}

test "the list shows what's still to come back or at the dye house as to redye" {
  play(() => {
    desk = desk_with_r1()
    expect to_redye(desk) == "170.5 m"
    check_in(desk, ["A", "B", "C", "D"])
    measure(desk, [("A", 2, 38.5), ("C", 2, 38), ("D", 3, 50)])
    expect to_redye(desk) == "170.5 m"
    ship(desk, ["C", "D"])
    expect to_redye(desk) == "82.5 m"
    ship(desk, ["A"])
    write_off(desk, "B")
    expect to_redye(desk) == "0.0 m"
  })
}
