// What the page shows of the best group. desk.tests has the sums, worked out by hand.
import test_tabs { css }
import server/scenarios { becomes_true }
import ./desk { navy_poplin, open_desk }
import ./main { play }
import ./measuring
import ./order { Reading }
import ./order_entry { Particulars }

with scenarios

test "the staff see which rolls would stay, and why each other one would come back" with test_tabs {
  play(() => {
    desk = open_desk()
    desk.measure_all()
    tab = desk.tom.open_tab("/orders/N-1")
    expect tab.texts(css(".totals dd"))
      == ["135.5 m", "2 rolls", "170.5 m", "4 rolls", "44%", "of 306.0 m"]
    expect tab.texts(css("td .verdict")) == [
      "Comes back Darker than the rolls that stay",
      "Comes back Darker than the rolls that stay",
      "Comes back Darker than the rolls that stay",
      "Stays",
      "Stays",
      "Comes back Too light for the approved shade",
    ]
    expect tab.texts(css(".roll b")) == ["B", "A", "C", "E", "D", "F"]
    expect tab.texts(css(".kept .roll b")) == ["E", "D"]
    expect tab.has_text(css("figcaption"), "Spread of 1, with 2 allowed")

    // Until there's an offer, the customer sees only the measurements.
    theirs = desk.ann.open_tab("/orders/N-1")
    expect theirs.count(css("td .shade")) == 6 and theirs.count(css(".lineup, .verdict")) == 0
  })
}

test "the drawing is to scale, and fits a phone" with test_tabs {
  play(() => {
    desk = open_desk()
    desk.measure_all()
    tab = desk.tom.open_tab("/orders/N-1")
    (rolls, marks) = (tab.bounding_boxes(css(".roll")), tab.bounding_boxes(css(".mark")))
    expect (rolls[4].width / rolls[1].width - 70.0 / 40.0).abs() < 0.02

    // C is at 0, D is at the limit of +4, and F is past it.
    allowed = tab.bounding_box(css(".axis .allowed"))
    expect marks[2].overlaps(tab.bounding_box(css(".approved")))
    expect marks.map(mark => mark.overlaps(allowed)) == [true, true, true, true, true, false]
    expect marks[5].y < marks[4].y < marks[3].y < marks[2].y < marks[1].y < marks[0].y

    // The box of the spread holds just the shades that stay, and a lighter roll has a lighter
    // patch.
    spread = tab.bounding_box(css(".group .spread"))
    expect marks.map(mark => spread.y < mark.y < spread.y + spread.height)
      == [false, false, false, true, true, false]
    for (label, color) in [
      ("B", "(40, 58, 106)"), ("C", "(43, 63, 115)"), ("F", "(87, 103, 144)"),
    ] {
      expect tab.attribute(css(".roll[data-tip^={label}] .swatch"), "style")?.contains(color)
        == true
    }

    // In a shorter window the hover has to scroll, which sometimes dismisses the tooltip.
    tab.resize(1280, 1200)
    tab.hover(css(".roll[data-tip^=E]"))
    expect becomes_true(2s, () => tab.texts(css("[role=tooltip]")) == ["E: +3, 65.5 m"])

    tab.resize(360, 800)
    expect not tab.overflows_horizontally(css("html"))
  })
}

test "the group follows a technician's typing, before anything is saved" with test_tabs {
  play(() => {
    desk = open_desk()
    desk.measure_all()
    tab = desk.tom.open_tab("/orders/N-1/measure")
    tab.type("Shade of F", "-1")
    expect tab.texts(css(".kept .roll b")) == ["B", "A", "F", "C"]
    expect tab.texts(css(".totals dd"))[0] == "170.5 m"
    expect desk.order().rolls[5].shade == 6
  })
}

test "a roll that hasn't been measured counts neither as staying nor as coming back"
    with test_tabs {
  play(() => {
    tab = open_desk().tom.open_tab("/orders/N-1/measure")
    expect tab.is_visible("The rolls line up here as you measure them.")
    tab.type("Shade of A", "1")
    tab.type("Shade of D", "-9")
    expect tab.texts(css(".totals dd"))
      == ["40.0 m", "1 roll", "70.0 m", "1 roll", "36%", "of 110.0 m"]
  })
}

test "the labels all face one way, and are turned if any roll is too narrow" with test_tabs {
  play(() => {
    desk = open_desk()
    labels = List.filled_by(24, i => "Roll-{i + 1}")
    packing_list = List.filled_by(24, i => "{labels[i]} {40 + 10 * (i % 4)}").join("\n")
    _ = desk.tom.send(
      Server.order_entry.add(Particulars { ..navy_poplin, packing_list }, "N-2", desk.alder)
    )
    readings = labels.map(label => Reading { label, shade: 0, times_measured: 0 })
    desk.tom.send(Server.measuring.save(desk.id("N-2"), readings))
    desk.measure_all()

    tab = desk.tom.open_tab("/orders/N-2")
    tab.resize(1280, 900)
    expect tab.bounding_boxes(css(".roll b")).map(box => box.height > box.width)
      == List.filled(24, true)
    tab.visit("/orders/N-1")
    expect tab.bounding_boxes(css(".roll b")).map(box => box.height > box.width)
      == List.filled(6, false)
  })
}
