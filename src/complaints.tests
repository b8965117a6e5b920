import test_tabs { css }
import server/scenarios { becomes_true, wait }
import ./desk { open_desk }
import ./main { play }

with scenarios

test "a customer complains, and the desk sees it without reloading" with test_tabs {
  play(() => {
    desk = open_desk()
    (theirs, ours) = (desk.ann.open_tab("/orders/N-1"), desk.tom.open_tab("/"))
    expect ours.texts(css("td .badge")) == ["No complaint"]
    theirs.type("Tell us what you see", "The sleeves are lighter than the backs.")
    theirs.click("Send the complaint")
    expect theirs.texts(css("header .badge")) == ["Being measured"]
    expect becomes_true(15s, () => ours.texts(css("td .badge")) == ["To measure"])

    ours.click("N-1")
    expect ours.has_text(css("aside"), "The sleeves are lighter than the backs.")
    expect ours.texts(css(".history p")) == ["Made a complaint.", "Entered the order."]
    expect ours.texts(css(".history small"))[0].starts_with("Ann · Mar 1, 2027")
  })
}

test "a customer can still complain once a roll has been measured, and keeps what they had typed"
    with test_tabs {
  play(() => {
    desk = open_desk()
    tab = desk.ann.open_tab("/orders/N-1")
    tab.type("Tell us what you see", "It's patchy.")
    desk.remeasure("A", 1)
    expect becomes_true(15s, () => tab.is_visible("1 of 6 rolls measured"))
    expect tab.is_visible("Send the complaint")
    wait(1s)
    tab.click("Send the complaint")
    expect desk.order().complaint == "It's patchy." and not tab.is_visible("Send the complaint")
  })
}

test "the staff can log a complaint, which a later one doesn't replace" {
  play(() => {
    desk = open_desk()
    desk.tom.send(Server.complaints.add(desk.id(), "By phone: two rolls are off."))
    expect desk.ann.send(Server.complaints.add(desk.id(), "It's patchy.")) fails e
      and e.message == "There's already a complaint about this order."
    expect desk.order().complaint == "By phone: two rolls are off."
  })
}

test "nobody complains about another customer's order" {
  play(() => {
    desk = open_desk()
    expect desk.bo.send(Server.complaints.add(desk.id(), "It's patchy.")) fails e
      and e.kind is :not_found
  })
}
