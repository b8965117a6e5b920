import calls { Edit }
import test_tabs { css }
import server/scenarios { TestClient, anonymous }
import ./account { joined }
import ./desk { navy_poplin, open_desk }
import ./main { play }
import ./people { id_of }
import ./order_entry
import ./answers

with scenarios

fn numbers_for(person: TestClient) -> List<Text> {
  person.send(Server.orders.list()).map(summary => summary.number)
}

test "staff see every order, customers their own, and a newcomer none" {
  play(() => {
    desk = open_desk()
    desk.enter("n-2", desk.birch)
    expect numbers_for(desk.tom) == ["N-1", "N-2"]
    expect numbers_for(desk.ann) == ["N-1"] and numbers_for(desk.bo) == ["N-2"]
    expect numbers_for(joined("mal")).is_empty()
    expect numbers_for(anonymous()) fails e and e.kind is :signed_out
    for number in ["N-1", "N-404"] {
      expect desk.bo.send(Server.orders.one(number)) fails e
        and e.message == "You have no order with that number."
    }
  })
}

test "someone who moves to another customer loses sight of the first one's orders" {
  play(() => {
    desk = open_desk()
    move = Edit.of(some(desk.alder), some(desk.birch))
    _ = desk.mia.send(Server.people.set_company(id_of(desk.mia, "Ann"), move))
    expect numbers_for(desk.ann).is_empty()
    expect desk.ann.send(Server.orders.one("N-1")) fails e and e.kind is :not_found
  })
}

test "only staff enter an order, with a new number and for a real customer" {
  play(() => {
    desk = open_desk()
    expect desk.ann.send(Server.order_entry.add(navy_poplin, "N-2", desk.alder)) fails e
      and e.kind is :forbidden
    expect desk.enter("n-1", desk.birch) fails e
      and e.message == "There's already an order with that number."
    expect desk.enter("N-2", "nobody") fails e and e.message == "Choose a customer."
  })
}

test "the desk counts the orders at each stage, and a customer is shown what to answer"
    with test_tabs {
  play(() => {
    desk = open_desk()
    for number in ["N-2", "N-3", "N-4", "N-5"] {
      desk.enter(number, if number == "N-5" { desk.birch } else { desk.alder })
      desk.measure_all(number)
      if number != "N-2" { desk.offer(number) }
    }

    desk.ann.send(Server.answers.dispute(desk.seen("N-4"), "No."))
    tab = desk.mia.open_tab("/")
    expect tab.texts(css(".queue strong")) == ["0", "1", "2", "1", "0", "0"]
    expect tab.texts(css(".row-link")) == ["N-4", "N-5", "N-3", "N-2", "N-1"]
    tab.click(css(".queue", showing: "With the customer"))
    tab.click("N-5")
    tab.back()
    expect tab.texts(css(".row-link")) == ["N-5", "N-3"]
    expect tab.texts(css("tbody td"))[1..6]
      == ["Birch Workwear", "With the customer", "6", "306.0 m", "170.5 m"]

    expect desk.ann.open_tab("/").texts(css(".to-answer p"))
      == ["We've made you an offer on order N-3. We'd take back 170.5 m to redye."]
  })
}
