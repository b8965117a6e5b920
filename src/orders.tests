import calls { Edit }
import server/scenarios { TestClient, anonymous }
import ./account { joined }
import ./desk { navy_poplin, open_desk }
import ./main { play }
import ./people { id_of }
import ./order_entry

with scenarios

fn numbers_for(person: TestClient) -> List<Text> {
  person.send(Server.orders.list()).map(summary => summary.number)
}

test "staff see every order, customers their own, and a newcomer none" {
  play(() => {
    desk = open_desk()
    desk.enter("n-2", desk.birch)
    expect numbers_for(desk.tom) == ["N-1", "N-2"]
    expect numbers_for(desk.ann) == ["N-1"] and numbers_for(desk.bo) == ["N-2"]
    expect numbers_for(joined("mal")).is_empty()
    expect numbers_for(anonymous()) fails e and e.kind is :signed_out
    for number in ["N-1", "N-404"] {
      expect desk.bo.send(Server.orders.one(number)) fails e
        and e.message == "You have no order with that number."
    }
  })
}

test "someone who moves to another customer loses sight of the first one's orders" {
  play(() => {
    desk = open_desk()
    move = Edit.of(some(desk.alder), some(desk.birch))
    _ = desk.mia.send(Server.people.set_company(id_of(desk.mia, "Ann"), move))
    expect numbers_for(desk.ann).is_empty()
    expect desk.ann.send(Server.orders.one("N-1")) fails e and e.kind is :not_found
  })
}

test "only staff enter an order, with a new number and for a real customer" {
  play(() => {
    desk = open_desk()
    expect desk.ann.send(Server.order_entry.add(navy_poplin, "N-2", desk.alder)) fails e
      and e.kind is :forbidden
    expect desk.enter("n-1", desk.birch) fails e
      and e.message == "There's already an order with that number."
    expect desk.enter("N-2", "nobody") fails e and e.message == "Choose a customer."
  })
}
