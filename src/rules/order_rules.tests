import server/private_rows { Private }
import ./breaking { broken_rule, is_allowed, recorded, try_edit }
import ./sample_orders { by, new_order, offered_order }

test "an order never moves to another customer" {
  expect not is_allowed("mia", :admin, db => db.orders.put("N-1", Private("birch", new_order())))
}

test "staff enter orders, and a manager deletes one only before its first offer" {
  expect is_allowed("tom", :technician, db => db.orders.put("N-2", Private("alder", new_order())))
  expect not is_allowed("ann", :customer, db => db.orders.put("N-2", Private("alder", new_order())))
  expect is_allowed("mia", :manager, db => db.orders.remove("N-1"))
  expect not is_allowed("tom", :technician, db => db.orders.remove("N-1"))
  withdrawn = Order { ..offered_order(), offer: none }
  expect try_edit("mia", :admin, withdrawn, db => db.orders.remove("N-1")) is not none
}

fn complained_of(user_id: Str) -> Order {
  var order = new_order()
  order.complain("It's patchy.", by(user_id))
  order
}

test "a customer changes only their own orders" {
  expect broken_rule("ann", :customer, new_order(), complained_of("ann")) is none
  expect broken_rule("tom", :technician, new_order(), complained_of("tom")) is none
  outsider = each("bo", "someone with no company")
  expect broken_rule(outsider, :customer, new_order(), complained_of(outsider))
    == "a customer changes only their own orders"
}

test "a complaint is never removed or reworded" {
  was = complained_of("ann")
  now = recorded("mia", Order { ..was, complaint: each(none, some("All is well.")) })
  expect broken_rule("mia", :admin, was, now) == "a complaint is never removed or reworded"
}
