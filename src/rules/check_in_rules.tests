import server/private_rows { Private }
import ../roles { Role }
import ./breaking { broken_by, broken_rule, recorded, try_edit }
import ./sample_orders { accepted_order, by, new_order, offered_order, redyed_order, wrote_off_c }

fn checked_in(user_id: Str, order: Order, label: Text) -> Order {
  recorded(user_id, Order { ..order, checked_in: [label] }, :checked_in(label))
}

test "only a roll that the customer agreed to send is checked in" {
  (accepted, offered) = (accepted_order(), offered_order())
  rule = "only a roll that the customer agreed to send is checked in"
  expect broken_rule("tom", :technician, accepted, checked_in("tom", accepted, "A")) is none
  expect broken_rule("tom", :technician, accepted, checked_in("tom", accepted, "B")) == rule
  expect broken_rule("tom", :technician, offered, checked_in("tom", offered, "A")) == rule
  entered = Private("alder", Order { ..new_order(), checked_in: ["A"] })
  expect try_edit("tom", :technician, accepted, db => db.orders.put("N-2", entered)) == rule
}

test "only staff check a roll in, or undo that" {
  (user_id, role) = each(("tom", Role.technician), ("ann", Role.customer))
  is_back = each(true, false)
  was = if is_back { accepted_order() } else { checked_in("tom", accepted_order(), "A") }
  var now = copy was
  now.set_back("A", is_back, by(user_id))
  expect broken_rule(user_id, role, was, now)
    == if role is :customer { "only staff check a roll in, or undo that" } else { none }
}

test "a check-in stands once something rests on it" {
  rule = "a check-in stands once something rests on it"
  settled = Order { ..redyed_order(), was_settled_at_check_in: true }
  (was, label) = each((redyed_order(), "A"), (wrote_off_c(), "C"), (copy settled, "C"))
  var now = recorded("mia", was)
  now.checked_in.retain(other => other != label)
  expect broken_by(was, now) == rule
  expect broken_by(settled, recorded("mia", redyed_order())) == rule
  expect broken_by(redyed_order(), recorded("mia", settled)) == rule
}
