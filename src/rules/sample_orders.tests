// Orders at each stage, as plain values, for the tests that need no server.
import ../../share/packing_list
import ../../share/rolls { Limits, Shade }
import ../desk { first_readings, navy_poplin }
import ../dye_house { r1_packing_list, r1_shades }
import ../order { Fabric, Order, RedyedReading, Stamp }

// Tom is a technician and Mia is a manager. Ann works for Alder, and Bo for Birch.
pub fn by(user_id: Str) -> Stamp { Stamp { by: user_id, at: Moment.epoch() } }

// A fake Tx has no accounts, so to the rules nobody here has an address.
pub const no_address: Text? = none

pub fn new_order() -> Order {
  fabric = Fabric { name: "Poplin", shade_name: "Navy", color: "#2b3f73" }
  Order(fabric, Limits { distance: 4, spread: 2 }, packing_list.read("A 40\nB 50\nC 45"), by("tom"))
}

// B and C go together, and A comes back.
pub fn measured_order() -> Order {
  var order = new_order()
  order.measure(first_readings([("A", -3), ("B", 1), ("C", 2)]), by("tom"))
  order
}

pub fn offered_order() -> Order {
  var order = measured_order()
  order.make_offer("", by("mia"))
  order
}

pub fn accepted_order() -> Order {
  var order = offered_order()
  order.accept(by("ann"), no_address)
  order
}

pub fn disputed_order() -> Order {
  var order = offered_order()
  order.dispute("A looks fine.", by("ann"), no_address)
  order
}

// R-1, in which K stays at +1. A, B and C are checked in, and D is still to come. A is redyed to +3
// and B to -1.
pub fn redyed_order() -> Order {
  rolls = packing_list.read(r1_packing_list)
  var order = Order(navy_poplin.fabric, navy_poplin.limits, rolls, by("tom"))
  order.measure(first_readings(r1_shades), by("tom"))
  order.make_offer("", by("mia"))
  order.accept(by("ann"), none)
  for label in ["A", "B", "C"] { order.set_back(label, true, by("tom")) }
  remeasured(remeasured(order, "A", 3), "B", -1)
}

pub fn remeasured(take order: Order, label: Str, shade: Shade, user_id: Str = "mia") -> Order {
  times_measured = order.redyed.get(label)?.times_measured else 1
  order.measure_redyed([RedyedReading { label, shade, meters: 30, times_measured }], by(user_id))
  order
}

pub fn shipped_a(user_id: Str = "mia") -> Order {
  var order = redyed_order()
  order.ship(["A"], by(user_id))
  order
}

pub fn wrote_off_c(user_id: Str = "mia") -> Order {
  var order = redyed_order()
  order.write_off("C", "It's torn.", by(user_id))
  order
}
