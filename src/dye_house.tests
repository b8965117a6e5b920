// The order that the scenes about redyeing begin with.
import ../share/rolls { Length, Shade }
import ./desk { Desk, first_readings, navy_poplin, open_desk }
import ./measuring
import ./order { OrderNumber, RedyedReading }
import ./order_entry { Particulars }
import ./redyeing
import ./returns

pub const r1_packing_list = "K 200\nA 40\nB 42.5\nC 38\nD 50"
pub const r1_shades: [(Str, Shade)] = [("K", 1), ("A", -3), ("B", -4), ("C", 5), ("D", 6)]

// R-1 is Alder's, and allows a distance of 4 and a spread of 2. They've accepted that only K stays.
pub fn desk_with_r1() -> Desk {
  desk = open_desk()
  accept_order(desk, "R-1", r1_packing_list, r1_shades)
  desk
}

// R-1's other four rolls are back, and each of them passes.
pub fn desk_with_r1_redyed() -> Desk {
  desk = desk_with_r1()
  check_in(desk, ["A", "B", "C", "D"])
  measure(desk, [("A", -1, 40), ("B", 0, 42.5), ("C", 2, 38), ("D", 3, 50)])
  desk
}

pub fn accept_order(desk: Desk, number: OrderNumber, packing_list: Str, shades: [(Str, Shade)]) {
  _ = desk.tom.send(
    Server.order_entry.add(Particulars { ..navy_poplin, packing_list }, number, desk.alder)
  )
  desk.tom.send(Server.measuring.save(desk.id(number), first_readings(shades)))
  desk.offer(number)
  desk.accept(number)
}

pub fn check_in(desk: Desk, labels: [Str], number: Str = "R-1") {
  for label in labels {
    desk.tom.send(Server.returns.set_back(desk.id(number), label, true))
  }
}

pub fn measure(desk: Desk, taken: [(Str, Shade, Length)], number: Str = "R-1") {
  order = desk.order(number)
  returned = order.returns?.rolls else panic("no offer has been accepted")
  readings = taken.map(((label, shade, meters)) => {
    // Some scenes name a roll that wasn't returned, to see it refused.
    times_measured = returned.first_where(roll => roll.label == label)?.times_measured else 0
    RedyedReading { label, shade, meters, times_measured }
  })

  desk.mia.send(Server.redyeing.measure(order.id, readings))
}

pub fn ship(desk: Desk, labels: List<Text>, number: Str = "R-1") {
  desk.tom.send(Server.redyeing.ship(desk.seen(number), labels))
}

pub fn write_off(desk: Desk, label: Str) {
  desk.mia.send(Server.redyeing.write_off(desk.seen("R-1"), label, "Torn in the jet."))
}

// The labels of the rolls that pass, in every order.
pub fn passing(desk: Desk) -> List<Text> {
  desk.tom.send(Server.redyeing.list())
    .filter(roll => roll.finding is :passes)
    .map(roll => roll.label)
}
