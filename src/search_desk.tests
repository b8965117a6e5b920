// The orders that the scenes about the search begin with.
import ./answers
import ./complaints
import ./desk { Desk, open_desk }
import ./offers
import ./order_entry
import ./redyeing
import ./returns

// S-1 and S-2 are Alder's, and S-3 is Birch's.
pub fn desk_with_texts() -> Desk {
  desk = open_desk()
  desk.mia.send(Server.order_entry.delete(desk.seen()))
  for (number, company_id) in [("S-1", desk.alder), ("S-2", desk.alder), ("S-3", desk.birch)] {
    desk.enter(number, company_id)
  }

  desk.ann.send(Server.complaints.add(desk.id("S-1"), "Sleeves look streaky under daylight"))
  desk.measure_all("S-1")
  desk.mia.send(Server.offers.make(desk.seen("S-1"), "We will collect on Friday"))
  desk.ann.send(Server.answers.dispute(desk.seen("S-1"), "The collars differ too"))
  desk.mia.send(Server.offers.withdraw(desk.seen("S-1")))

  desk.add_note("S-2", "Jet 4 lost pressure")

  desk.bo.send(Server.complaints.add(desk.id("S-3"), "Pockets are darker"))
  desk.add_note("S-3", "Jet 4 again, streaky at the tail")
  desk.measure_all("S-3")
  desk.offer("S-3")
  desk.bo.send(Server.answers.accept(desk.seen("S-3")))
  desk.tom.send(Server.returns.set_back(desk.id("S-3"), "A", true))
  desk.mia.send(Server.redyeing.write_off(desk.seen("S-3"), "A", "Torn on the stenter"))
  desk
}
