import server/scenarios { TestClient, anonymous }
import ./account { joined }
import ./desk { Desk, open_desk }
import ./main { play }
import ./answers
import ./complaints
import ./notes
import ./offers
import ./order { Message }
import ./order_entry
import ./redyeing
import ./returns

with scenarios

// S-1 and S-2 are Alder's, and S-3 is Birch's.
pub fn desk_with_texts() -> Desk {
  desk = open_desk()
  desk.mia.send(Server.order_entry.delete(desk.seen()))
  for (number, company_id) in [("S-1", desk.alder), ("S-2", desk.alder), ("S-3", desk.birch)] {
    desk.enter(number, company_id)
  }

  desk.ann.send(Server.complaints.add(desk.id("S-1"), "Sleeves look streaky under daylight"))
  desk.measure_all("S-1")
  desk.mia.send(Server.offers.make(desk.seen("S-1"), "We will collect on Friday"))
  desk.ann.send(Server.answers.dispute(desk.seen("S-1"), "The collars differ too"))
  desk.mia.send(Server.offers.withdraw(desk.seen("S-1")))

  add_note(desk, "S-2", "Jet 4 lost pressure")

  desk.bo.send(Server.complaints.add(desk.id("S-3"), "Pockets are darker"))
  add_note(desk, "S-3", "Jet 4 again, streaky at the tail")
  desk.measure_all("S-3")
  desk.offer("S-3")
  desk.bo.send(Server.answers.accept(desk.seen("S-3")))
  desk.tom.send(Server.returns.set_back(desk.id("S-3"), "A", true))
  desk.mia.send(Server.redyeing.write_off(desk.seen("S-3"), "A", "Torn on the stenter"))
  desk
}

pub fn add_note(desk: Desk, number: Str, text: Message) {
  desk.tom.send(Server.notes.add(desk.id(number), text))
}

fn hits(person: TestClient, search: Str) -> List<Text> {
  words = search.split(' ').list().map(word => Text(word))
  person.send(Server.search.in_texts(words)).orders
    .map(hit => "{hit.number} has {hit.words.join(" ")}. {hit.kind.label}: {hit.excerpt.text}")
}

test "each order's words are found in any of its texts, and the newest is quoted" {
  play(() => {
    desk = desk_with_texts()
    expect hits(desk.tom, "FRIDAY sleeve  pöckets friday jet") == [
      "S-1 has friday sleeve. Offer: We will collect on Friday",
      "S-2 has jet. Note: Jet 4 lost pressure",
      "S-3 has pockets jet. Note: Jet 4 again, streaky at the tail",
    ]
    expect hits(desk.tom, "tail torn coll") == [
      "S-1 has coll. Dispute: The collars differ too",
      "S-3 has tail torn. Write-off: Torn on the stenter",
    ]
    for nothing in ["", "  ", "\u{301}", "navy", "complaint", "daylightwe", "fridaysleeves"] {
      expect hits(desk.tom, nothing).is_empty()
    }
  })
}

test "the message of an offer that was canceled or replaced is still found" {
  play(() => {
    desk = open_desk()
    desk.measure_all()
    desk.mia.send(Server.offers.make(desk.seen(), "By van"))
    desk.remeasure("A", 0)
    desk.mia.send(Server.offers.make(desk.seen(), "By truck"))
    desk.ann.send(Server.answers.dispute(desk.seen(), "Too late"))
    desk.offer()
    expect hits(desk.ann, "van truck") == ["N-1 has van truck. Offer: By truck"]
    expect hits(desk.ann, "van late") == ["N-1 has van late. Dispute: Too late"]
  })
}

test "a customer's search looks in neither the notes nor another's orders" {
  play(() => {
    desk = desk_with_texts()
    add_note(desk, "S-1", "Streaky from the jet")
    expect hits(desk.ann, "streaky jet pockets stenter")
      == ["S-1 has streaky. Complaint: Sleeves look streaky under daylight"]
    expect hits(desk.bo, "streaky jet pockets")
      == ["S-3 has pockets. Complaint: Pockets are darker"]
    expect hits(joined("mal"), "e").is_empty()
    expect hits(anonymous(), "e") fails e and e.kind is :signed_out
  })
}

test "searching leaves every order, its history and its notes as they were" {
  play(() => {
    desk = desk_with_texts()
    before = ["S-1", "S-2", "S-3"].map(it => (desk.order(it), desk.tom.send(Server.notes.list(it))))
    expect hits(desk.tom, "e").size == 3 and hits(desk.ann, "e").size == 1
    expect before.all(((order, notes)) => {
      desk.order(order.number) == order and desk.tom.send(Server.notes.list(order.number)) == notes
    })
  })
}
