import server/scenarios { TestClient, anonymous }
import ./account { joined }
import ./desk { open_desk }
import ./main { play }
import ./answers
import ./notes
import ./offers
import ./search_desk { desk_with_texts }

with scenarios

fn hits(person: TestClient, search: Str) -> List<Text> {
  words = search.split(' ').list().map(word => Text(word))
  person.send(Server.search.in_texts(words)).orders
    .map(hit => "{hit.number} has {hit.words.join(" ")}. {hit.kind.label}: {hit.excerpt.text}")
}

test "each order's words are found in any of its texts, and the newest is quoted" {
  play(() => {
    desk = desk_with_texts()
    expect hits(desk.tom, "FRIDAY sleeve  pöckets friday jet") == [
      "S-1 has friday sleeve. Offer: We will collect on Friday",
      "S-2 has jet. Note: Jet 4 lost pressure",
      "S-3 has pockets jet. Note: Jet 4 again, streaky at the tail",
    ]
    expect hits(desk.tom, "tail torn coll") == [
      "S-1 has coll. Dispute: The collars differ too",
      "S-3 has tail torn. Write-off: Torn on the stenter",
    ]
    for nothing in ["", "  ", "\u{301}", "navy", "complaint", "daylightwe", "fridaysleeves"] {
      expect hits(desk.tom, nothing).is_empty()
    }
  })
}

test "the message of an offer that was canceled or replaced is still found" {
  play(() => {
    desk = open_desk()
    desk.measure_all()
    desk.mia.send(Server.offers.make(desk.seen(), "By van"))
    desk.remeasure("A", 0)
    desk.mia.send(Server.offers.make(desk.seen(), "By truck"))
    desk.ann.send(Server.answers.dispute(desk.seen(), "Too late"))
    desk.offer()
    expect hits(desk.ann, "van truck") == ["N-1 has van truck. Offer: By truck"]
    expect hits(desk.ann, "van late") == ["N-1 has van late. Dispute: Too late"]
  })
}

test "a customer's search looks in neither the notes nor another's orders" {
  play(() => {
    desk = desk_with_texts()
    desk.add_note("S-1", "Streaky from the jet")
    expect hits(desk.ann, "streaky jet pockets stenter")
      == ["S-1 has streaky. Complaint: Sleeves look streaky under daylight"]
    expect hits(desk.bo, "streaky jet pockets")
      == ["S-3 has pockets. Complaint: Pockets are darker"]
    expect hits(joined("mal"), "e").is_empty()
    expect hits(anonymous(), "e") fails e and e.kind is :signed_out
  })
}

test "searching leaves every order, its history and its notes as they were" {
  play(() => {
    desk = desk_with_texts()
    before = ["S-1", "S-2", "S-3"].map(it => (desk.order(it), desk.tom.send(Server.notes.list(it))))
    expect hits(desk.tom, "e").size == 3 and hits(desk.ann, "e").size == 1
    expect before.all(((order, notes)) => {
      desk.order(order.number) == order and desk.tom.send(Server.notes.list(order.number)) == notes
    })
  })
}
