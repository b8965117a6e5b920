// The people and the order that most scenes begin with, and the steps that they share.
import calls { Edit, Seen }
import test_tabs { BrowserTab }
import server/scenarios { Checkpoint, TestClient }
import ../share/rolls { Limits, Shade }
import ./account { signed_in }
import ./order { Fabric, Message, OrderId, OrderNumber, Reading }
import ./order_entry { Particulars }
import ./orders { ShownOrder, Version }
import ./people { invited }
import ./companies
import ./complaints
import ./measuring
import ./notes
import ./offers
import ./answers

// Mia is a manager and Tom is a technician. Ann works for Alder Shirts, and Bo for Birch Workwear.
pub data Desk {
  mia: TestClient,
  tom: TestClient,
  ann: TestClient,
  bo: TestClient,
  alder: Text,
  birch: Text,
}

pub const navy_poplin: Particulars = Particulars {
  fabric: Fabric { name: "Cotton poplin", shade_name: "Harbor navy", color: "#2b3f73" },
  limits: Limits { distance: 4, spread: 2 },
  packing_list: "A 40\nB 42.5\nC 38\nD 70\nE 65.5\nF 50",
}

// Alder Shirts has one order, N-1, which is `navy_poplin`.
pub fn open_desk() -> Desk {
  admin = signed_in("admin")
  alder = admin.send(Server.companies.add("Alder Shirts"))
  birch = admin.send(Server.companies.add("Birch Workwear"))
  desk = Desk {
    mia: invited("Mia", :manager).0,
    tom: invited("Tom", :technician).0,
    ann: invited("Ann", :customer, alder).0,
    bo: invited("Bo", :customer, birch).0,
    alder,
    birch,
  }

  desk.enter("N-1", alder)
  desk
}

// N-1 has been measured at `usual_shades`, and its offer is waiting for an answer.
pub fn desk_with_offer() -> Desk {
  desk = open_desk()
  desk.measure_all()
  desk.offer()
  desk
}

// Gives Alder a second account that's named Ann, other@example.com, and a third that's disabled.
pub fn Desk.add_other_ann(self) -> TestClient {
  @mia.send(Server.people.set_disabled(invited("Lee", :customer, @alder).1, true))
  invited("other", :customer, @alder, shown_as: "Ann").0
}

pub fn Desk.enter(self, number: OrderNumber, company_id: Str) {
  _ = @tom.send(Server.order_entry.add(navy_poplin, number, company_id))
}

pub fn Desk.order(self, number: Str = "N-1") -> ShownOrder { @mia.send(Server.orders.one(number)) }

pub fn Desk.id(self, number: Str = "N-1") -> OrderId { @order(number).id }

pub fn Desk.log_complaint(self) { @tom.send(Server.complaints.add(@id(), "It's patchy.")) }

pub fn Desk.add_note(self, number: Str, text: Message) {
  @tom.send(Server.notes.add(@id(number), text))
}

// For rolls that haven't been measured before.
pub fn first_readings(shades: [(Str, Shade)]) -> List<Reading> {
  shades.map(((label, shade)) => Reading { label, shade, times_measured: 0 })
}

// D and E stay, with 135.5 m. A, B and C are more rolls and closer to the approved shade, but come
// to only 120.5 m. F is within the spread of D, but too far from the approved shade.
pub const usual_shades: [(Str, Shade)] = [
  ("A", -1), ("B", -2), ("C", 0), ("D", 4), ("E", 3), ("F", 6),
]

pub const usual_terms = "The dye house takes back rolls A, B, C, and F to redye (4 rolls, 170.5 m). The rest stays (2 rolls, 135.5 m)."

pub fn Desk.measure_all(self, number: Str = "N-1") {
  @tom.send(Server.measuring.save(@id(number), first_readings(usual_shades)))
}

pub fn Desk.remeasure(self, label: Str, shade: Shade) {
  roll = @order().rolls.first_where(it => it.label == label) else panic("there's no such roll")
  reading = Reading { label, shade, times_measured: roll.times_measured }
  @tom.send(Server.measuring.save(@id(), [reading]))
}

pub fn Desk.correct(self, change: fn(edit Particulars)) {
  saved = @mia.send(Server.order_entry.particulars_of("N-1"))
  var typed = copy saved
  change(edit typed)
  _ = @mia.send(Server.order_entry.correct(@id(), Edit.of(saved, typed)))
}

// The order as someone would see it now.
pub fn seen_by(person: TestClient, number: Str) -> Seen<Version> {
  Seen.of(person.send(Server.orders.one(number)).version)
}

pub fn Desk.seen(self, number: Str = "N-1") -> Seen<Version> { seen_by(@mia, number) }

pub fn Desk.offer(self, number: Str = "N-1") { @mia.send(Server.offers.make(@seen(number), "")) }

pub fn Desk.accept(self, number: Str = "N-1") { @ann.send(Server.answers.accept(@seen(number))) }

// Each save of measurements in the history, oldest first.
pub fn Desk.saves(self, number: Str = "N-1") -> List<Text> {
  @order(number).history.filter_map(line => match line.what {
    :measured(readings) => readings.map(it => "{it.label} {it.shade}").join(", ")
    :measured_redyed(readings) => readings.map(it => "{it.label} {it.shade} {it.meters}").join(", ")
    else => none
  })
}

// The subject and the text of each mail that they've had.
pub fn mails_to(name: Str, since: Checkpoint) -> List<(Text, Text)> {
  since.outgoing_calls("MAIL {name}@example.com")
    .map(sent => (sent.header("subject"), sent.body.replace("\r\n", "\n")))
}

// Opens the form for a new order, and types one of Birch's.
pub fn fill_in(tab: BrowserTab, number: Str, packed: Str) {
  tab.click("Enter an order")
  tab.type("Order number", number)
  tab.type("Customer", "Birch Workwear")
  tab.type("Fabric", "Canvas")
  tab.type("Approved shade", "Moss")
  tab.type("Allowed distance", "5")
  tab.type("Allowed spread", "3")
  tab.type("Packing list", packed)
}
