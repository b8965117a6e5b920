import calls { Edit, Seen }
import server/access_test { Customer }
import server/scenarios { TestClient, anonymous }
import server/two_worlds
import ./account { joined, signed_in }
import ./desk { desk_with_offer, first_readings, navy_poplin, open_desk, seen_by, usual_shades }
import ./main { play }
import ./measuring
import ./order { OrderId, OrderNumber, RedyedReading }
import ./orders { Version }
import ./people { invited }
import ./order_entry
import ./companies
import ./offers
import ./notes
import ./answers
import ./redyeing
import ./returns
import ./complaints
import ./search

// This fails if a user can see or change what's another's, or use what's only for staff. It finds
// each export by itself.
test "each route keeps users apart" with scenarios {
  set_time_limit(5m)
  access_test.run(play, set_up_users, [
    :shared("/_calls/account/join"),
    :shared("/_calls/reset/*"),
  ])
}

// The test above lets a `:shared` route send anything. This one plays a scene twice, changing only
// a secret, and fails if any route then sends an outsider something different.
test "only staff can tell what a member's email address is" with scenarios {
  set_time_limit(5m)
  two_worlds.run(play, worlds => {
    (admin, (bo, _)) = (signed_in("admin"), invited("bo"))
    _ = worlds.secretly_either(
      owner: admin,
      outsiders: [bo, anonymous()],
      () => admin.post_call(Server.people.invite("Ann", "ann@example.com", :customer)),
      () => admin.post_call(Server.people.invite("Ann", "amy@example.com", :customer)),
    )
    try_writes(bo, "N-1")
  })
}

test "a customer can't tell that another has an order" with scenarios {
  set_time_limit(5m)
  two_worlds.run(play, worlds => {
    desk = open_desk()
    _ = worlds.secretly(
      owner: desk.tom,
      outsiders: [desk.ann, joined("mal"), anonymous()],
      () => desk.tom.post_call(Server.order_entry.add(navy_poplin, "N-2", desk.birch)),
    )
    try_writes(desk.ann, "N-2")
  })
}

test "a customer can't tell that there's a note on their order" with scenarios {
  set_time_limit(5m)
  two_worlds.run(play, worlds => {
    desk = desk_with_offer()
    _ = worlds.secretly(
      owner: desk.tom,
      outsiders: [desk.ann, desk.bo],
      () => desk.tom.post_call(Server.notes.add(desk.id(), "Jet 3 ran cold.")),
    )
    for customer in [copy desk.bo, copy desk.ann] {
      try_writes(customer, "N-1")
      _ = customer.post_call(Server.search.in_texts(["jet"]))
      _ = customer.post_call(Server.complaints.add(desk.id(), "It's patchy."))
      _ = customer.post_call(Server.answers.dispute(desk.seen(), "No."))
    }

    desk.accept()
  })
}

// two_worlds can't make these up, so the scenes send them, and it compares the refusals.
fn try_writes(outsider: TestClient, number: OrderNumber) {
  _ = outsider.post_call(Server.order_entry.add(navy_poplin, number, ""))
  id = OrderId { number, entered: Clock.now() }
  _ = outsider.post_call(Server.order_entry.correct(id, Edit.of(navy_poplin, navy_poplin)))
  _ = outsider.post_call(Server.complaints.add(id, "It's patchy."))
  _ = outsider.post_call(Server.redyeing.measure(id, []))
  seen = Seen.of(Version { id, events: 1, updated: id.entered })
  _ = outsider.post_call(Server.redyeing.ship(seen, ["A"]))
  _ = outsider.post_call(Server.redyeing.write_off(seen, "A", "It's torn."))
}

// List what a lower role may use after `except`, so that a route that's added later is refused too.
const only_for_admins = """
  /_calls/people/* except /_calls/people/list /_calls/people/invite /_calls/people/withdraw
  /_calls/people/set_disabled /_calls/people/set_company
  """

const not_for_technicians = "/_calls/people/* /_calls/companies/* /_calls/offers/* /_calls/order_entry/* /_calls/redyeing/write_off except /_calls/companies/list /_calls/order_entry/add"

// This is called for each of two companies, on one server. If the test can't make an export work,
// it prints a line to add here.
fn set_up_users(name: Str) -> Customer {
  (signed_out, admin) = (joined("old-{name}"), signed_in("admin"))
  expect signed_out.post("/_calls/sign_out", "").status() == 204
  company_id = admin.send(Server.companies.add("{name} garments"))
  (buyer, _) = invited(name, :customer, company_id)
  (leaver, leaver_id) = invited("left-{name}", :customer, company_id)
  (manager, _) = invited("manager-{name}", :manager)
  (technician, _) = invited("technician-{name}", :technician)
  add_orders(name, company_id, manager, buyer)
  Customer {
    people: [buyer],
    staff: [copy admin, copy manager, copy technician],  // They may see every customer's data.
    staff_only: [
      "/_calls/people/*", "/_calls/companies/*", "/_calls/order_entry/*", "/_calls/measuring/*",
      "/_calls/offers/*", "/_calls/notes/*", "/_calls/returns/set_back", "/_calls/redyeing/*",
    ],
    refused: [
      (signed_out, "/_calls/account/me"),
      (manager, only_for_admins),
      (technician, not_for_technicians),
    ],
    leavers: [
      (
        leaver,
        admin.new_call(Server.people.set_company(leaver_id, Edit.of(some(company_id), none))),
      ),
    ],
  }
}

// Leaves one order with an open offer and one with an accepted offer, and deletes a third.
fn add_orders(name: Str, company_id: Str, manager: TestClient, buyer: TestClient) {
  var particulars = copy navy_poplin
  particulars.fabric.name = "{name} poplin"
  numbers =
    [1, 2, 3].map(n => manager.send(Server.order_entry.add(particulars, "{name}-{n}", company_id)))
  (open, accepted, mistaken) = (numbers[0], numbers[1], numbers[2])
  for number in [open, accepted] {
    manager.send(
      Server.measuring.save(seen_by(manager, number).value.id, first_readings(usual_shades))
    )
    manager.send(Server.offers.make(seen_by(manager, number), "{name} withdrawn"))
    manager.send(Server.offers.withdraw(seen_by(manager, number)))
    manager.send(Server.offers.make(seen_by(manager, number), "{name} offer"))
  }

  buyer.send(Server.answers.accept(seen_by(buyer, accepted)))
  for (label, is_back) in [("A", true), ("B", true), ("B", false), ("C", true)] {
    manager.send(Server.returns.set_back(seen_by(manager, accepted).value.id, label, is_back))
  }

  manager.send(Server.redyeing.measure(seen_by(manager, accepted).value.id, [
    RedyedReading { label: "A", shade: 3, meters: 39, times_measured: 1 },
  ]))
  manager.send(Server.redyeing.ship(seen_by(manager, accepted), ["A"]))
  manager.send(Server.redyeing.write_off(seen_by(manager, accepted), "C", "{name} streaks"))
  manager.send(Server.order_entry.delete(seen_by(manager, mistaken)))
  expect buyer.send(Server.search.in_texts([Text(name)])).orders.size == 2
}
