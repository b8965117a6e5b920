import server/members
import server/private_rows { Private }
import server/scenarios { checkpoint, last_as_reply, set_peer, wait }
import ./desk { mails_to, open_desk }
import ./main { play }
import ./order { Order }
import ./people { invited }
import ./rules/sample_orders { accepted_order, measured_order, offered_order }

with scenarios

test "an offer is mailed to each of the customer's people, and to nobody else" {
  play(() => {
    desk = open_desk()
    (_, (_, left_id)) =
      (invited("Amy", :customer, desk.alder), invited("Lee", :customer, desk.alder))
    desk.mia.send(Server.people.set_disabled(left_id, true))
    desk.enter("A/7", desk.alder)
    desk.measure_all("A/7")
    since = checkpoint()
    desk.offer("A/7")
    wait(1m)
    expect since.outgoing_calls("MAIL").size == 2
    for to in ["MAIL ann@example.com", "MAIL amy@example.com"] {
      expect last_as_reply(since.outgoing_calls(to)).body
        .contains("https://app.example/orders/A%2F7")
    }
  })
}

test "an offer's mail is given up after three days, and an answer's isn't" {
  outage = each(48h, 96h)
  play(() => {
    desk = open_desk()
    desk.enter("N-2", desk.alder)
    since = checkpoint()
    set_peer("smtp", :down)
    for number in ["N-1", "N-2"] {
      desk.measure_all(number)
      desk.offer(number)
    }

    desk.accept("N-2")
    wait(outage)
    set_peer("smtp", :ok)
    wait(30m)
    var subjects: List<Text> = ["Offer 1 on order N-2 was accepted"]
    if outage < 72h { subjects.push("Our offer on order N-1") }
    expect mails_to("ann", since).map(mail => mail.0).sorted() == subjects
  })
}

fn is_due(order: Order, company_id: Str) -> Bool {
  var db = State {}
  db.employers.put("ann", company_id)
  db.orders.put("N-1", Private("alder", order))
  access.can_answer_now(db, members.Member { id: "ann", name: "ann@example.com", role: 0 }, "N-1")
}

test "a mail that's been held up is dropped if the offer or the person has gone" {
  expect is_due(offered_order(), "alder")
  expect not is_due(offered_order(), "birch")
  expect not is_due(each(measured_order(), accepted_order()), "alder")
}
