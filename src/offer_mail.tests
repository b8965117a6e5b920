import server/scenarios { checkpoint, last_as_reply, wait }
import ./desk { open_desk }
import ./main { play }
import ./people { invited }

with scenarios

test "an offer is mailed to each of the customer's people, and to nobody else" {
  play(() => {
    desk = open_desk()
    (_, (_, left_id)) =
      (invited("Amy", :customer, desk.alder), invited("Lee", :customer, desk.alder))
    desk.mia.send(Server.people.set_disabled(left_id, true))
    desk.enter("A/7", desk.alder)
    desk.measure_all("A/7")
    since = checkpoint()
    desk.offer("A/7")
    wait(1m)
    expect since.outgoing_calls("MAIL").size == 2
    for to in ["MAIL ann@example.com", "MAIL amy@example.com"] {
      expect last_as_reply(since.outgoing_calls(to)).body
        .contains("https://app.example/orders/A%2F7")
    }
  })
}
