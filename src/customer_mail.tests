import calls { Edit, Seen }
import tasks
import server/scenarios { Reply, checkpoint, kill, set_peer, start, wait }
import ./account { signed_in }
import ./answers
import ./desk { Desk, mails_to, open_desk }
import ./dye_house { check_in, measure }
import ./main { play }
import ./people { id_of }
import ./order_entry
import ./orders { Version }
import ./redyeing

with scenarios

// The offer's own mail has gone by the time that this returns.
fn make_offer(desk: Desk) {
  desk.measure_all()
  desk.offer()
  wait(1m)
}

test "each answer is mailed to all who may answer for the customer, and to nobody else" {
  play(() => {
    desk = open_desk()
    other_ann = desk.add_other_ann()
    make_offer(desk)
    since = checkpoint()
    desk.ann.send(Server.answers.dispute(desk.seen(), "F looks fine to us."))
    wait(1m)
    other_ann.send(Server.answers.accept(desk.seen()))
    wait(1m)
    ending = "You can see the order here:\n\nhttps://app.example/orders/N-1\n"
    expect since.outgoing_calls("MAIL").size == 4
    for name in ["ann", "other"] {
      expect mails_to(name, since) == [
        (
          "Offer 1 on order N-1 was disputed",
          "ann@example.com (Ann) disputed offer 1 on order N-1. {ending}",
        ),
        (
          "Offer 1 on order N-1 was accepted",
          "other@example.com (Ann) accepted offer 1 on order N-1. {ending}",
        ),
      ]
    }
  })
}

test "an answer that's refused isn't mailed" {
  play(() => {
    desk = open_desk()
    make_offer(desk)
    (old_screen, since) = (desk.seen(), checkpoint())
    expect desk.bo.send(Server.answers.accept(old_screen)) fails _
    desk.remeasure("A", -1)
    expect desk.ann.send(Server.answers.accept(old_screen)) fails _
    expect desk.ann.send(Server.answers.dispute(old_screen, "No.")) fails _
    wait(1m)
    expect since.outgoing_calls("MAIL").is_empty()
  })
}

test "when two people accept at once, the mail names the one whose answer was saved" {
  play(() => {
    desk = open_desk()
    anns = [copy desk.ann, desk.add_other_ann()]
    make_offer(desk)
    (seen, since) = (desk.seen(), checkpoint())
    simulate(only: [], () => {
      saved = tasks.map_index(2, i => not (anns[i].send(Server.answers.accept(seen)) fails _))
      wait(1m)
      address = if saved[0] { "ann@example.com" } else { "other@example.com" }
      expect saved[0] != saved[1] and desk.order().history.last()?.address == address
      expect since.outgoing_calls("MAIL").map(sent => sent.body.starts_with(address))
        == [true, true]
    })
  })
}

// Each thing that's mailed.
type Deed = accept | dispute | delete | ship | write_off

fn get_ready(desk: Desk, deed: Deed) {
  if deed is :delete { return desk.log_complaint() }
  make_offer(desk)
  if deed is :accept | :dispute { return }
  desk.accept()
  check_in(desk, ["A"], "N-1")
  measure(desk, [("A", 3, 40)], "N-1")
  wait(1m)
}

// However often this is called, it's the same request.
fn request(desk: Desk, deed: Deed, seen: Seen<Version>) -> Reply {
  ann = desk.ann.with_header("idempotency-key", "the-same")
  mia = desk.mia.with_header("idempotency-key", "the-same")
  match deed {
    :accept => ann.post_call(Server.answers.accept(seen))
    :dispute => ann.post_call(Server.answers.dispute(seen, "No."))
    :delete => mia.post_call(Server.order_entry.delete(seen, "A mistake."))
    :ship => mia.post_call(Server.redyeing.ship(seen, ["A"]))
    :write_off => mia.post_call(Server.redyeing.write_off(seen, "A", "It's torn."))
  }
}

test "a crash doesn't lose a mail, and a repeated request doesn't double it" {
  deed = each(Deed.all)
  play(() => {
    desk = open_desk()
    get_ready(desk, deed)
    (seen, since) = (desk.seen(), checkpoint())
    set_peer("smtp", :down)
    _ = simulate(() => request(desk, deed, seen))
    expect request(desk, deed, seen).status() < 300
    kill()
    start([])
    set_peer("smtp", :ok)
    wait(15m)
    expect request(desk, deed, seen).status() < 300
    wait(1m)
    expect since.outgoing_calls("MAIL").size == 1 and mails_to("ann", since).size == 1
  })
}

type Fate = stays | disabled | unlinked | moved | made_staff

test "a mail that's held up for days reaches just those who may still answer for the customer" {
  (deed, fate) = (each(Deed.all), each(Fate.all))
  play(() => {
    desk = open_desk()
    _ = desk.add_other_ann()
    get_ready(desk, deed)
    since = checkpoint()
    set_peer("smtp", :down)
    expect request(desk, deed, desk.seen()).status() < 300
    admin = signed_in("admin")
    (id, alder) = (id_of(admin, "other"), some(desk.alder))
    match fate {
      :stays => {}
      :disabled => admin.send(Server.people.set_disabled(id, true))
      :unlinked => _ = admin.send(Server.people.set_company(id, Edit.of(alder, none)))
      :moved => _ = admin.send(Server.people.set_company(id, Edit.of(alder, some(desk.birch))))
      :made_staff => admin.send(Server.people.set_role(id, :technician))
    }

    wait(96h)
    set_peer("smtp", :ok)
    wait(30m)
    expect mails_to("ann", since).size == 1
    expect mails_to("other", since).size == if fate is :stays { 1 } else { 0 }
  })
}
