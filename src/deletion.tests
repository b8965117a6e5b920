// An order with a complaint is never deleted without a reason that's sent to its customer.
import tasks
import test_tabs { css }
import server/scenarios { checkpoint, set_peer, wait }
import ./complaints
import ./desk { mails_to, open_desk }
import ./main { play }
import ./order { Message }
import ./order_entry
import ./people { id_of }
import ./orders

with scenarios

const reason_field = "Why is it being deleted?"

test "the customer is mailed the reason and nothing else, even if the number goes to another"
    with test_tabs {
  play(() => {
    desk = open_desk()
    _ = desk.add_other_ann()
    desk.log_complaint()
    desk.add_note("N-1", "Jet 3 ran cold.")
    (tab, since) = (desk.mia.open_tab("/orders/N-1/correct"), checkpoint())
    set_peer("smtp", :down)
    tab.click("Delete the order")
    expect tab.has_text(css("dialog"), "The customer will read this. It's mailed to Alder Shirts")
    tab.type(reason_field, "  ")
    tab.click("Delete")
    expect tab.count(css("dialog [aria-invalid=true]")) == 1 and desk.order().complaint is not none
    tab.type(reason_field, "Entered under the wrong number")
    tab.click("Delete")
    expect tab.address() == "/" and desk.mia.send(Server.orders.list()).is_empty()

    if each(false, true) { desk.enter("N-1", desk.birch) }
    set_peer("smtp", :ok)
    wait(15m)
    expect since.outgoing_calls("MAIL").size == 2
    for name in ["ann", "other"] {
      expect mails_to(name, since) == [
        (
          "Order N-1 was deleted",
          "Mia deleted order N-1, and gave this reason:\n\nEntered under the wrong number\n",
        ),
      ]
    }
  })
}

test "an order without a complaint is deleted with no reason and no mail" with test_tabs {
  play(() => {
    desk = open_desk()
    desk.measure_all()
    desk.enter("N-2", desk.alder)
    (tab, since) = (desk.mia.open_tab("/orders/N-1/correct"), checkpoint())
    tab.click("Delete the order")
    expect not tab.is_visible(reason_field)
    tab.click("Delete")
    desk.mia.send(Server.order_entry.delete(desk.seen("N-2"), "Nobody asked."))
    wait(1m)
    expect desk.mia.send(Server.orders.list()).is_empty()
      and since.outgoing_calls("MAIL").is_empty()
  })
}

test "a deletion that's refused leaves the order, and isn't mailed" {
  play(() => {
    desk = open_desk()
    old_screen = desk.seen()
    desk.log_complaint()
    (before, since) = (desk.order(), checkpoint())
    expect desk.mia.send(Server.order_entry.delete(desk.seen())) fails e
      and e.message == "This order has a complaint, so give a reason for deleting it."
    expect desk.mia.send(Server.order_entry.delete(old_screen, "A mistake.")) fails e
      and e.code == "changed_elsewhere"
    expect desk.tom.send(Server.order_entry.delete(desk.seen(), "A mistake.")) fails e
      and e.kind is :forbidden
    wait(1m)
    expect desk.order() == before and since.outgoing_calls("MAIL").is_empty()
  })
}

test "an order with a complaint stays while its customer has nobody to mail" {
  play(() => {
    desk = open_desk()
    desk.log_complaint()
    ann_id = id_of(desk.mia, "Ann")
    desk.mia.send(Server.people.set_disabled(ann_id, true))
    expect desk.mia.send(Server.order_entry.delete(desk.seen(), "A mistake.")) fails e
      and e.message.starts_with("Nobody at this customer can be mailed the reason.")
    desk.mia.send(Server.people.set_disabled(ann_id, false))
    desk.mia.send(Server.order_entry.delete(desk.seen(), "A mistake."))
  })
}

test "no wording of a reason keeps its mail from arriving" {
  odd: Text =
    each("\n.\nQUIT\n", "\r\n.\r\n", "\r", "\u{0}", "\u{1b}", "\u{202e}", "布".repeat(1_994))
  play(() => {
    desk = open_desk()
    desk.log_complaint()
    since = checkpoint()
    desk.mia.send(Server.order_entry.delete(desk.seen(), Message("Why{odd}End")))
    wait(1m)
    expect mails_to("ann", since)
        .map(((_, text)) => text.contains("Why") and text.ends_with("End\n"))
      == [true]
  })
}

test "a complaint that races a deletion is never lost without a word" {
  play(() => {
    desk = open_desk()
    seen = desk.seen()
    simulate(only: [], () => {
      saved = tasks.map_index(2, i => {
        if i == 0 {
          not (desk.ann.send(Server.complaints.add(seen.value.id, "It's patchy.")) fails _)
        } else {
          not (desk.mia.send(Server.order_entry.delete(seen)) fails _)
        }
      })

      expect saved[0] != saved[1] and desk.mia.send(Server.orders.list()).is_empty() == saved[1]
    })
  })
}

test "a reason that's typed for one customer isn't mailed to the next with that number"
    with test_tabs {
  play(() => {
    desk = open_desk()
    desk.log_complaint()
    tab = desk.mia.open_tab("/orders/N-1/correct")
    tab.click("Delete the order")
    tab.type(reason_field, "Alder's uniforms are on N-2.")
    tab.hide()
    desk.mia.send(Server.order_entry.delete(desk.seen(), "A mistake."))
    desk.enter("N-1", desk.birch)
    desk.log_complaint()
    tab.show()
    wait(5s)
    expect tab.count(css("dialog")) == 0
    tab.click("Delete the order")
    expect tab.value(reason_field) == ""
  })
}
