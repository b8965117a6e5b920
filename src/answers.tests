import calls { Edit }
import tasks
import test_tabs { css }
import server/scenarios { becomes_true, wait }
import ./complaints
import ./desk { desk_with_offer }
import ./main { play }
import ./offers
import ./people { id_of }

with scenarios

test "a customer accepts once, whatever the network does" with test_tabs {
  play(() => {
    desk = desk_with_offer()
    tab = desk.ann.open_tab("/orders/N-1")
    tab.click("Accept the offer")
    tab.click("Cancel")
    expect desk.order().stage is :offered and tab.count(css("dialog")) == 0
    tab.click("Accept the offer")
    expect tab.has_text(css("dialog"), "takes back rolls A, B, C, and F")
    tab.set_network(each(:ok, :lost_reply(1)))
    tab.click("Accept")
    expect becomes_true(45s, () => tab.is_visible("Offer 1 was accepted"))
    expect desk.order().history.count(line => line.what is :accepted(_)) == 1
    expect not tab.is_visible("Dispute it")
  })
}

test "a customer disputes, hears back, and accepts the next offer" with test_tabs {
  play(() => {
    desk = desk_with_offer()
    theirs = desk.ann.open_tab("/orders/N-1")
    theirs.click("Dispute it")
    theirs.type("What's wrong with the offer?", "F looks fine to us.")
    theirs.click("Send the dispute")
    expect theirs.is_visible("Accept it after all")

    ours = desk.mia.open_tab("/orders/N-1")
    expect ours.has_text(css(".next-step"), "F looks fine to us.")
    ours.type("Message to the customer (optional)", "It shows in daylight.")
    ours.click("Offer it again")
    expect becomes_true(15s, () => theirs.has_text(css(".next-step"), "It shows in daylight."))
    expect desk.order().offer?.number == 2 and desk.order().stage is :offered
    desk.accept()
    expect desk.order().stage is :returning
  })
}

test "the history shows everyone the address that gave each answer, and no other" with test_tabs {
  play(() => {
    desk = desk_with_offer()
    other_ann = desk.add_other_ann()
    desk.ann.send(Server.complaints.add(desk.id(), "It's patchy."))
    desk.ann.send(Server.answers.dispute(desk.seen(), "No."))
    other_ann.send(Server.answers.accept(desk.seen()))
    for reader in [copy desk.ann, copy desk.tom, copy desk.mia] {
      tab = reader.open_tab("/orders/N-1")
      expect tab.texts(css(".history p"))[..2] == ["Accepted offer 1.", "Disputed offer 1."]
      expect tab.texts(css(".history small")).map(byline => Text(byline.cut_text(" · ").0))
        == ["Ann (other@example.com)", "Ann (ann@example.com)", "Ann", "Mia", "Tom", "Tom"]
    }
  })
}

test "a disputed offer can still be accepted, until a new measurement cancels it" {
  play(() => {
    desk = desk_with_offer()
    desk.ann.send(Server.answers.dispute(desk.seen(), "No."))
    expect desk.ann.send(Server.answers.dispute(desk.seen(), "No!")) fails e
      and e.message == "This offer has already been disputed."
    if each(true, false) { return desk.accept() }
    desk.remeasure("A", 3)
    expect desk.accept() fails e and e.message.starts_with("There's no offer on this order now.")
  })
}

test "a customer can't accept an offer that has replaced the one they were reading" with test_tabs {
  play(() => {
    desk = desk_with_offer()
    tab = desk.ann.open_tab("/orders/N-1")
    tab.click("Accept the offer")
    tab.hide()
    desk.remeasure("F", -1)
    desk.offer()
    tab.show()
    tab.click("Accept")
    expect tab.has_text(css("body"), "has changed since") and desk.order().stage is :offered
    expect tab.has_text(css(".offer-terms"), "takes back rolls D and E")
  })
}

test "an acceptance that's held up until after a new offer is refused" with test_tabs {
  play(() => {
    desk = desk_with_offer()
    tab = desk.ann.open_tab("/orders/N-1")
    tab.click("Accept the offer")
    tab.set_network(:late_request(5s))
    tab.click("Accept")
    desk.remeasure("F", -1)
    desk.offer()
    wait(20s)
    expect desk.order().offer?.number == 2 and desk.order().stage is :offered
  })
}

test "when an acceptance races a measurement, just one of them is saved" {
  play(() => {
    desk = desk_with_offer()
    seen = desk.seen()
    simulate(only: [], () => {
      saved = tasks.map_index(2, i => {
        if i == 0 {
          not (desk.ann.send(Server.answers.accept(seen)) fails _)
        } else {
          not (desk.remeasure("D", 9) fails _)
        }
      })

      order = desk.order()
      expect saved[0] != saved[1]
      expect (order.stage, order.rolls[3].shade)
        == if saved[0] { (:returning, 4) } else { (:ready, 9) }
    })
  })
}

test "an accepted offer can't be measured, withdrawn, replaced or disputed" with test_tabs {
  play(() => {
    desk = desk_with_offer()
    desk.accept()
    final = "The customer has accepted an offer, so this order can't be changed."
    expect desk.remeasure("D", 9) fails e and e.message == final
    expect desk.mia.send(Server.offers.withdraw(desk.seen())) fails e and e.message == final
    expect desk.offer() fails e and e.message == final
    expect desk.ann.send(Server.answers.dispute(desk.seen(), "No.")) fails e and e.message == final
    expect not desk.tom.open_tab("/orders/N-1").is_visible("Enter measurements")
  })
}

test "nobody else answers, not even a manager who is linked to the customer" with test_tabs {
  play(() => {
    desk = desk_with_offer()
    link = Edit.of(none, some(desk.alder))
    _ = desk.mia.send(Server.people.set_company(id_of(desk.mia, "Mia"), link))
    for staff in [copy desk.mia, copy desk.tom] {
      expect not staff.open_tab("/orders/N-1").is_visible("Accept the offer")
      expect staff.send(Server.answers.accept(desk.seen())) fails e
        and e.message == "Only the customer can answer an offer."
      expect staff.send(Server.answers.dispute(desk.seen(), "No.")) fails e and e.kind is :forbidden
    }

    expect desk.bo.send(Server.answers.accept(desk.seen())) fails e and e.kind is :not_found
  })
}

test "an acceptance is saved once, even if the server crashes or its disk fails" {
  play(() => {
    desk = desk_with_offer()
    (same_call, seen) = (desk.ann.with_header("idempotency-key", "accept-1"), desk.seen())
    _ = simulate(() => same_call.post_call(Server.answers.accept(seen)))
    same_call.send(Server.answers.accept(seen))
    expect desk.order().history.count(line => line.what is :accepted(_)) == 1
    expect desk.order().stage is :returning
  })
}
