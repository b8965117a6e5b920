// Each person tries each step at each stage of an order. The proofs say what can't happen, which a
// server that refused everything would meet too. This says exactly what can.
import calls { Edit }
import test_tabs { css }
import server/scenarios { TestClient }
import ./answers
import ./complaints
import ./desk { Desk, open_desk }
import ./dye_house { check_in, measure }
import ./main { play }
import ./measuring
import ./offers
import ./order { OrderNumber, Reading, RedyedReading, Stage }
import ./order_entry
import ./redyeing
import ./returns

with scenarios

type Person = manager | technician | customer | other_customer

type Step =
  | complain
  | measure
  | correct
  | delete
  | make_offer
  | withdraw_offer
  | accept
  | dispute
  | check_in
  | measure_redyed
  | ship
  | write_off

// Where the order has got to. `reopened` has had an offer, which was withdrawn. At `redyed`, only
// roll A is still to come back, and roll B passes.
type Point = entered | measured | offered | disputed | reopened | accepted | redyed

// These two are written from NOTES.md.
table may_take(person: Person, step: Step) -> Bool {
  :other_customer         | _                        => false
  _                       | :complain                => true
  :customer               | :accept or :dispute      => true
  :manager or :technician | :measure or :check_in    => true
  :manager or :technician | :measure_redyed or :ship => true
  :manager                | :write_off               => true
  :manager                | :correct or :delete or :make_offer or :withdraw_offer => true
  _                       | _                        => false
}

// The stage that a step leads to, or none if it's refused at that point.
table stage_after(point: Point, step: Step) -> Stage? {
  :redyed                             | :check_in                              => :redyeing
  :redyed                             | :measure_redyed or :ship or :write_off => :returning
  :redyed                             | _                                      => none
  :accepted                           | :check_in                              => :returning
  :accepted                           | _                                      => none
  :entered                            | :complain or :measure                  => :measuring
  :entered                            | :correct                               => :delivered
  _                                   | :measure or :correct                   => :ready
  :measured or :reopened              | :complain                              => :ready
  :offered                            | :complain                              => :offered
  :disputed                           | :complain                              => :disputed
  :measured or :disputed or :reopened | :make_offer                            => :offered
  :offered or :disputed               | :withdraw_offer                        => :ready
  :offered or :disputed               | :accept                                => :returning
  :offered                            | :dispute                               => :disputed
  _                                   | _                                      => none
}

fn deletes(point: Point, step: Step) -> Bool { step is :delete and point is :entered | :measured }

fn enter_and_reach(desk: Desk, number: OrderNumber, point: Point) {
  desk.enter(number, desk.alder)
  if point is :entered { return }
  desk.measure_all(number)
  if point is :measured { return }
  desk.offer(number)
  match point {
    :disputed => take_step(desk, desk.ann, number, :dispute)
    :reopened => take_step(desk, desk.mia, number, :withdraw_offer)
    :accepted => take_step(desk, desk.ann, number, :accept)
    :redyed => {
      take_step(desk, desk.ann, number, :accept)
      check_in(desk, ["B", "C", "F"], number)
      measure(desk, [("B", 3, 42)], number)
    }
    else => {}
  }
}

fn take_step(desk: Desk, client: TestClient, number: Str, step: Step) {
  seen = desk.seen(number)
  times_measured = desk.order(number).rolls[0].times_measured
  particulars = desk.mia.send(Server.order_entry.particulars_of(number))
  var wider = copy particulars
  wider.limits.spread = 3
  match step {
    :complain => client.send(Server.complaints.add(desk.id(number), "It's patchy."))
    :measure => client.send(Server.measuring.save(desk.id(number), [
      Reading { label: "A", shade: 2, times_measured },
    ]))
    :correct =>
      _ = client.send(Server.order_entry.correct(desk.id(number), Edit.of(particulars, wider)))
    :delete => client.send(Server.order_entry.delete(seen))
    :make_offer => client.send(Server.offers.make(seen, ""))
    :withdraw_offer => client.send(Server.offers.withdraw(seen))
    :accept => client.send(Server.answers.accept(seen))
    :dispute => client.send(Server.answers.dispute(seen, "No."))
    :check_in => client.send(Server.returns.set_back(desk.id(number), "A", true))
    :measure_redyed => client.send(Server.redyeing.measure(desk.id(number), [
      RedyedReading { label: "B", shade: 2, meters: 41, times_measured: 2 },
    ]))
    :ship => client.send(Server.redyeing.ship(seen, ["B"]))
    :write_off => client.send(Server.redyeing.write_off(seen, "B", "It's torn."))
  }
}

fn client_of(desk: Desk, person: Person) -> TestClient {
  [copy desk.mia, copy desk.tom, copy desk.ann, copy desk.bo][Int(person)]
}

table name_of(person: Person) -> Str {
  :manager        => "Mia"
  :technician     => "Tom"
  :customer       => "Ann"
  :other_customer => "Bo"
}

test "each step goes through just when it should, and a refusal changes nothing" {
  (point, person) = (each(Point.all), each(Person.all))
  play(() => {
    desk = open_desk()
    client = client_of(desk, person)
    for step in Step.all {
      number = OrderNumber("S-{Int(step)}")
      enter_and_reach(desk, number, point)
      before = desk.order(number)
      if not may_take(person, step) {
        expect take_step(desk, client, number, step) fails e and e.kind is :forbidden | :not_found
        expect desk.order(number) == before
      } else if deletes(point, step) {
        take_step(desk, client, number, step)
        expect desk.order(number) fails e and e.kind is :not_found
      } else if stage_after(point, step) is some(stage) {
        take_step(desk, client, number, step)
        after = desk.order(number)
        expect after.stage == stage and after.history[before.history.size].who == name_of(person)
      } else {
        expect take_step(desk, client, number, step) fails e and e.kind is :invalid
        expect desk.order(number) == before
      }
    }
  })
}

// A step's control has one of these labels.
table labels_of(step: Step) -> List<Text> {
  :complain       => ["Send the complaint", "Log the complaint"]
  :measure        => ["Enter measurements", "Measure the rolls"]
  :correct        => ["Correct the order"]
  :delete         => ["Delete the order"]
  :make_offer     => ["Make this offer", "Offer it again"]
  :withdraw_offer => ["Withdraw the offer"]
  :accept         => ["Accept the offer", "Accept it after all"]
  :dispute        => ["Dispute it"]
  :check_in       => ["Roll A"]
  :measure_redyed => ["Measure redyed rolls"]
  :ship           => ["Ship the chosen rolls"]
  :write_off      => ["Write off"]
}

test "the page offers a step just when it would go through" with test_tabs {
  set_time_limit(5m)
  (point, person) = (each(Point.all), each(Person.all))
  play(() => {
    desk = open_desk()
    enter_and_reach(desk, "S-1", point)
    tab = client_of(desk, person).open_tab("/orders/S-1")
    offered = Step.all.filter(step => {
      tab.visit(if step is :delete { "/orders/S-1/correct" } else { "/orders/S-1" })
      labels_of(step).any(label => {
        tab.count(css("a, button, label:has(:enabled)", text: label)) > 0
      })
    })

    expect offered == Step.all.filter(step => {
      may_take(person, step) and (deletes(point, step) or stage_after(point, step) is not none)
    })
  })
}
