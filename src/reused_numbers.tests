// A deleted order's number can be given to another. Nothing that was meant for the first may reach
// the second, which can be another customer's.
import test_tabs
import server/scenarios { wait }
import ./desk { Desk, open_desk }
import ./main { play }
import ./order_entry
import ./orders
import ./notes

with scenarios, test_tabs

fn give_number_to_birch(desk: Desk) {
  desk.mia.send(Server.order_entry.delete(desk.seen()))
  desk.enter("N-1", desk.birch)
}

test "one customer's complaint isn't logged on another's order" {
  play(() => {
    desk = open_desk()
    tab = desk.tom.open_tab("/orders/N-1")
    tab.type("What did the customer say?", "Alder will sue over the uniforms.")
    tab.hide()
    give_number_to_birch(desk)
    tab.show()
    wait(5s)
    tab.click("Log the complaint")
    expect desk.bo.send(Server.orders.one("N-1")).complaint is none
  })
}

// Each form that writes to an order before its first offer, after which it can't be deleted.
table Form    | path: Str             | field: Str                   | button: Str {
  complaint   | "/orders/N-1"         | "What did the customer say?" | "Log the complaint"
  note        | "/orders/N-1"         | "New note"                   | "Add the note"
  measurement | "/orders/N-1/measure" | "Shade of A"                 | "Save measurements"
  correction  | "/orders/N-1/correct" | "Allowed spread"             | "Save the correction"
}

// How the typing outlasts the order.
type Delay = hidden_tab | reload | late_request

test "nothing that's typed for a deleted order changes the next with its number" {
  (form, delay) = (each(Form.all), each(Delay.all))
  play(() => {
    desk = open_desk()
    tab = desk.mia.open_tab(form.path)
    tab.type(form.field, "3")
    if delay is :late_request {
      tab.set_network(:late_request(5s))
      tab.click(form.button)
    } else {
      tab.hide()
    }

    give_number_to_birch(desk)
    as_entered = desk.order()
    if delay is not :late_request {
      if delay is :reload { tab.reload() }
      tab.show()
      wait(5s)
      tab.click(form.button)
    }

    wait(20s)
    expect desk.order() == as_entered and desk.mia.send(Server.notes.list("N-1")).is_empty()
  })
}
