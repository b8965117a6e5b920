// A deleted order's number can be given to another. Nothing that was meant for the first may reach
// the second, which can be another customer's.
import test_tabs
import server/scenarios { wait }
import ./desk { Desk, open_desk }
import ./main { play }
import ./order_entry
import ./orders

with scenarios, test_tabs

fn give_number_to_birch(desk: Desk) {
  desk.mia.send(Server.order_entry.delete(desk.seen()))
  desk.enter("N-1", desk.birch)
}

test "one customer's complaint isn't logged on another's order" {
  play(() => {
    desk = open_desk()
    tab = desk.tom.open_tab("/orders/N-1")
    tab.type("What did the customer say?", "Alder will sue over the uniforms.")
    tab.hide()
    give_number_to_birch(desk)
    tab.show()
    wait(5s)
    tab.click("Log the complaint")
    expect desk.bo.send(Server.orders.one("N-1")).complaint is none
  })
}
