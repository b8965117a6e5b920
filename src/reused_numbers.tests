// A deleted order's number can be given to another. Nothing that was meant for the first may reach
// the second, which can be another customer's.
import test_tabs { BrowserTab }
import server/scenarios { wait }
import ./desk { Desk, open_desk }
import ./main { play }
import ./order_entry
import ./orders
import ./notes
import ./search

with scenarios, test_tabs

fn give_number_to_birch(desk: Desk) {
  desk.mia.send(Server.order_entry.delete(desk.seen()))
  desk.enter("N-1", desk.birch)
}

test "one customer's complaint isn't logged on another's order" {
  play(() => {
    desk = open_desk()
    tab = desk.tom.open_tab("/orders/N-1")
    tab.type("What did the customer say?", "Alder will sue over the uniforms.")
    tab.hide()
    give_number_to_birch(desk)
    tab.show()
    wait(5s)
    tab.click("Log the complaint")
    expect desk.bo.send(Server.orders.one("N-1")).complaint is none
  })
}

const message_box = "Message to the customer (optional)"
const credit = "Alder: we will credit 5,000"

// How a tab misses what happens to its order.
type Absence = hidden | offline | reloaded | closed

// Returns the tab that they come back to.
fn while_away(desk: Desk, tab: BrowserTab, absence: Absence, meanwhile: fn()) -> BrowserTab {
  path = tab.address()
  wait(2s)
  match absence {
    :hidden | :reloaded => tab.hide()
    :offline => tab.set_network(:offline)
    :closed => tab.close()
  }

  meanwhile()
  match absence {
    :hidden => tab.show()
    :offline => tab.set_network(:ok)
    :reloaded => {
      tab.reload()
      tab.show()
    }
    :closed => return desk.mia.open_tab(path)
  }

  wait(20s)
  tab
}

// The first press only says that the order has changed, unless the page has been loaded since.
fn make_offer(tab: BrowserTab, absence: Absence) {
  tab.click("Make this offer")
  if absence is :hidden | :offline { tab.click("Make this offer") }
}

test "an offer's message for a deleted order isn't sent with the next one's offer" {
  (absence, is_birch) = (each(Absence.all), each(true, false))
  play(() => {
    desk = open_desk()
    desk.measure_all()
    first_tab = desk.mia.open_tab("/orders/N-1")
    first_tab.type(message_box, credit)
    tab = while_away(desk, first_tab, absence, () => {
      desk.mia.send(Server.order_entry.delete(desk.seen()))
      desk.enter("N-1", if is_birch { desk.birch } else { desk.alder })
      desk.measure_all()
    })

    expect tab.value(message_box) == ""
    make_offer(tab, absence)
    expect desk.order().offer?.message == ""
    buyer = if is_birch { desk.bo } else { desk.ann }
    expect buyer.send(Server.search.in_texts(["credit"])).orders.is_empty()
  })
}

test "an offer's message stays on an order that has only changed" {
  absence = each(Absence.all)
  play(() => {
    desk = open_desk()
    desk.measure_all()
    first_tab = desk.mia.open_tab("/orders/N-1")
    first_tab.type(message_box, credit)
    tab = while_away(desk, first_tab, absence, () => desk.remeasure("A", 0))
    expect tab.value(message_box) == credit
    make_offer(tab, absence)
    expect desk.order().offer?.message == credit
  })
}

// The label and the text of each field on the screen, which writes one as <Fabric: "Poplin">.
fn fields(tab: BrowserTab) -> List<(Text, Text)> {
  tab.screen().split('<').list()[1..].filter_map(piece => {
    (label, text) = piece.cut('>').0.cut_text(": ")
    (Text(label), Text(try text))
  })
}

// The fields are found on the page, so this also covers a form that's added later.
test "every field of the order that takes a number is as it would be on a fresh page" {
  set_time_limit(2m)
  (screen, is_measured) = (each("", "/measure", "/correct"), each(false, true))
  absence = each(Absence.all)
  play(() => {
    desk = open_desk()
    if is_measured { desk.measure_all() }
    first_tab = desk.mia.open_tab("/orders/N-1{screen}")
    fresh = fields(first_tab)
    expect not fresh.is_empty()
    for (label, _) in fresh {
      first_tab.type(label, if label == "Color" { "#333333" } else { "3" })
    }

    tab = while_away(desk, first_tab, absence, () => {
      give_number_to_birch(desk)
      if is_measured { desk.measure_all() }
    })

    expect fields(tab) == fresh
  })
}

// Each form that writes to an order before its first offer, after which it can't be deleted.
table Form    | path: Str             | field: Str                   | button: Str {
  complaint   | "/orders/N-1"         | "What did the customer say?" | "Log the complaint"
  note        | "/orders/N-1"         | "New note"                   | "Add the note"
  measurement | "/orders/N-1/measure" | "Shade of A"                 | "Save measurements"
  correction  | "/orders/N-1/correct" | "Allowed spread"             | "Save the correction"
}

// How the typing outlasts the order.
type Delay = hidden_tab | reload | late_request

test "nothing that's typed for a deleted order changes the next with its number" {
  (form, delay) = (each(Form.all), each(Delay.all))
  play(() => {
    desk = open_desk()
    tab = desk.mia.open_tab(form.path)
    tab.type(form.field, "3")
    if delay is :late_request {
      tab.set_network(:late_request(5s))
      tab.click(form.button)
    } else {
      tab.hide()
    }

    give_number_to_birch(desk)
    as_entered = desk.order()
    if delay is not :late_request {
      if delay is :reload { tab.reload() }
      tab.show()
      wait(5s)
      tab.click(form.button)
    }

    wait(20s)
    expect desk.order() == as_entered and desk.mia.send(Server.notes.list("N-1")).is_empty()
  })
}
