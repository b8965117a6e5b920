// An order's number is part of its address, so every number that's taken has to make one.
import test_tabs { css }
import server/scenarios { checkpoint, last_as_reply, wait }
import ./desk { Desk, fill_in, navy_poplin, open_desk }
import ./main { play }
import ./order { OrderNumber }
import ./order_entry
import ./orders

with scenarios, test_tabs

const only_dots =
  "One or two dots can't stand alone after a slash, since no link would open the order."

fn numbers(desk: Desk) -> List<Text> {
  desk.tom.send(Server.orders.list()).map(order => order.number)
}

test "a number with only a dot or two after a slash is refused at its field" {
  play(() => {
    desk = open_desk()
    tab = desk.tom.open_tab("/")
    fill_in(tab, "", "R1 50")
    for number in ["27/.", "27/..", "A/./B", "A/../B"] {
      tab.type("Order number", number)
      tab.click("Save the order")
      expect tab.texts(css(".field-error")) == [only_dots] and tab.is_focused("Order number")
      expect tab.value("Order number") == number and tab.value("Packing list") == "R1 50"
      expect numbers(desk) == ["N-1"]
    }
  })
}

test "the server refuses such a number too" {
  play(() => {
    desk = open_desk()
    call = desk.tom.new_call(Server.order_entry.add(navy_poplin, "N-2", desk.alder))
    for number in ["27/.", "27/..", "A/./B", "A/../B"] {
      reply = desk.tom.with_header("idempotency-key", "try {number}")
        .post("/_calls/order_entry/add", call.body.replace("N-2", number))
      expect reply.status() == 400 and reply.body.contains(only_dots)
      expect reply.body.contains(`"field":"number"`) and numbers(desk) == ["N-1"]
    }
  })
}

test "any other number with dots and slashes opens from its row, and from its offer's mail" {
  number = each("27/", "27//4", "27/.5", "27/...", "27.", "A./B")
  play(() => {
    desk = open_desk()
    tab = desk.tom.open_tab("/")
    fill_in(tab, number, navy_poplin.packing_list)
    tab.click("Save the order")
    expect tab.texts(css("h1")) == ["Order {number}"]
    tab.click("Orders")
    tab.click(number)
    expect tab.texts(css("h1")) == ["Order {number}"]

    desk.measure_all(number)
    since = checkpoint()
    desk.offer(number)
    wait(1m)
    mail = last_as_reply(since.outgoing_calls("MAIL bo@example.com")).body
    path = mail.cut_text("https://app.example").1 else panic("the mail has no link")
    expect desk.bo.open_tab(path.trim()).texts(css("h1")) == ["Order {number}"]
  })
}

test "a number is taken just if it makes a link" {
  // Every way to follow a digit with up to six characters, one for each kind that's allowed.
  var longest: List<Text> = ["7"]
  for _ in 0..=6 {
    for number in longest {
      link: Href = "/orders/{number}/measure"
      expect (number, OrderNumber.of(number) is not none) == (number, link.is_valid())
    }

    longest = longest.flat_map(number => ["a", "-", ".", "/"].map(it => "{number}{it}"))
  }
}
