// The last build before redyeing saved these files. They have two orders of rolls K, A, B, C and D,
// in which only K stays. R-1 has all four of the others checked in, and R-3 has only A.
import test_tabs { css }
import server/scenarios { kill, start }
import ./account { signed_in }
import ./desk { seen_by }
import ./main { play_on }
import ./redyeing
import ./returns
import ./orders

with scenarios, test_tabs

const snapshot: [u8] = embed "../test/support/before_redyeing/state.0"
const journal: [u8] = embed "../test/support/before_redyeing/state.1"
const ending: [u8] = embed "../test/support/before_redyeing/state.end"

fn play_on_old_data(scene: fn()) {
  play_on(
    [("data/state.0", snapshot), ("data/state.1", journal), ("data/state.end", ending)],
    scene,
  )
}

test "an order that was settled stays settled, and one that wasn't goes on to be redyed" {
  play_on_old_data(() => {
    admin = signed_in("admin")
    expect admin.send(Server.orders.list()).map(order => order.stage) == [:settled, :returning]
    expect admin.send(Server.orders.list()).map(order => order.to_redye) == [some(0), some(170.5)]
    expect admin.send(Server.redyeing.list()).map(roll => "{roll.number} {roll.label}") == ["R-3 A"]
    for label in ["B", "C", "D"] {
      admin.send(Server.returns.set_back(seen_by(admin, "R-3").value.id, label, true))
    }

    kill()
    start([])
    expect admin.open_tab("/").texts(css("td .badge")) == ["Being redyed", "Settled"]
  })
}

test "a check-in on an order that was settled can't be undone" {
  play_on_old_data(() => {
    admin = signed_in("admin")
    tab = admin.open_tab("/orders/R-1")
    expect tab.texts(css(".place")) == ["Checked in", "Checked in", "Checked in", "Checked in"]
    expect tab.is_disabled("Roll A") and tab.count(css(".figures")) == 0
    expect admin.send(Server.returns.set_back(seen_by(admin, "R-1").value.id, "A", false)) fails e
      and e.message == "This order was settled when its last roll came back, and stays settled."
    admin.send(Server.returns.set_back(seen_by(admin, "R-3").value.id, "A", false))
  })
}

// The last build that took such numbers saved these, with the orders 27/1, 27/. and A/../B.
const dotted_snapshot: [u8] = embed "../test/support/dotted_numbers/state.0"
const dotted_journal: [u8] = embed "../test/support/dotted_numbers/state.1"
const dotted_ending: [u8] = embed "../test/support/dotted_numbers/state.end"

test "an order whose number is now refused is listed, and is reached as README.md says" {
  (number, path) = each(("27/.", "/orders/27%2F."), ("A/../B", "/orders/A%2F..%2FB"))
  play_on(
    [
      ("data/state.0", dotted_snapshot),
      ("data/state.1", dotted_journal),
      ("data/state.end", dotted_ending),
    ],
    () => {
      tab = signed_in("admin").open_tab("/")
      expect tab.texts(css(".row-link")) == ["A/../B", "27/.", "27/1"]
      tab.visit(path)
      expect tab.texts(css("h1")) == ["Order {number}"]

      tab.visit("{path}/measure")
      expect tab.texts(css("h1")) == ["Measure {number}"]

      tab.visit("{path}/correct")
      tab.click("Delete the order")
      tab.click("Delete")
      expect tab.count(css(".row-link")) == 2 and not tab.is_visible(number)
    },
  )
}
