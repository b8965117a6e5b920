import server/private_rows { Private }
import server/saved_state
import ../roles { Role }
import ../state { Note, State, dye_house }
import ./breaking { is_allowed }
import ./sample_orders { by, new_order }

test "only staff write notes" {
  note = Private(dye_house, Note { text: "Jet 3 ran cold.", stamp: by("tom") })
  expect is_allowed("tom", :technician, db => db.notes.put(("N-1", "1"), note))
  expect not is_allowed("ann", :customer, db => db.notes.put(("N-1", "1"), note))
}

test "a note is never edited, and goes only with its order" {
  var before = State {}, tx = saved_state.fake_tx("mia", Moment.epoch(), Role.admin.rank())
  before.orders.put("N-1", Private("alder", new_order()))
  before.notes.put(("N-1", "1"), Private(dye_house, Note {
    text: "Jet 3 ran cold.",
    stamp: by("mia"),
  }))

  var after = copy before
  is_order_deleted = each(true, false)
  if is_order_deleted { after.orders.remove("N-1") }
  is_note_deleted = each(true, false)
  if is_note_deleted {
    after.notes.remove(("N-1", "1"))
  } else {
    after.notes.put(("N-1", "1"), Private(dye_house, Note {
      text: "All was well.",
      stamp: by("mia"),
    }))
  }

  saved_state.run_rules(before, after, edit tx)
  expect (tx.broken_rule is none) == (is_order_deleted and is_note_deleted)
}
