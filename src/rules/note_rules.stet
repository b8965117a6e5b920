// The rules about the dye house's notes.
import server/saved_state { Tx }
import ../state { Change, is_by_staff }

pub fn check_change(change: Change, edit tx: Tx) {
  Change { before, after } = change

  staff_write = tx.keeps_rule(
    "only staff write notes",
    after.notes.all_changes(before.notes, (_, _, _) => is_by_staff(tx)),
  )
  proved require staff_write

  notes_stay = tx.keeps_rule(
    "a note is never edited, and goes only with its order",
    after.notes.all_changes(before.notes, ((number, _), was, now) => {
      was is none or (now is none and not after.orders.has(number))
    }),
  )
  proved require notes_stay
}
