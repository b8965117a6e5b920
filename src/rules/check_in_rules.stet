// The rules about checking a returned roll in, and undoing that.
import server/saved_state { Tx }
import ../order { Order }
import ../state { Change, is_by_staff }

pub fn check_change(change: Change, edit tx: Tx) {
  only_agreed_rolls = tx.keeps_rule(
    "only a roll that the customer agreed to send is checked in",
    change.every_added(added => added.checked_in.is_empty())
      and change.every_edit(only_agreed_rolls_come_back),
  )
  proved require only_agreed_rolls

  only_by_staff = tx.keeps_rule(
    "only staff check a roll in, or undo that",
    is_by_staff(tx) or change.every_edit((was, now) => now.checked_in == was.checked_in),
  )
  proved require only_by_staff

  none_undone_too_late = tx.keeps_rule(
    "a check-in stands once something rests on it",
    change.every_edit(check_ins_stand),
  )
  proved require none_undone_too_late
}

fn only_agreed_rolls_come_back(was: Order, now: Order) -> Bool {
  now.checked_in.all(label => {
    was.checked_in.has(label)
      or (now.offer is some(offer)
        and offer.answer is :accepted
        and now.rolls.any(roll => roll.label == label and not offer.band.holds(roll)))
  })
}

fn check_ins_stand(was: Order, now: Order) -> Bool {
  now.was_settled_at_check_in == was.was_settled_at_check_in and was.checked_in.all(label => {
    now.checked_in.has(label)
      or not (now.redyed.has(label) or now.departed.has(label) or was.was_settled_at_check_in)
  })
}
