// The dye house's notes on an order. They're kept apart from it, so that writing one changes
// nothing that its customer is sent.
import server/backend { Staff, Tx, User }
import server/private_rows { Private }
import ./access
import ./account
import ./order { Message, OrderId, Stamp }
import ./state { Note, State, dye_house }

pub data ShownNote { key id: Text, text: Text, who: Text, at: Moment }

// The newest comes first.
export query list(user: User, db: State, number: Text) -> List<ShownNote> {
  access.notes_on(db, access.viewer(db, user), number).map(((id, note)) => ShownNote {
    id,
    text: note.text,
    who: account.name_of(db, note.stamp.by),
    at: note.stamp.at,
  })
}

export mutation add(_: Staff, edit db: State, edit tx: Tx, id: OrderId, text: Message) {
  // Customers read an order and its history, so this leaves no trace there.
  claim identical(db, State { ..old db, notes: db.notes })

  _ = access.order_to_change(db, tx, id, :note)
  note = Note { text, stamp: Stamp { by: tx.user_id, at: tx.now } }
  db.notes.insert((id.number, tx.new_id()), Private(dye_house, note))
}
