// Each proof asks for an order, changes something that a customer mustn't learn, and asks again.
// The answer is the same, even if it's a refusal. Nothing here runs.
import server/backend { User }
import server/private_rows { Private }
import ./order { Order }
import ./orders
import ./roles { Role }
import ./state { Note, State }

type Outcome<T, E> = replied(T) | refused(E)

fn outcome<T, E>(ask: fn() -> T fails E) -> Outcome<T, E> {
  :replied(ask() catch refusal { return :refused(refusal) })
}

pub fn notes_change_no_order(
  edit db: State,
  user: User,
  asked: Str,
  key: (Text, Text),
  note: Private<Note>,
) -> ProofOnly<Bool> fails nothing {
  claim result

  before = outcome(() => orders.one(user, db, asked))
  db.notes.put(key, note)
  after = outcome(() => orders.one(user, db, asked))
  proof_only(identical(before, after))
}

pub fn others_orders_are_unseen(
  edit db: State,
  user: User,
  asked: Str,
  number: Str,
  theirs: Private<Order>,
) -> ProofOnly<Bool> fails nothing {
  claim result

  is_outsider =
    user.role < Role.technician.rank() and db.employers.get(user.id) != some(theirs.owner)
  if not is_outsider or db.orders.has(number) { return proof_only(true) }
  before = outcome(() => orders.one(user, db, asked))
  db.orders.put(number, theirs)
  after = outcome(() => orders.one(user, db, asked))
  proof_only(identical(before, after))
}
