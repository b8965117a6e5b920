// Each proof makes a call twice, with something that a customer mustn't learn and without it. The
// answer is the same, even if it's a refusal. A secret that's changed or removed then can't show
// either, since each version of it looks just like having none. Nothing here runs.
import calls { Seen }
import server/backend { Tx, User }
import server/private_rows { Private }
import ./access
import ./account { Me }
import ./answers
import ./complaints
import ./notes { ShownNote }
import ./order { Message, Order, OrderId }
import ./order_entry { Particulars }
import ./orders { ShownOrder, Summary, Version }
import ./returns { AwaitedRoll }
import ./roles { Role }
import ./search
import ./state { Note, State }

type Outcome<T, E> = replied(T) | refused(E)

fn outcome<T, E>(ask: fn() -> T fails E) -> Outcome<T, E> {
  :replied(ask() catch refusal { return :refused(refusal) })
}

fn is_outsider(db: State, user_id: Str, rank: Int, theirs: Private<Order>) -> Bool {
  rank < Role.technician.rank() and db.employers.get(user_id) != some(theirs.owner)
}

// ## Queries

// Every query that doesn't take `Staff`, but for the search. Add a case for each new one.
pub type Query = me | orders | awaited | order(Text) | particulars(Text) | notes(Text)

type Reply =
  | me(Me)
  | orders(List<Summary>)
  | awaited(List<AwaitedRoll>)
  | order(ShownOrder)
  | particulars(Particulars)
  | notes(List<ShownNote>)

fn reply_to(db: State, user: User, asked: Query) -> Reply {
  match asked {
    :me => :me(account.me(user, db))
    :orders => :orders(orders.list(user, db))
    :awaited => :awaited(returns.awaited(user, db))
    :order(number) => :order(orders.one(user, db, number))
    :particulars(number) => :particulars(order_entry.particulars_of(user, db, number))
    :notes(number) => :notes(notes.list(user, db, number))
  }
}

pub fn notes_change_no_query(
  edit db: State,
  user: User,
  asked: Query,
  key: (Text, Text),
  note: Private<Note>,
) -> ProofOnly<Bool> fails nothing {
  claim result

  if asked is :notes(_) { return proof_only(true) }  // That one has the next proof.
  before = outcome(() => reply_to(db, user, asked))
  db.notes.put(key, note)
  after = outcome(() => reply_to(db, user, asked))
  prove identical(before, after) by { cases asked }
  proof_only(identical(before, after))
}

pub fn notes_change_no_refusal_to_list_them(
  edit db: State,
  user: User,
  asked: Str,
  key: (Text, Text),
  note: Private<Note>,
) -> ProofOnly<Bool> fails nothing {
  claim result

  if user.role >= Role.technician.rank() { return proof_only(true) }
  before = outcome(() => notes.list(user, db, asked))
  db.notes.put(key, note)
  after = outcome(() => notes.list(user, db, asked))
  proof_only(identical(before, after))
}

pub fn others_orders_change_no_query(
  edit db: State,
  user: User,
  asked: Query,
  number: Str,
  theirs: Private<Order>,
) -> ProofOnly<Bool> fails nothing {
  claim result

  if not is_outsider(db, user.id, user.role, theirs) or db.orders.has(number) {
    return proof_only(true)
  }

  listed_before = access.visible_numbers(db, access.viewer(db, user))
  before = outcome(() => reply_to(db, user, asked))
  db.orders.put(number, theirs)
  listed_after = access.visible_numbers(db, access.viewer(db, user))
  after = outcome(() => reply_to(db, user, asked))

  // The lists start from the same numbers, in the same order.
  proof same_members_sorted(listed_before, listed_after, (a, b) => a < b)
  prove identical(before, after) by { cases asked }
  proof_only(identical(before, after))
}

// ## The search

// These cover which orders are found, by which words, and which text is quoted. Notes do change
// the staff's search, so it isn't one of the queries above.
pub fn notes_change_no_customers_search(
  edit db: State,
  user: User,
  typed: List<Text>,
  key: (Text, Text),
  note: Private<Note>,
) -> ProofOnly<Bool> fails nothing {
  claim result

  if user.role >= Role.technician.rank() { return proof_only(true) }
  before = outcome(() => search.in_texts(user, db, typed))
  db.notes.put(key, note)
  after = outcome(() => search.in_texts(user, db, typed))
  proof_only(identical(before, after))
}

pub fn others_orders_change_no_search(
  edit db: State,
  user: User,
  typed: List<Text>,
  number: Str,
  theirs: Private<Order>,
) -> ProofOnly<Bool> fails nothing {
  claim result

  if not is_outsider(db, user.id, user.role, theirs) or db.orders.has(number) {
    return proof_only(true)
  }

  listed_before = access.visible_numbers(db, access.viewer(db, user))
  before = outcome(() => search.in_texts(user, db, typed))
  db.orders.put(number, theirs)
  listed_after = access.visible_numbers(db, access.viewer(db, user))
  after = outcome(() => search.in_texts(user, db, typed))
  proof same_members_sorted(listed_before, listed_after, (a, b) => a < b)
  proof_only(identical(before, after))
}

// ## Mutations

// Every mutation of an order that doesn't take `Staff`. Add a case for each new one.
pub type Mutation =
  | complain(OrderId, complaint: Message)
  | accept(Seen<Version>)
  | dispute(Seen<Version>, reason: Message)

fn send(edit db: State, edit tx: Tx, sent: Mutation) {
  match sent {
    :complain(id, complaint) => complaints.add(edit db, edit tx, id, complaint)
    :accept(seen) => answers.accept(edit db, edit tx, seen)
    :dispute(seen, reason) => answers.dispute(edit db, edit tx, seen, reason)
  }
}

// It gets the same reply, and leaves any order that's `looked_at` the same.
pub fn notes_change_no_mutation(
  edit db: State,
  edit tx: Tx,
  sent: Mutation,
  looked_at: Str,
  key: (Text, Text),
  note: Private<Note>,
) -> ProofOnly<Bool> fails nothing {
  claim result

  var without = copy db
  db.notes.put(key, note)

  // allow(lost-edit): the copy is only there to be compared.
  plain = outcome(() => send(edit without, edit tx, sent))
  secret = outcome(() => send(edit db, edit tx, sent))
  proof_only(
    identical(plain, secret) and identical(db.orders.row(looked_at), without.orders.row(looked_at))
  )
}

pub fn others_orders_change_no_mutation(
  edit db: State,
  edit tx: Tx,
  sent: Mutation,
  looked_at: Str,
  number: Str,
  theirs: Private<Order>,
) -> ProofOnly<Bool> fails nothing {
  claim result

  if not is_outsider(db, tx.user_id, tx.role, theirs) or db.orders.has(number) {
    return proof_only(true)
  }

  var without = copy db
  db.orders.put(number, theirs)

  // allow(lost-edit): the copy is only there to be compared.
  plain = outcome(() => send(edit without, edit tx, sent))
  secret = outcome(() => send(edit db, edit tx, sent))
  proof_only(
    identical(plain, secret)
      and (looked_at == number
        or identical(db.orders.row(looked_at), without.orders.row(looked_at)))
  )
}
