// Who may see and do what. Queries and mutations get their rows from these functions, and don't
// test the user themselves.
import calls { Seen }
import server/backend { Tx, User }
import server/members
import server/private_rows { Private }
import ./order { Order, OrderId, Stamp }
import ./roles { Role }
import ./state { Note, State, dye_house }

// Whoever is asking. Only this module can make one, so an export can't ask as someone else.
pub check Viewer { rank: Int, company_id: Text? }

pub fn viewer(db: State, user: User) -> Viewer {
  claim result.rank == user.role and result.company_id == db.employers.row(user.id)

  Viewer { rank: user.role, company_id: db.employers.get(user.id) }
}

// The rules know a change's author by its Tx, so a mutation asks as them.
pub fn author(db: State, tx: Tx) -> Viewer {
  Viewer { rank: tx.role, company_id: db.employers.get(tx.user_id) }
}

fn Viewer.is_staff(self) -> Bool { @rank >= Role.technician.rank() }

pub fn check_manager(tx: Tx) { roles.check_at_least(tx.role, :manager) }

// ## Orders

// An order's owner is the company that it was delivered to.
pub fn open_order(asker: Viewer, stored: Private<Order>) -> read Order? {
  from stored

  claim (result is not none)
    == (asker.rank >= Role.technician.rank() or asker.company_id == some(stored.owner))

  reads_for = if asker.is_staff() { stored.owner } else { try asker.company_id }
  stored.read(private_rows.read_as(reads_for))
}

pub data Found { number: Text, company_id: Text, order: Order }

// Someone else's order gets the same answer as one that doesn't exist.
pub fn find_order(db: State, asker: Viewer, number: Str) -> Found {
  if db.orders.get(number) is some(stored) and open_order(asker, stored) is some(order) {
    return Found { number, company_id: stored.owner, order }
  }

  fail calls.not_found("You have no order with that number.")
}

pub fn visible_orders(db: State, asker: Viewer) -> List<Found> {
  visible_numbers(db, asker).map(number => find_order(db, asker, number))
}

pub fn visible_numbers(db: State, asker: Viewer) -> List<Text> {
  claim every number: Text {
    result.has(number)
      == (db.orders.row(number) is some(stored)
        and (asker.rank >= Role.technician.rank() or asker.company_id == some(stored.owner)))
  }

  claim result.strictly_sorted((a, b) => a < b)

  if asker.is_staff() { return db.orders.all().keys() }
  company_id = asker.company_id else return []
  db.orders.all_with_key(it => it.company, company_id).keys()
}

pub type Action = complain | measure | offer | answer | note | correct | check_in | ship | write_off

// Who may do what to an order that they can see.
table may(role: Role, action: Action) -> Bool {
  _                                 | :complain                               => true
  :customer                         | :answer                                 => true
  :technician or :manager or :admin | :measure or :note or :check_in or :ship => true
  :manager or :admin                | :offer or :correct or :write_off        => true
  _                                 | _                                       => false
}

table refusal(action: Action) -> Str {
  :complain  => "You can't complain about this order."
  :answer    => "Only the customer can answer an offer."
  :measure   => "Only the dye house can measure a roll."
  :note      => "Only the dye house keeps notes."
  :check_in  => "Only the dye house can check a roll in."
  :ship      => "Only the dye house can ship a roll."
  :offer     => "Only a manager can make or withdraw an offer."
  :correct   => "Only a manager can correct or delete an order."
  :write_off => "Only a manager can write off a roll."
}

// The page offers only these.
pub fn allowed_actions(asker: Viewer) -> List<Action> {
  Action.all.filter(action => may(roles.with_rank(asker.rank), action))
}

// Returns the order if they may do this to it.
pub fn order_for(db: State, asker: Viewer, number: Str, action: Action) -> Found {
  found = find_order(db, asker, number)
  if not may(roles.with_rank(asker.rank), action) { fail calls.forbidden(refusal(action)) }
  found
}

// The same for a mutation, which mustn't reach an order that has since taken the number.
pub fn order_to_change(db: State, tx: Tx, id: OrderId, action: Action) -> Found {
  found = order_for(db, author(db, tx), id.number, action)
  Seen.of(id).check_unchanged(
    found.order.id(id.number),
    message: "That order was deleted, and another has its number now. Nothing was saved.",
  )

  found
}

// Every change to a saved order goes through here. It returns the id of the order's company, and
// what `apply` returned, so that nobody has to look the order up again.
pub fn change_order<T: Owned>(
  edit db: State,
  tx: Tx,
  id: OrderId,
  action: Action,
  apply: fn(edit Order, Stamp) -> T fails calls.CallError,
) -> ignorable (Text, T) {
  var found = order_to_change(db, tx, id, action)
  outcome = apply(edit found.order, Stamp { by: tx.user_id, at: tx.now })
  db.orders.put(id.number, Private(found.company_id, take found.order))
  (found.company_id, outcome)
}

// ## A customer's people

// The company whose offers this person may answer. Staff and disabled accounts keep their link.
pub fn answers_for(db: State, member: members.Member) -> Text? {
  claim result
    == if member.disabled or member.role >= Role.technician.rank() {
      none
    } else {
      db.employers.row(member.id)
    }

  if member.disabled or not may(roles.with_rank(member.role), :answer) { return none }
  db.employers.get(member.id)
}

// The user ids of everyone who is linked to a company. Mail is queued for them all, since whether
// one may be told is decided as it goes out.
pub fn linked_to(db: State, company_id: Str) -> List<Text> {
  var user_ids = List<Text>()
  for row in db.employers.all() {
    if row.value() == company_id { user_ids.push(row.key()) }
  }

  user_ids
}

// Those of them who may answer its offers.
pub fn who_answers_for(
  db: State,
  accounts: members.Members,
  company_id: Str,
) -> List<members.Member> {
  linked_to(db, company_id)
    .filter_map(user_id => accounts.get(user_id))
    .filter(member => answers_for(db, member) == company_id)
}

// For mail, which is sent some time after the offer was made, and to someone who isn't signed in.
pub fn can_answer_now(db: State, member: members.Member, number: Str) -> Bool {
  if member.disabled { return false }
  reader = Viewer { rank: member.role, company_id: db.employers.get(member.id) }
  found = order_for(db, reader, number, :answer) catch _ { return false }
  found.order.stage() is :offered
}

// ## Notes

pub fn open_note(asker: Viewer, stored: Private<Note>) -> read Note? {
  from stored

  claim if result is not none { asker.rank >= Role.technician.rank() }

  if asker.is_staff() { stored.read(private_rows.read_as(dye_house)) } else { none }
}

// Returns each note with its id, newest first. A customer is refused whether or not there are any.
pub fn notes_on(db: State, asker: Viewer, number: Str) -> List<(Text, Note)> {
  claim succeeds == (asker.rank >= Role.technician.rank())

  roles.check_at_least(asker.rank, :technician)
  var found = List<(Text, Note)>()
  for row in db.notes.all().under(number).reversed() {
    stored = row.value()
    if open_note(asker, stored) is some(note) { found.push((row.key().1, note)) }
  }

  found
}

// The same, but a customer has none, whether or not there are any.
pub fn visible_notes(db: State, asker: Viewer, number: Str) -> List<(Text, Note)> {
  if asker.is_staff() { notes_on(db, asker, number) } else { [] }
}
