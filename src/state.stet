// What the server saves. Rows are held in memory, and each change is synced to a log on disk before
// the reply is sent.
part state_change
part state_rules

import server/members
import server/private_rows { Private }
import server/saved_state
import server/store
import ./order { Message, Order, Stamp }
import ./roles { Role }
import ./rules/check_in_rules
import ./rules/history_rules
import ./rules/note_rules
import ./rules/offer_rules
import ./rules/order_rules
import ./rules/people_rules
import ./rules/redyeing_rules
import ./rules/roll_rules

// A form shows the message that follows each `where`.
pub type UserName = Text
  where not it.is_blank() and it.char_count() <= 100, "Enter a name of up to 100 characters."

pub type CompanyName = Text
  where not it.is_blank() and it.char_count() <= 100, "Enter a name of up to 100 characters."

// A garment maker that the dye house delivers to.
pub data Company { name: CompanyName }

pub data Note { text: Message, stamp: Stamp }

// Every note's owner. No company has this id.
pub const dye_house = "dye house"

pub data OrderIndexes { company: store.Index<Text> }

pub OrderIndexes is store.Indexes<Text, Private<Order>> {
  fn add_keys(edit self, _number: Text, stored: Private<Order>) { @company.add(stored.owner) }
}

pub type State {
  // By user id. Show these to others, and not email addresses, which only an answer gives.
  pub names: store.Table<Text, UserName> = store.Table(),
  pub companies: store.Table<Text, Company> = store.Table(),  // by id

  // The id of the company that each person works for, by their user id.
  pub employers: store.Table<Text, Text> = store.Table(),

  // By number. Each is private to its company and the staff, and only access.stet can open it.
  pub orders: store.Table<Text, Private<Order>, store.InMemory, OrderIndexes> = store.Table(),

  // By the order's number, and then an id. They're private to the staff.
  pub notes: store.Table<(Text, Text), Private<Note>> = store.Table(),
}

pub State is store.Tables

pub const database = saved_state.Database<State>.new()

// Users sign in with an email address that they've shown is theirs. Their session is in a cookie.
pub const store_options: saved_state.Options = saved_state.Options {
  members: members.Options {
    token_transport: :cookie,
    names: :confirmed_emails,
    // So that an admin who leaves can be removed by another. Any admin can then demote or disable
    // the rest.
    top_role: Role.admin.rank(),
  },
}
