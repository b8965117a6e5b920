// The garment makers that the dye house delivers to. The page calls them customers.
import calls { Edit }
import server/backend { Staff, Tx }
import ../share/names
import ./access
import ./account
import ./state { Company, State, database }

pub type CompanyName = state.CompanyName

// `people` has the names of those who may answer its offers.
pub data ListedCompany { key id: Text, name: CompanyName, people: List<Text> }

pub fn name_of(db: State, id: Str) -> Text {
  db.companies.get(id)?.name else panic("a company is never removed")
}

pub fn check_exists(db: State, id: Str) {
  if not db.companies.has(id) {
    fail calls.invalid("Choose a customer.", field: "company_id")
  }
}

export query list(_: Staff) -> List<ListedCompany> {
  db = database.state()
  everyone = db.companies.all().map(row => ListedCompany {
    id: row.key(),
    name: row.value().name,
    people: access.who_answers_for(db, database.members(), row.key())
      .map(member => account.name_of(db, member.id)),
  })

  everyone.sorted_by(company => names.key_of(company.name))
}

export mutation add(_: Staff, edit db: State, edit tx: Tx, name: CompanyName) -> Text {
  access.check_manager(tx)
  id = tx.new_id()
  check_name_is_free(db, id, name)
  db.companies.insert(id, Company { name })
  id
}

export mutation rename(
  _: Staff,
  edit db: State,
  edit tx: Tx,
  id: Text,
  change: Edit<CompanyName>,
) -> CompanyName {
  access.check_manager(tx)
  saved = db.companies.get(id) else fail calls.not_found("There's no such customer.")
  name = change.over(saved.name)
  check_name_is_free(db, id, name)
  db.companies.put(id, Company { name })
  name
}

// With two customers of one name, an order could be shown to the wrong one.
fn check_name_is_free(db: State, id: Str, name: Str) {
  for row in db.companies.all() {
    if row.key() != id and names.key_of(row.value().name) == names.key_of(name) {
      fail calls.invalid("There's already a customer with that name.", field: "name")
    }
  }
}
