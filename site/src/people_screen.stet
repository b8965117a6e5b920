// The managers' list of accounts. For anyone else the query is refused, and they get the error
// page.
import icons { Icon }
import extra/data_table
import widgets/menus
import ../../src/account
import ../../src/companies { ListedCompany }
import ../../src/people { Person }
import ../../src/roles { Role }
import ./layout { Shell }
import ./people_forms { CompanyDialog, InviteDialog }

view PeopleScreen() at "/people" in Shell {
  live everyone = await Server.people.list()
  live customers = await Server.companies.list()
  live me = await Server.account.me()
  live is_admin = @me.role is :admin
  live columns = [
    data_table.column("name", "Name"),
    data_table.column("email", "Email"),
    data_table.column("role", "Role"),
    data_table.column("company", "Works for"),
    data_table.actions_column("Change"),
  ]
  live table =
    data_table.table(@everyone, person => person.id, @columns, default_sort: "-role,name")
  var is_inviting = false

  <title>"People"</title>
  <header>
    <hgroup>
      <h1>"People"</h1>
      <p>"Your staff, and the people who answer for each customer."</p>
    </hgroup>
    <button class="primary" on.click={@is_inviting = true}>"Invite someone"</button>
  </header>
  <data_table.DataTable table={@table} label="People">
    view cell(person, field) {
      match field {
        "name" => <PersonName person={person}/>
        "role" => "{person.role.label}"
        "company" => <Employer person={person} customers={@customers}/>
        "actions" => <PersonMenu person={person} is_admin={@is_admin}/>
        else => "{@table.cell_text(person, field)}"
      }
    }
  </data_table.DataTable>
  if @is_inviting {
    <InviteDialog customers={@customers} is_admin={@is_admin} on.close={@is_inviting = false}/>
  }
}

view PersonName(person: Person) {
  "{person.name} "
  if person.is_invited { <span class="badge">"Invited"</span> }
  if person.is_disabled { <span class="badge danger">"Disabled"</span> }
}

view Employer(person: Person, customers: List<ListedCompany>) {
  var is_choosing = false

  if person.role is :customer {
    <button
      class="link"
      class.warning={person.company is none}
      aria-label="Choose a company for {person.email}"
      on.click={@is_choosing = true}
    >
      {person.company else "Choose a company"}
    </button>
  } else {
    <span class="muted">"The dye house"</span>
  }
  if @is_choosing {
    <CompanyDialog person={person} customers={customers} on.close={@is_choosing = false}/>
  }
}

view PersonMenu(person: Person, is_admin: Bool) {
  if not person.may_change { return }
  <menus.Menu class="ghost icon small" aria-label="Change {person.email}">
    view label() { <Icon name={icons.ellipsis}/> }
    for role in Role.all.filter(it => is_admin and it != person.role) key role {
      <menus.MenuItem on.click={await Server.people.set_role(person.id, role)}>
        "Make {role.name}"
      </menus.MenuItem>
    }
    <menus.MenuItem on.click={await Server.people.set_disabled(person.id, not person.is_disabled)}>
      if person.is_disabled { "Enable" } else { "Disable" }
    </menus.MenuItem>
    if person.is_invited {
      <menus.MenuItem on.click={await Server.people.withdraw(person.id)}>
        "Withdraw the invitation"
      </menus.MenuItem>
    }
  </menus.Menu>
}
