// Where a manager adds and renames customers.
import editing { Draft }
import locale
import ../../src/companies { ListedCompany }
import ./layout { Shell }

view CompaniesScreen() at "/customers" in Shell {
  live everyone = await Server.companies.list()

  <title>"Customers"</title>
  <header>
    <hgroup>
      <h1>"Customers"</h1>
      <p>"The garment makers that you deliver to."</p>
    </hgroup>
  </header>
  <form
    class="row short-form"
    on.submit={
      _ = await Server.companies.add(form)
      form.reset()
    }
  >
    <div><input name="name" aria-label="New customer" placeholder="New customer" required/></div>
    <button class="primary">"Add"</button>
  </form>
  if @everyone.is_empty() {
    <p class="empty">"Add your first customer, and then enter their orders."</p>
  }
  <ul class="list">
    for company in @everyone { <CompanyRow company={company}/> }
  </ul>
}

view CompanyRow(company: ListedCompany) {
  var is_renaming = false

  <li tabindex="-1">
    if @is_renaming {
      <RenameForm company={company} on.close={@is_renaming = false}/>
    } else {
      <div>
        <strong>{company.name}</strong>
        if company.people.is_empty() {
          <small>
            "Nobody can answer their offers yet. " <a href="/people">"Invite someone"</a>
          </small>
        } else {
          <small>{locale.list(company.people)}</small>
        }
      </div>
      <button class="ghost" aria-label="Rename {company.name}" on.click={@is_renaming = true}>
        "Rename"
      </button>
    }
  </li>
}

view RenameForm(company: ListedCompany, on.close) {
  var draft = Draft.of(company.name)

  <form
    class="row"
    edits={edit @draft}
    key={company.id}
    on.submit={
      await Server.companies.rename(company.id, form)
      on.close()
    }
  >
    <div><input aria-label="Name" value={edit @draft} required autofocus/></div>
    <button class="primary">"Save"</button>
    <button type="button" on.click={on.close()}>"Cancel"</button>
  </form>
}
