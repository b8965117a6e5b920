// The dialogs that invite someone, and say who they work for.
import editing { Draft }
import widgets/dialog
import ../../src/companies { ListedCompany }
import ../../src/people { Person }
import ../../src/roles { Role }
import ./layout { Field }

pub view InviteDialog(customers: List<ListedCompany>, is_admin: Bool, on.close) {
  var role = Role.customer

  <dialog.Dialog aria-label="Invite someone" on.close={on.close()}>
    <form
      on.submit={
        await Server.people.invite(form)
        on.close()
      }
    >
      <h2>"Who are you inviting?"</h2>
      <Field label="Their name" name="name" required autocomplete="off"/>
      <Field label="Their email" name="email" type="email" required autocomplete="off"/>
      <label>
        "Their role"
        <select name="role" value={edit @role}>
          for choice in Role.all.filter(it => is_admin or it is :customer) key choice {
            <option value={choice}>{choice.label}</option>
          }
        </select>
      </label>
      if @role is :customer {
        <label>
          "Works for" <select name="company_id"><CompanyOptions customers={customers}/></select>
        </label>
      }
      if @role is :admin {
        <p class="muted">"An admin can demote or disable any other admin, including you."</p>
      }
      <footer>
        <button type="button" on.click={on.close()}>"Cancel"</button>
        <button class="primary">"Invite"</button>
      </footer>
    </form>
  </dialog.Dialog>
}

pub view CompanyDialog(person: Person, customers: List<ListedCompany>, on.close) {
  var draft = Draft.of(person.company_id)

  <dialog.Dialog aria-label="Choose a company" on.close={on.close()}>
    <form
      edits={edit @draft}
      key={person.id}
      on.submit={
        await Server.people.set_company(person.id, form)
        on.close()
      }
    >
      <h2>"Who does {person.name} work for?"</h2>
      <p class="muted">
        "Whoever reads {person.email} will see that customer's orders, and can accept offers for them."
      </p>
      <label>
        "Works for" <select value={edit @draft}><CompanyOptions customers={customers}/></select>
      </label>
      <footer>
        <button type="button" on.click={on.close()}>"Cancel"</button>
        <button class="primary">"Save"</button>
      </footer>
    </form>
  </dialog.Dialog>
}

view CompanyOptions(customers: List<ListedCompany>) {
  <option value="">"No company"</option>
  for company in customers { <option value={company.id}>{company.name}</option> }
}
