import test_tabs { css }
import server/scenarios { TestClient, anonymous, becomes_true, checkpoint }
import ./account { joined, mailed_code, signed_in }
import ./main { play }
import ./people
import ./reset
import ./roles { Role }

// Returns someone whom the admin has invited, and their account's id.
pub fn invited(
  name: Str,
  role: Role = :customer,
  company_id: Text? = none,
  shown_as: Text? = none,
) -> (TestClient, Text) {
  (admin, since) = (signed_in("admin"), checkpoint())
  admin.send(Server.people.invite(shown_as else name, email_of(name), role, company_id))
  anonymous().send(Server.reset.set_password(mailed_code(name, since), "a-password"))
  (signed_in(name), id_of(admin, name))
}

fn email_of(name: Str) -> Text { "{name.lower_ascii()}@example.com" }

pub fn id_of(staff: TestClient, name: Str) -> Text {
  everyone = staff.send(Server.people.list())
  copy (everyone.first_where(it => it.email == email_of(name)) else panic("not listed")).id
}

test "an admin invites someone as a manager, demotes them, and disables them"
    with scenarios, test_tabs {
  play(() => {
    (office, since) = (signed_in("admin").open_tab("/account"), checkpoint())
    office.click("People")
    office.click("Invite someone")
    office.type("Their name", "ann")
    office.type("Their email", "ann@example.com")
    office.type("Their role", "Manager")
    office.click("Invite")
    anonymous().send(Server.reset.set_password(mailed_code("ann", since), "a-password"))

    ann = signed_in("ann")
    expect ann.send(Server.people.list()).size == 2
    office.click("Change ann@example.com")
    office.click("Make customer")
    expect ann.send(Server.people.list()) fails e and e.kind is :forbidden
    office.click("Change ann@example.com")
    office.click("Disable")
    expect ann.send(Server.people.list()) fails e and e.kind is :signed_out
  })
}

test "a manager can't give a role, or change their equals or an admin" with scenarios {
  play(() => {
    ((ann, _), _) = (invited("ann", :manager), invited("bo", :manager))
    inviting = Server.people.invite("cy", "cy@example.com", :manager)
    expect ann.send(inviting) fails e and e.kind is :forbidden
    for person in ann.send(Server.people.list()) {
      expect ann.send(Server.people.set_disabled(person.id, true)) fails e and e.kind is :forbidden
    }
  })
}

test "an admin can disable another, even the first, but not themselves" with scenarios {
  play(() => {
    ((ann, ann_id), first) = (invited("ann", :admin), signed_in("admin"))
    ann.send(Server.people.set_disabled(id_of(ann, "admin"), true))
    expect first.send(Server.people.list()) fails e and e.kind is :signed_out
    expect ann.send(Server.people.set_disabled(ann_id, true)) fails e and e.kind is :forbidden
  })
}

test "someone who joins waits until a manager says who they work for" with scenarios, test_tabs {
  play(() => {
    (mia, waiting) = (invited("mia", :manager).0, joined("ann").open_tab("/"))
    _ = mia.send(Server.companies.add("Alder Shirts"))
    expect waiting.has_text(css("main"), "Ask the dye house to link your account")

    office = mia.open_tab("/people")
    office.click("Choose a company for ann@example.com")
    office.type("Works for", "Alder Shirts")
    office.click("Save")
    expect office.has_text(css("tr", showing: "ann@example.com"), "Alder Shirts")
    expect becomes_true(15s, () => waiting.has_text(css("main"), "Alder Shirts"))
  })
}

test "nobody below a manager can choose their own company" with scenarios {
  play(() => {
    alder = signed_in("admin").send(Server.companies.add("Alder Shirts"))
    for role in [Role.customer, Role.technician] {
      (person, id) = invited(role.name, role)
      linking = Server.people.set_company(id, Edit.of(none, some(alder)))
      expect person.send(linking) fails e and e.kind is :forbidden
    }
  })
}
