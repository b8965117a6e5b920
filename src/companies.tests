import test_tabs { css }
import server/scenarios
import ./account { joined, signed_in }
import ./desk { desk_with_offer, open_desk }
import ./main { play }
import ./people { id_of, invited }
import ./answers

test "a manager adds customers and renames one, but never to a name that's taken"
    with scenarios, test_tabs {
  play(() => {
    tab = invited("mia", :manager).0.open_tab("/customers")
    expect tab.is_visible("Add your first customer, and then enter their orders.")
    for name in ["Weft & Co", "alder Shirts", "WEFT & CO"] {
      tab.type("New customer", name)
      tab.click("Add")
    }

    expect tab.is_visible("There's already a customer with that name.")
    tab.click("Rename alder Shirts")
    tab.type("Name", "weft & co")
    tab.click("Save")
    expect tab.has_text(css("li"), "There's already a customer with that name.")
    tab.type("Name", "Alder Shirts")
    tab.click("Save")
    expect tab.texts(css("li strong")) == ["Alder Shirts", "Weft & Co"]
  })
}

test "an extra space doesn't make a new customer's name" with scenarios {
  play(() => {
    expect open_desk().mia.send(Server.companies.add("Alder  Shirts")) fails e
      and e.message == "There's already a customer with that name."
  })
}

test "a technician can list the customers but not add one, and a customer can do neither"
    with scenarios {
  play(() => {
    (tom, ann) = (invited("tom", :technician).0, joined("ann"))
    _ = signed_in("admin").send(Server.companies.add("Alder"))
    expect tom.send(Server.companies.list()).size == 1
    expect tom.send(Server.companies.add("Birch")) fails e
      and e.message == "Only a manager can do that."
    expect ann.send(Server.companies.list()) fails e and e.kind is :forbidden
    expect ann.send(Server.companies.add("Birch")) fails e and e.kind is :forbidden
  })
}

test "each customer is listed with its people, or with a warning if it has none"
    with scenarios, test_tabs {
  play(() => {
    desk = open_desk()
    _ = (invited("Amy", :customer, desk.alder), desk.mia.send(Server.companies.add("Cedar")))
    expect desk.mia.open_tab("/customers").texts(css("li small"))
      == ["Ann and Amy", "Bo", "Nobody can answer their offers yet. Invite someone"]
  })
}

test "a customer whose only buyer has been disabled gets the warning" with scenarios, test_tabs {
  play(() => {
    desk = open_desk()
    desk.mia.send(Server.people.set_disabled(id_of(desk.mia, "Ann"), true))
    expect desk.mia.open_tab("/customers").texts(css("li small"))
      == ["Nobody can answer their offers yet. Invite someone", "Bo"]
  })
}

type Fate = stays | disabled | enabled_again | made_staff | unlinked | moved

test "someone is listed for a customer just if they can answer its offers" with scenarios {
  fate = each(Fate.all)
  play(() => {
    (desk, admin) = (desk_with_offer(), signed_in("admin"))
    (id, alder) = (id_of(admin, "Ann"), some(desk.alder))
    match fate {
      :stays => {}
      :disabled | :enabled_again => admin.send(Server.people.set_disabled(id, true))
      :made_staff => admin.send(Server.people.set_role(id, each(:technician, :manager, :admin)))
      :unlinked => _ = admin.send(Server.people.set_company(id, Edit.of(alder, none)))
      :moved => _ = admin.send(Server.people.set_company(id, Edit.of(alder, some(desk.birch))))
    }

    if fate is :enabled_again { admin.send(Server.people.set_disabled(id, false)) }
    ann = if fate is :disabled { copy desk.ann } else { signed_in("ann") }
    can_answer = not (ann.send(Server.answers.accept(desk.seen())) fails _)
    expect admin.send(Server.companies.list())[0].people.has("Ann") == can_answer
  })
}
