// Follows the example in README.md, step by step.
import test_tabs { css, open_tab }
import server/scenarios { checkpoint }
import ./account { mailed_code, sign_in_by_form }
import ./desk { usual_terms }
import ./main { play }

test "README.md's example goes from a new server to an accepted offer" with scenarios, test_tabs {
  play(() => {
    (tab, since) = (open_tab("/"), checkpoint())
    sign_in_by_form(tab, "admin", "a-password")
    tab.click("Customers")
    tab.type("New customer", "Alder Shirts")
    tab.click("Add")

    tab.click("People")
    tab.click("Invite someone")
    tab.type("Their name", "Ann")
    tab.type("Their email", "ann@example.com")
    tab.type(css("dialog select[name=company_id]"), "Alder Shirts")
    tab.click("Invite")

    tab.click("Orders")
    tab.click("Enter an order")
    tab.type("Order number", "N-1")
    tab.type("Customer", "Alder Shirts")
    tab.type("Fabric", "Cotton poplin")
    tab.type("Approved shade", "Harbor navy")
    tab.type("Allowed distance", "4")
    tab.type("Allowed spread", "2")
    tab.type("Packing list", "A 40\nB 42.5\nC 38\nD 70\nE 65.5\nF 50")
    tab.click("Save the order")

    tab.click("Enter measurements")
    for at, shade in ["-1", "-2", "0", "+4", "+3", "+6"] {
      tab.type("Shade of {["A", "B", "C", "D", "E", "F"][at]}", shade)
    }

    tab.click("Save measurements")
    expect tab.texts(css(".offer-terms")) == [usual_terms]

    code = mailed_code("ann", since)
    tab.click("Make this offer")
    tab.visit("/reset#{code}")
    tab.type("Password", "another-long-password")
    tab.click("Set password")
    tab.click("Sign in with it")
    sign_in_by_form(tab, "ann", "another-long-password")

    tab.click("Review N-1")
    tab.click("Accept the offer")
    tab.click("Accept")
    tab.click("Returns")
    expect tab.texts(css("td strong")) == ["A", "B", "C", "F"]
    expect tab.texts(css(".target")) == ["+3 to +4", "+3 to +4", "+3 to +4", "+3 to +4"]
  })
}
