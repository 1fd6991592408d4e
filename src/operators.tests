import test_tabs { css }
import server/scenarios
import ./helpers/logins { invited }
import ./helpers/team { add_operator }
import ./main { play }

with scenarios

test "a liaison adds an operator, whom the rest of the team can then call" with test_tabs {
  play(() => {
    tab = invited("ann").open_tab("/operators")
    expect tab.is_visible("There are no operators yet.")
    tab.click("Add operator")
    tab.type("Company", "Northwind")
    tab.type("Who to ask", "Ingrid")
    tab.type("Phone", "+44 (0)1632 960 123")
    tab.type("Email", "ingrid@example.com")
    tab.click("Add")
    expect tab.texts(css(".contact span"))
      == ["Ingrid", "+44 (0)1632 960 123", "ingrid@example.com"]

    other = invited("bo").open_tab("/operators")
    expect other.texts(css("tbody a")) == ["Northwind", "+44 (0)1632 960 123", "ingrid@example.com"]
    expect other.attribute("+44 (0)1632 960 123", "href") == "tel:+441632960123"
    expect other.attribute("ingrid@example.com", "href") == "mailto:ingrid@example.com"
  })
}

test "one liaison's edit doesn't silently undo another's" with test_tabs {
  play(() => {
    (ann, bo) = (invited("ann"), invited("bo"))
    id = add_operator(ann, "Northwind")
    (anns, bos) = (ann.open_tab("/operators/{id}"), bo.open_tab("/operators/{id}"))
    anns.click("Edit contact")
    bos.click("Edit contact")
    anns.type("Who to ask", "Ingrid")
    bos.type("Who to ask", "Lars")
    anns.click("Save")
    bos.click("Save")
    expect bos.has_text(css("dialog"), "This changed to “Ingrid” while you were editing")
    expect ann.send(Server.operators.one(id)).details.contact == "Ingrid"
  })
}

test "an operator is listed once, and can be removed" with test_tabs {
  play(() => {
    ann = invited("ann")
    id = add_operator(ann, "Northwind")
    expect add_operator(ann, "NORTHWIND") fails e
      and e.message == "There's already an operator with that name."

    tab = ann.open_tab("/operators/{id}")
    tab.click("Remove operator")
    tab.click("Remove")
    expect tab.address() == "/operators" and tab.is_visible("There are no operators yet.")
  })
}

test "an operator can't be renamed as another, but their own name can be respelled" {
  play(() => {
    ann = invited("ann")
    (_, id) = (add_operator(ann, "Northwind"), add_operator(ann, "Tern Cables"))
    was = ann.send(Server.operators.one(id)).details
    as_another = Edit.of(was, OperatorDetails { ..was, name: "Northwind" })
    expect ann.send(Server.operators.update(id, as_another)) fails e
      and e.message == "There's already an operator with that name."
    respelled = Edit.of(was, OperatorDetails { ..was, name: "TERN Cables" })
    expect ann.send(Server.operators.update(id, respelled)).name == "TERN Cables"
  })
}
