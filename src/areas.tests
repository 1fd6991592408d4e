import test_tabs { css, open_tab }
import server/scenarios { anonymous }
import ./helpers/logins { invited, sign_in_by_form, signed_in }
import ./helpers/team { add_area }
import ./main { play }

with scenarios

test "a new server has no areas, and a visitor can't ask for them" {
  play(() => {
    expect invited("ann").send(Server.areas.list()).is_empty()
    expect anonymous().send(Server.areas.list()) fails e and e.kind is :signed_out
  })
}

test "the page says that there are no areas, and a sign-out clears every tab" with test_tabs {
  play(() => {
    tab = open_tab("/areas")
    _ = invited("ann")
    sign_in_by_form(tab, "ann", "a-password")
    expect tab.is_visible("There are no sea areas yet.")
    open_tab("/").click("Sign out")
    expect tab.is_visible("Sign in") and not tab.is_visible("There are no sea areas yet.")
  })
}

test "a coordinator adds an area, changes its allowance and removes it" with test_tabs {
  play(() => {
    cora = signed_in("admin")
    _ = add_area(cora, "Moray Firth", 60)
    tab = cora.open_tab("/areas")
    tab.click("Add area")
    tab.type("Name", "Dogger Bank")
    tab.type("Daily allowance", "-5")
    tab.click("Add")
    expect tab.is_visible("Enter a whole number from 0 to 1,000,000.")
    tab.type("Daily allowance", "100")
    tab.click("Add")
    expect tab.texts(css(".list strong")) == ["Dogger Bank", "Moray Firth"]

    tab.click("Edit Dogger Bank")
    tab.type("Daily allowance", "80")
    tab.click("Save")
    expect tab.texts(css(".list small")) == ["80 points a day", "60 points a day"]

    tab.click("Remove Moray Firth")
    tab.click("Remove")
    expect tab.texts(css(".list strong")) == ["Dogger Bank"]
  })
}

test "an address that leads nowhere says why" with test_tabs {
  play(() => {
    tab = invited("ann").open_tab("/days/gone/2027-03-04")
    expect tab.is_visible("That sea area has been removed.") and tab.count(css("main")) == 1
  })
}

test "two areas can't have the same name, however it's typed" {
  play(() => {
    cora = signed_in("admin")
    _ = add_area(cora, "Dogger Bank", 100)
    expect add_area(cora, " dogger bank", 50) fails e
      and e.message == "There's already an area with that name."
  })
}

test "a liaison isn't offered changes to an area, and is refused them" with test_tabs {
  play(() => {
    (ann, id) = (invited("ann"), add_area(signed_in("admin"), "Dogger Bank", 100))
    tab = ann.open_tab("/areas")
    expect tab.is_visible("100 points a day") and tab.count(css("main button")) == 0

    listed = copy ann.send(Server.areas.list())[0]
    louder = Edit.of(listed.details, AreaDetails { name: "Dogger Bank", allowance: 500 })
    expect ann.send(Server.areas.update(id, louder)) fails e and e.kind is :forbidden
    expect ann.send(Server.areas.remove(Seen.of(listed))) fails e and e.kind is :forbidden
    expect add_area(ann, "Moray Firth", 60) fails e and e.kind is :forbidden
  })
}

test "a second space doesn't make a second Dogger Bank" {
  play(() => {
    cora = signed_in("admin")
    _ = add_area(cora, "Dogger Bank", 100)
    expect add_area(cora, "Dogger  Bank", 100) fails e
      and e.message == "There's already an area with that name."
  })
}

test "an area can't be renamed as another, but one that's already alike can be given an allowance" {
  var db = State {}
  db.areas.put("dogger", Area { name: "Dogger Bank", allowance: 100 })
  db.areas.put("twin", Area { name: "Dogger  Bank", allowance: 100 })
  save(edit db, "twin", AreaDetails { name: "Dogger  Bank", allowance: 0 })
  expect db.areas.get("twin")?.allowance == 0
  expect save(edit db, "twin", AreaDetails { name: "dogger bank", allowance: 0 }) fails e
    and e.message == "There's already an area with that name."
}
