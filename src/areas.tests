import test_tabs { open_tab }
import server/scenarios { anonymous }
import ./account { join_by_form, joined }
import ./main { play }

with scenarios

test "a new server has no areas, and a visitor can't ask for them" {
  play(() => {
    expect joined("ann").send(Server.areas.list()).is_empty()
    expect anonymous().send(Server.areas.list()) fails e and e.kind is :signed_out
  })
}

test "the page says that there are no areas, and a sign-out clears every tab" with test_tabs {
  play(() => {
    tab = open_tab("/")
    join_by_form(tab, "ann")
    expect tab.is_visible("There are no sea areas yet.")
    open_tab("/").click("Sign out")
    expect tab.is_visible("Sign in") and not tab.is_visible("There are no sea areas yet.")
  })
}
