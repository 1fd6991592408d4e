import tasks
import test_tabs { open_tab }
import server/scenarios { anonymous, checkpoint, wait }
import ./helpers/logins { invited, sign_in_by_form, signed_in }
import ./main { play }

test "signing in takes the right password, which its owner can change" with scenarios, test_tabs {
  play(() => {
    (_, tab) = (invited("ann"), open_tab("/"))
    sign_in_by_form(tab, "ann", "a-wrong-one")
    expect tab.is_visible("Those details don't match an account.")
    sign_in_by_form(tab, "ann", "a-password")
    tab.visit("/account")
    tab.type("Current password", "a-password")
    tab.type("New password", "another-password")
    tab.click("Change password")
    expect tab.is_visible("Your password has been changed.")
  })
}

test "a stranger who calls to join is refused, and gets no mail and no account" with scenarios {
  play(() => {
    since = checkpoint()
    for code in [none, some(""), some("123456")] {
      joining = Server.account.join("Eve", "eve@example.com", "a-password", code)
      expect anonymous().send(joining) fails e
        and e.kind is :forbidden
        and e.message == "You need an invitation to join."
    }

    wait(1m)
    expect since.outgoing_calls("MAIL").is_empty()
    expect anonymous().send(Server.account.sign_in("eve@example.com", "a-password")) fails _
  })
}

test "the first admin replaces the name that the server gave them" with scenarios, test_tabs {
  play(() => {
    admin = signed_in("admin")
    tab = admin.open_tab("/account")
    tab.type("Your name", "Cora Visser")
    tab.click("Change name")
    expect admin.send(Server.account.my_name()) == "Cora Visser"
  })
}

test "nobody can take a teammate's name, and so write in the history under it" with scenarios {
  play(() => {
    (_, bo) = (invited("cora"), invited("bo"))
    expect bo.send(Server.account.rename(Edit.of("bo", "Cora"))) fails e
      and e.message == "Someone on the team already has that name."
    expect bo.send(Server.account.my_name()) == "bo"
    expect bo.send(Server.account.rename(Edit.of("bo", "Bo"))) == "Bo"
  })
}

test "the account screen says when a name is taken" with scenarios, test_tabs {
  play(() => {
    tab = invited("bo").open_tab("/account")
    tab.type("Your name", "admin")
    tab.click("Change name")
    expect tab.is_visible("Someone on the team already has that name.")
  })
}

test "of three people who ask for one name at once, just one gets it" with scenarios {
  play(() => {
    names: [UserName; 3] = ["ann", "bo", "cy"]
    people = names.map(name => invited(name))
    simulate(only: [], () => {
      replies = tasks.map_index(
        3,
        i => people[i].post_call(Server.account.rename(Edit.of(names[i], "Sam"))),
      )
      expect replies.count(reply => reply.status() == 200) == 1
      expect replies.count(reply => reply.contains("already has that name")) == 2
    })
  })
}
