import calls { Edit }
import test_tabs { open_tab }
import server/scenarios { anonymous, checkpoint, start }
import ./helpers/logins { accepts, id_of, invited, mailed_code, send_invitation, signed_in }
import ./main { play }
import ./people
import ./reset

test "an admin invites a coordinator, demotes them, and disables them" with scenarios, test_tabs {
  play(() => {
    (office, since) = (signed_in("admin").open_tab("/account"), checkpoint())
    office.click("Team")
    office.type("Their name", "ann")
    office.type("Their email", "ann@example.com")
    office.type("Their role", "coordinator")
    office.click("Invite")
    anonymous().send(Server.reset.set_password(mailed_code("ann", since), "a-password"))

    ann = signed_in("ann")
    expect ann.send(Server.people.list()).size == 2
    office.click("Make ann@example.com liaison")
    expect ann.send(Server.people.list()) fails e and e.kind is :forbidden
    office.click("Disable ann@example.com")
    expect ann.send(Server.people.list()) fails e and e.kind is :signed_out
  })
}

test "a coordinator can't give a role, or change their equals or an admin" with scenarios {
  play(() => {
    (ann, _) = (invited("ann", :coordinator), invited("bo", :coordinator))
    inviting = Server.people.invite("cy", "cy@example.com", :coordinator)
    expect ann.send(inviting) fails e and e.kind is :forbidden
    for person in ann.send(Server.people.list()) {
      expect ann.send(Server.people.set_disabled(person.id, true)) fails e and e.kind is :forbidden
    }
  })
}

test "an admin can disable another, even the first, but not themselves" with scenarios {
  play(() => {
    (ann, ann_id, first) = (invited("ann", :admin), id_of("ann"), signed_in("admin"))
    ann.send(Server.people.set_disabled(id_of("admin"), true))
    expect first.send(Server.people.list()) fails e and e.kind is :signed_out
    expect ann.send(Server.people.set_disabled(ann_id, true)) fails e and e.kind is :forbidden
  })
}

test "a liaison isn't offered the team's accounts, and is refused them" with scenarios, test_tabs {
  play(() => {
    ann = invited("ann")
    expect not ann.open_tab("/").is_visible("Team")
    expect ann.send(Server.people.list()) fails e and e.kind is :forbidden
    inviting = Server.people.invite("cy", "cy@example.com", :liaison)
    expect ann.send(inviting) fails e and e.kind is :forbidden
  })
}

test "an invitation needs a name that nobody else has or had" with scenarios, test_tabs {
  play(() => {
    (admin, _) = (signed_in("admin"), invited("ann"))
    admin.send(Server.people.set_disabled(id_of("ann"), true))
    office = admin.open_tab("/team")
    office.type("Their name", "Ann")
    office.type("Their email", "ann.berg@example.com")
    office.click("Invite")
    expect office.is_visible("Someone on the team already has that name.")
    expect admin.send(Server.people.list()).size == 2

    // The second call invites the same person again.
    for _ in 0..2 {
      admin.send(Server.people.invite("Ann Berg", "ann.berg@example.com", :liaison))
    }

    expect admin.send(Server.people.list()).map(it => copy it.name) == ["Admin", "ann", "Ann Berg"]
  })
}

test "an admin who is added by the settings gets a name that's free" with scenarios {
  play(() => {
    _ = invited("ann").send(Server.account.rename(Edit.of("ann", "admin 2")))
    start(["ADMIN_EMAIL=rescue@example.com"])
    expect signed_in("rescue").send(Server.account.my_name()) == "Admin 3"
  })
}

// ## Invitations

test "an admin who is removed can't come back by their own invitation" with scenarios, test_tabs {
  play(() => {
    (dee, cora) = (invited("dee", :admin), invited("cora", :coordinator))
    expect accepts(send_invitation(dee, "eve", :liaison))
    (own_code, coras_code) =
      (send_invitation(dee, "dee2", :admin), send_invitation(cora, "finn", :liaison))

    (remove, restore) = each(
      ("Disable dee@example.com", "Enable dee@example.com"),
      ("Make dee@example.com coordinator", "Make dee@example.com admin"),
    )
    office = signed_in("admin").open_tab("/team")
    expect office.is_visible("Delete dee2@example.com")
    for button in [remove, restore] {
      office.click(button)
      expect not accepts(own_code) and not office.screen().contains("dee2")
    }

    expect signed_in("eve").send(Server.account.my_name()) == "eve" and accepts(coras_code)
    expect accepts(send_invitation(cora, "dee2", :liaison))
  })
}
