// Plays generated steps with the team's accounts, and checks after each which invitations are left.
import tasks
import server/scenarios { TestClient, kill, start }
import ./helpers/logins { accepts, id_of, invited, send_invitation, signed_in }
import ./main { play }
import ./people
import ./roles { Role }

with scenarios

type Sender = dee | eli
type Guest = gus | hal | ivy

// The first admin makes each change to a sender.
type Step =
  | invite(sender: Sender, guest: Guest, is_as_equal: Bool)
  | accept(Guest)
  | delete(Guest)
  | set_role(sender: Sender, role: Role)
  | set_disabled(sender: Sender, is_disabled: Bool)
  | restart

data Account { id: Text, role: Role, is_disabled: Bool = false }
data Sent { guest: Guest, sender: Sender, role: Role, code: Text }

data Model {
  senders: [Account; 2],
  open: List<Sent> = [],
  ended: List<Sent> = [],
  joined: List<Guest> = [],
}

fn Model.end(edit self, is_over: fn(Sent) -> Bool) {
  @ended += @open.filter(is_over)
  @open.retain(it => not is_over(it))
}

fn Model.play(edit self, admin: TestClient, step: Step) {
  match step {
    :invite(sender, guest, is_as_equal) => @invite(sender, guest, is_as_equal)
    :accept(guest) => {
      expect accepts((@open.first_where(it => it.guest == guest) else return).code)
      @end(it => it.guest == guest)
      @joined.push(guest)
    }
    :delete(guest) => {
      listed = admin.send(Server.people.list())
      person = listed.first_where(it => it.name == guest.name and it.is_invited) else return
      admin.send(Server.people.withdraw(person.id))
      @end(it => it.guest == guest)
    }
    :set_role(sender, role) => {
      admin.send(Server.people.set_role(@senders[Int(sender)].id, role))
      if Int(role) < Int(@senders[Int(sender)].role) { @end(it => it.sender == sender) }
      @senders[Int(sender)].role = role
    }
    :set_disabled(sender, is_disabled) => {
      admin.send(Server.people.set_disabled(@senders[Int(sender)].id, is_disabled))
      if is_disabled { @end(it => it.sender == sender) }
      @senders[Int(sender)].is_disabled = is_disabled
    }
    :restart => {
      kill()
      start([])
    }
  }
}

// A coordinator only invites liaisons, and can't take over an invitation for a higher role.
fn Model.invite(edit self, sender: Sender, guest: Guest, is_as_equal: Bool) {
  account = @senders[Int(sender)]
  is_for_staff = @open.any(it => it.guest == guest and it.role is not :liaison)
  may_send = account.role is :admin or (account.role is :coordinator and not is_for_staff)
  if account.is_disabled or not may_send or @joined.has(guest) { return }

  role: Role = if is_as_equal and account.role is :admin { :admin } else { :liaison }
  code = send_invitation(signed_in(sender.name), guest.name, role)
  @end(it => it.guest == guest)
  @open.push(Sent { guest, sender, role, code })
}

fn play_steps(steps: [Step]) {
  play(() => {
    admin = signed_in("admin")
    _ = (invited("dee", :admin), invited("eli", :coordinator))
    var model = Model {
      senders: [
        Account { id: id_of("dee"), role: :admin },
        Account { id: id_of("eli"), role: :coordinator },
      ],
    }

    for step in steps {
      model.play(admin, step)
      guests = admin.send(Server.people.list())[3..].map(it => (Text(it.name), it.is_invited))
      expected = model.open.map(it => (Text(it.guest.name), true))
        + model.joined.map(it => (Text(it.name), false))
      expect guests.sorted() == expected.sorted()
    }

    for sent in model.ended { expect not accepts(sent.code) }
    for sent in model.open { expect accepts(sent.code) }
  })
}

test "an invitation lasts until it's used, replaced or deleted, or its sender is disabled or demoted" (
  steps: [Step; 20],
) {
  set_time_limit(2m)
  play_steps(steps)
}

test "an invitation belongs to whoever last sent it" {
  removed = each(Sender.dee, :eli)
  play_steps([
    Step.invite(:dee, :gus, false),
    Step.invite(:eli, :gus, false),
    Step.set_disabled(removed, true),
  ])
}

test "a promotion ends nothing, and going back to the earlier role does" {
  play_steps([
    Step.invite(:eli, :gus, false), Step.set_role(:eli, :admin), Step.set_role(:eli, :coordinator),
  ])
}

test "an invitation that races with its sender's removal doesn't outlive it" {
  play(() => {
    (admin, dee, dee_id) = (signed_in("admin"), invited("dee", :admin), id_of("dee"))
    is_demotion = each(false, true)
    simulate(only: [], () => {
      _ = tasks.map_index(2, i => {
        if i == 0 {
          _ = dee.post_call(Server.people.invite("gus", "gus@example.com", :admin))
        } else if is_demotion {
          admin.send(Server.people.set_role(dee_id, :coordinator))
        } else {
          admin.send(Server.people.set_disabled(dee_id, true))
        }
      })

      expect admin.send(Server.people.list()).map(it => Text(it.name)) == ["Admin", "dee"]
    })
  })
}
