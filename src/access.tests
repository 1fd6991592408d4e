import calls { Seen }
import server/access_test { Customer }
import server/scenarios { anonymous }
import server/two_worlds
import ./campaign_changes { CampaignChange }
import ./campaigns { NewCampaign }
import ./days
import ./held_room
import ./helpers/logins { id_of, invited, signed_in }
import ./helpers/team { add_area, add_operator, march, new_team }
import ./main { play }
import ./operators
import ./people
import ./plans
import ./requests
import ./work { Plan }

// The team shares all of its data, so this looks for what a role may not use, and for what someone
// can still use after they've signed out or been disabled. It finds each export by itself.
test "each route refuses those who may not use it" with scenarios {
  set_time_limit(5m)
  access_test.run(play, set_up_users, [:shared("/*")])
}

// This plays a scene twice, changing only a secret, and fails if any route then sends an outsider
// something different.
test "only a coordinator can tell what a member's email address is" with scenarios {
  set_time_limit(5m)
  two_worlds.run(play, worlds => {
    (admin, bo) = (signed_in("admin"), invited("bo"))
    _ = worlds.secretly_either(
      owner: admin,
      outsiders: [bo, anonymous()],
      () => admin.post_call(Server.people.invite("Ann", "ann@example.com", :liaison)),
      () => admin.post_call(Server.people.invite("Ann", "amy@example.com", :liaison)),
    )

    // The test can't make up a slip by itself, since its inputs have to agree.
    area_id = add_area(admin, "Dogger Bank", 100)
    campaign_id = bo.send(Server.campaigns.add(NewCampaign {
      name: "Survey",
      operator_id: add_operator(bo, "Northwind"),
      area_id,
      points: 40,
      days_later: 2,
      first_day: march(8),
      last_day: march(8),
    }))

    slip = CampaignChange { campaign_id, start: march(8), action: :slip(1) }
    shown = bo.send(Server.campaign_changes.preview(slip))
    bo.send(Server.campaign_changes.save(slip, Seen.of(shown.pieces)))
    _ = bo.send(Server.days.summary(area_id, march(9)))
    _ = bo.send(Server.days.one(area_id, march(9)))

    // Nor can it make up a request, which needs an overloaded day.
    id = shown.pieces[0].work_id
    _ = bo.send(Server.plans.add(Plan {
      ..bo.send(Server.plans.one(id)).plan,
      points: 70,
      campaign_id: none,
    }))

    bo.send(Server.requests.ask(Seen.of(bo.send(Server.plans.one(id))), march(10), ""))
    waiting = Seen.of(bo.send(Server.plans.one(id)))
    bo.send(Server.requests.follow_up(waiting, ""))
    _ = bo.send(Server.requests.load_if_offered(id, march(11)))
    bo.send(Server.requests.close(waiting, :offered(march(11)), ""))
  })
}

test "a stranger who knows the ids can't see or answer a request" with scenarios {
  play(() => {
    team = new_team()
    piling = team.overload_the_5th()
    team.ask(piling, 6)
    agree = Server.requests.close(Seen.of(team.item(piling)), :agreed, "")
    expect anonymous().send(agree) fails e and e.kind is :signed_out
    expect anonymous().send(Server.plans.one(piling)) fails e and e.kind is :signed_out
    expect anonymous().send(Server.operators.one(team.northwind)) fails e and e.kind is :signed_out
  })
}

// List what a lower role may use after `except`, so that a route that's added later is refused too.
const only_for_admins = """
  /_calls/people/* except /_calls/people/list /_calls/people/invite /_calls/people/withdraw
  /_calls/people/set_disabled
  """

const only_for_the_team = """
  /_calls/* except /_calls/account/join /_calls/account/sign_in /_calls/reset/* /_calls/session
  /_calls/sign_out
  """

// This is called for each of two users, on one server.
fn set_up_users(name: Str) -> Customer {
  (user, signed_out, admin) = (invited(name), invited("old-{name}"), signed_in("admin"))
  expect signed_out.post("/_calls/sign_out", "").status() == 204
  (coordinator, leaver) =
    (invited("lead-{name}", :coordinator), invited("left-{name}", :coordinator))
  admin.send(Server.people.set_disabled(id_of("left-{name}"), true))

  // The test can't find a way to ask about a change to saved work by itself.
  plan = Plan {
    title: "Piling",
    operator_id: add_operator(user, "{name}'s firm"),
    area_id: add_area(admin, "{name}'s sea", 100),
    day: march(5),
    points: 60,
  }

  _ = user.send(Server.held_room.warning(user.send(Server.plans.add(plan)), plan))
  Customer {
    people: [user],
    staff: [admin, copy coordinator],
    staff_only: [
      "/_calls/people/*", "/_calls/areas/add", "/_calls/areas/update", "/_calls/areas/remove",
    ],
    refused: [
      (signed_out, only_for_the_team),
      (leaver, only_for_the_team),
      (coordinator, only_for_admins),
    ],
  }
}
