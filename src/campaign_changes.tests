// Slipping a campaign and calling it off. Each scene starts with Survey on 8, 9, 10 and 12 March.
import tasks
import server/scenarios { wait }
import ./campaigns { NewCampaign }
import ./main { play }
import ./team { Team, march, new_team }

with scenarios

fn slip(campaign_id: Str, start: Int, days: Shift) -> CampaignChange {
  CampaignChange { campaign_id, start: march(start), action: :slip(days) }
}

fn call_off(campaign_id: Str, start: Int) -> CampaignChange {
  CampaignChange { campaign_id, start: march(start), action: :call_off }
}

fn look(team: Team, change: CampaignChange) -> Seen<List<Version>> {
  Seen.of(team.ann.send(Server.campaign_changes.preview(change)).pieces)
}

fn make(team: Team, change: CampaignChange) {
  team.ann.send(Server.campaign_changes.save(change, look(team, change)))
}

fn working_days(team: Team, campaign_id: Str) -> List<Int> {
  team.pieces(campaign_id).filter(it => not it.is_canceled).map(it => Int(it.plan.day.day))
}

fn history_sizes(team: Team, campaign_id: Str) -> List<Int> {
  team.pieces(campaign_id).map(it => Int(team.history(it.id).size))
}

// Returns why the change is refused. That has to be the same when it's shown and when it's saved.
fn refusal(team: Team, change: CampaignChange) -> Text {
  before = team.pieces(change.campaign_id)
  seen = before
    .filter(it => not it.is_canceled and it.plan.day >= change.start)
    .map(it => Version { work_id: it.id, day: it.plan.day, history_size: team.history(it.id).size })
  team.ann.send(Server.campaign_changes.save(change, Seen.of(seen))) catch refused {
    expect look(team, change) fails e and e.message == refused.message
    expect team.pieces(change.campaign_id) == before
    return refused.message
  }

  panic("it was saved")
}

test "a slip moves every piece from its starting day on, even to a day that was refused" {
  play(() => {
    team = new_team()
    survey = team.enter_survey()
    _ = (team.enter("Blasting", 9, 70), team.enter("Dredging", 14, 70))
    ninth = team.piece(survey, 9)
    team.ask(ninth, 11)
    team.close(ninth, :refused)

    shown = team.ann.send(Server.campaign_changes.preview(slip(survey, 9, 2)))
    expect shown.pieces.size == 3
    expect shown.overloads.map(it => (Int(it.day.day), it.before.total(), it.after.total()))
      == [(9, 110, 70), (14, 70, 110)]
    make(team, slip(survey, 9, 2))
    expect team.pieces(survey).map(it => copy it.plan) == [8, 11, 12, 14].map(day => Plan {
      ..team.plan("Survey", day, 40, earlier: 1, later: 2),
      campaign_id: survey,
    })

    expect history_sizes(team, survey) == [1, 4, 2, 2]

    // The refusal is still for 11 March.
    make(team, slip(survey, 9, -2))
    expect team.day(9).work[0].refused.map(it => it.day) == [march(11)]
  })
}

test "a slip is refused if it would change nothing, or put a piece where it can't go" {
  play(() => {
    team = new_team()
    survey = team.enter_survey()
    expect refusal(team, slip(survey, 10, -1))
      == "“Survey” on Wed 10 Mar 2027 would clash with a piece that isn't moving. Survey is already working on Tue 9 Mar 2027."
    nothing =
      "Survey has no work planned on or after Sat 13 Mar 2027, so this would change nothing."
    expect refusal(team, slip(survey, 13, 2)) == nothing
    expect refusal(team, call_off(survey, 13)) == nothing
    expect refusal(team, slip(survey, 8, -8))
      == "“Survey” on Mon 8 Mar 2027 would move to Sun 28 Feb 2027, which has passed."
    make(team, slip(survey, 8, -7))
    expect working_days(team, survey) == [1, 2, 3, 5]
  })
}

test "a slip past the end of the calendar is refused" {
  play(() => {
    team = new_team()
    last = Date { year: 9999, month: 12, day: 31 }
    far = team.ann.send(Server.campaigns.add(NewCampaign {
      ..team.survey(),
      first_day: last,
      last_day: last,
    }))

    expect refusal(team, slip(far, 1, 1)) == "“Survey” on Fri 31 Dec 9999 would leave the calendar."
  })
}

test "a piece that's waiting for an answer isn't changed, and keeps both of its days" {
  play(() => {
    team = new_team()
    survey = team.enter_survey()
    _ = team.enter("Blasting", 9, 70)
    team.ask(team.piece(survey, 9), 11)
    earlier = team.pieces(survey)[..2].map(it => copy it)
    for change in [slip(survey, 8, 7), call_off(survey, 8)] {
      expect refusal(team, change).starts_with("“Survey” on Tue 9 Mar 2027 has been asked to move.")
    }

    expect refusal(team, slip(survey, 12, -1)).ends_with("already working on Thu 11 Mar 2027.")
    make(team, slip(survey, 10, 3))
    expect working_days(team, survey) == [8, 9, 13, 15]
    make(team, call_off(survey, 10))
    expect working_days(team, survey) == [8, 9] and team.pieces(survey)[..2] == earlier
    expect history_sizes(team, survey) == [1, 2, 3, 3]

    // Canceled pieces stay where they are, and come back singly.
    team.set_canceled(team.piece(survey, 15), false)
    make(team, slip(survey, 10, -2))
    expect working_days(team, survey) == [8, 9, 13] and history_sizes(team, survey) == [1, 2, 3, 5]
  })
}

test "nothing is saved if a piece concerned has changed, come or gone" {
  play(() => {
    team = new_team()
    survey = team.enter_survey()
    change = each(slip(survey, 9, 1), call_off(survey, 9))
    seen = look(team, change)
    last = team.item(team.piece(survey, 12))
    match each(0..5) {
      0 => team.replan(last.id, Plan { ..last.plan, points: 45 })
      1 => team.replan(last.id, Plan { ..last.plan, campaign_id: none })
      2 => team.set_canceled(last.id, true)
      3 => _ = team.bo.send(Server.plans.add(Plan { ..last.plan, day: march(20) }))
      else => for days in [5, -5] { make(team, slip(survey, 12, Shift(days))) }
    }

    before = team.pieces(survey)
    expect team.bo.send(Server.campaign_changes.save(change, seen)) fails e
      and e.code == "changed_elsewhere"
    expect team.pieces(survey) == before
  })
}

test "a change to other work, or to the campaign's name, doesn't stop a slip" {
  play(() => {
    team = new_team()
    survey = team.enter_survey()
    seen = look(team, slip(survey, 9, 1))
    team.set_canceled(team.piece(survey, 8), true)
    _ = team.enter("Blasting", 10, 70)
    _ = team.bo.send(Server.campaigns.rename(survey, calls.Edit.of("Survey", "Route survey")))
    team.ann.send(Server.campaign_changes.save(slip(survey, 9, 1), seen))
    expect working_days(team, survey) == [10, 11, 13]
  })
}

test "a delay that two people save at the same moment is entered once" {
  play(() => {
    team = new_team()
    survey = team.enter_survey()
    people = [copy team.ann, copy team.bo]
    call = Server.campaign_changes.save(slip(survey, 9, 1), look(team, slip(survey, 9, 1)))
    simulate(only: [], () => {
      statuses = tasks.map_index(2, i => people[i].post_call(call).status())
      expect statuses.count(status => status == 200) == 1
      expect working_days(team, survey) == [8, 10, 11, 13]
    })
  })
}

test "a slip is saved whole and once, even if the server crashes or its disk fails" {
  set_time_limit(2m)
  play(() => {
    team = new_team()
    survey = team.enter_survey()
    call = Server.campaign_changes.save(slip(survey, 9, 1), look(team, slip(survey, 9, 1)))
    same_call = team.bo.with_header("idempotency-key", "the-slip")
    _ = simulate(() => same_call.post_call(call))
    days = working_days(team, survey)
    expect days == [8, 9, 10, 12] or days == [8, 10, 11, 13]
    same_call.send(call)
    expect working_days(team, survey) == [8, 10, 11, 13]
      and history_sizes(team, survey) == [1, 2, 2, 2]
  })
}
