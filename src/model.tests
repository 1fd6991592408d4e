// Plays generated steps against the real server and against a plain model, which works each day out
// from scratch, and compares them after each step. The model is written from NOTES.md, and uses
// none of the server's functions. Its days are numbers in March.
import calls { CallError, Edit, Seen }
import server/scenarios { TestClient, wait }
import ../share/load { Load }
import ./areas { AreaDetails }
import ./call_list
import ./campaign_changes { Action, CampaignChange, Shift }
import ./campaigns { NewCampaign }
import ./days { DayDetail, Refusal }
import ./held_room { HeldRequest, Hold, Warning }
import ./helpers/logins { signed_in }
import ./helpers/team { Team, add_area, add_operator, march, new_team }
import ./main { play }
import ./outlook { DaySummary, Standing, Suggestion }
import ./plans { WorkItem }
import ./request_log
import ./requests
import ./texts { Name }
import ./tracking { Concern, WaitingRequest }
import ./work { Move, Outcome, Plan }

const last_day = 6
const last_slipped_day = 10  // A slip is only played if it keeps all of a piece's reach by then.

type Day = Int where 1 <= it <= last_day
type Pick = Int where 0 <= it <= 11
type Tens = Int where 2 <= it <= 7
type Ending = Outcome where it is not :offered(_)  // An offer is a step of its own.
type Person = ann | bo | cora                      // Cora is the coordinator.

table Sea | title: Str {
  dogger  | "Dogger Bank"
  moray   | "Moray Firth"
}

table Firm  | title: Str {
  northwind | "Northwind"
  tern      | "Tern Cables"
}

// The work could be on any day from `first` to `last`, or on its own day if that's outside them.
data Draft { sea: Sea, firm: Firm, day: Day, tens: Tens, first: Day, last: Day }

// A `pick` chooses one of the pieces of work. Most blind steps are refused, so `take_up` chooses
// among the moves that would help, and `answer` and `offer` among the requests that are waiting.
// `hand_over` chooses among the work that has had a refusal, and changes only its operator and
// area.
type Step =
  | enter(Draft)
  | replan(pick: Pick, draft: Draft)
  | hand_over(pick: Pick, firm: Firm, sea: Sea)
  | cancel_or_reinstate(pick: Pick)
  | ask(pick: Pick, to: Day, person: Person)
  | take_up(pick: Pick, person: Person)
  | follow_up(pick: Pick)
  | close(pick: Pick, outcome: Ending, person: Person)
  | answer(pick: Pick, outcome: Ending, person: Person)
  | offer(pick: Pick, day: Day, person: Person)
  | set_allowance(sea: Sea, tens: Tens)
  | next_day

type Slip = Int where -2 <= it <= 3

// `vessel` chooses one of the campaigns. `join` changes nothing else about the work, and
// `move_piece` changes only the day of one that's in a campaign.
type CampaignStep =
  | enter_campaign(draft: Draft, left_out: Day)
  | enter_piece(draft: Draft, vessel: Pick)
  | join(pick: Pick, vessel: Pick)
  | move_piece(pick: Pick, to: Day)
  | slip(vessel: Pick, start: Day, days: Slip)
  | call_off(vessel: Pick, start: Day)
  | request(pick: Pick)
  | agree(pick: Pick)
  | offer(pick: Pick, day: Day)
  | other(Step)

// ## The model

data Vessel { id: Text, firm: Firm }

data Terms {
  sea: Sea,
  firm: Firm,
  day: Int,
  points: Int,
  first: Int,
  last: Int,
  title: Name = "Job",
  vessel: Vessel? = none,
}

fn Terms.new(draft: Draft) -> Terms {
  Draft { sea, firm, day, tens, first, last } = draft
  Terms { sea, firm, day, points: tens * 10, first: min(first, day), last: max(last, day) }
}

data Asked { to: Int, by: Person, last_contact: Int }

data Job {
  id: Text,
  terms: Terms,
  asked: Asked? = none,
  refused: List<Int> = [],
  is_canceled: Bool = false,
}

// A request as it was made. Only its outcome is filled in later.
data Logged {
  job_id: Text,
  terms: Terms,
  to: Int,
  by: Person,
  hold: Hold,
  outcome: Outcome? = none,
}

data Model {
  jobs: List<Job> = [],
  vessels: List<Vessel> = [],
  log: List<Logged> = [],
  allowances: [Int; 2] = [100, 80],
  today: Int = 1,
}

fn Model.jobs_on(self, sea: Sea, day: Int) -> List<Job> {
  @jobs.filter(job => not job.is_canceled and job.terms.sea == sea and job.terms.day == day)
}

fn Model.load(self, sea: Sea, day: Int) -> Int {
  arriving = @jobs.filter(job => job.terms.sea == sea and job.asked?.to == day)
  (@jobs_on(sea, day) + arriving).sum(job => job.terms.points)
}

fn Model.excess(self, sea: Sea, day: Int) -> Int { @load(sea, day) - @allowances[Int(sea)] }

// How many pieces of the campaign count on the day.
fn pieces_on(jobs: [Job], vessel: Vessel?, day: Int) -> Int {
  if vessel is none { return 0 }
  jobs.count(
    job => job.terms.vessel == vessel
      and not job.is_canceled
      and (job.terms.day == day or job.asked?.to == day)
  )
}

// Whether each piece has its campaign's operator, and its day to itself.
fn are_possible(jobs: [Job]) -> Bool {
  jobs.all(job => {
    Terms { vessel, firm, day, .. } = job.terms
    vessel is none or (vessel?.firm == firm and pieces_on(jobs, vessel, day) <= 1)
  })
}

fn Model.would_help(self, job: Job, to: Int) -> Bool {
  Terms { sea, day, points, first, last, .. } = job.terms
  not job.is_canceled
    and job.asked is none
    and @today <= min(day, to)
    and first <= to <= last
    and not job.refused.has(to)
    and pieces_on(@jobs, job.terms.vessel, to) == 0
    and @excess(sea, day) > 0
    and @excess(sea, to) + points <= 0
}

fn Model.days_where(self, is_wanted: fn(Int) -> Bool) -> List<Int> {
  last = max(last_day, @jobs.map(job => job.terms.last).max() else 0)
  List.filled_by(last, i => i + 1).filter(is_wanted)
}

data Option { job: Job, to: Int }

fn Model.options(self, jobs: [Job]) -> List<Option> {
  jobs.flat_map(job => @days_where(to => @would_help(job, to)).map(to => Option { job, to }))
}

fn Model.leaving(self, sea: Sea, day: Int) -> Int {
  @jobs_on(sea, day).filter(job => job.asked is not none).sum(job => job.terms.points)
}

// A move to a day that has passed isn't expected to happen.
fn Model.relief(self, sea: Sea, day: Int) -> Int {
  @jobs_on(sea, day)
    .filter(job => job.asked is some(asked) and asked.to >= @today)
    .sum(job => job.terms.points)
}

fn Model.left_over(self, job: Job) -> Int {
  Terms { sea, day, points, .. } = job.terms
  max(0, @excess(sea, day) - @relief(sea, day) - points)
}

// Sorts are stable, so the last one counts most, and the work that was entered first wins a tie.
fn Model.best_first(self, sea: Sea, day: Int) -> List<Option> {
  @options(@jobs_on(sea, day))
    .sorted_by(it => -it.to)
    .sorted_by(it => it.job.terms.points)
    .sorted_by(it => (it.to - day).abs())
    .sorted_by(it => it.to == @today)
    .sorted_by(it => @left_over(it.job))
}

fn Model.standing(self, sea: Sea, day: Int) -> Standing {
  if @excess(sea, day) <= 0 { return :within }
  if day < @today { return :passed }
  if @excess(sea, day) <= @relief(sea, day) { return :waiting }
  if @best_first(sea, day).is_empty() { :stuck } else { :to_ask }
}

// The days that have one of these standings, by day and then by the area's name.
fn Model.days_that_are(self, standings: [Standing]) -> List<(Sea, Int)> {
  @days_where(_ => true)
    .flat_map(day => Sea.all.map(sea => (sea, day)))
    .filter(((sea, day)) => standings.has(@standing(sea, day)))
}

fn Model.concern(self, job: Job, asked: Asked) -> Concern? {
  earlier_day = min(job.terms.day, asked.to)
  patience = if earlier_day <= @today + 1 { 1 } else { 2 }
  if earlier_day < @today { return :day_has_passed }
  if @excess(job.terms.sea, job.terms.day) <= 0 { return :not_needed }
  if @excess(job.terms.sea, asked.to) > 0 { return :new_day_overloaded }
  if @today >= asked.last_contact + patience { :time_to_chase } else { none }
}

// The waiting requests whose room is taken if the work becomes `jobs`.
fn Model.at_stake(self, jobs: List<Job>) -> List<Logged> {
  after = Model { ..self, jobs }
  @log.filter(it => {
    (sea, day) = (it.terms.sea, it.to)
    it.outcome is none
      and day >= @today
      and after.load(sea, day) > @load(sea, day)
      and after.excess(sea, day) > 0
  })
}

// ## The real server

data World { team: Team, area_ids: [Text; 2], operator_ids: [Text; 2] }

fn World.new() -> World {
  team = new_team()
  World {
    team,
    area_ids: [copy team.dogger, add_area(team.cora, Sea.moray.title, 80)],
    operator_ids: [copy team.northwind, add_operator(team.ann, Firm.tern.title)],
  }
}

// A session ends after 30 days, and the steps can take longer.
fn World.sign_in_again(edit self) {
  (@team.ann, @team.bo, @team.cora) = (signed_in("ann"), signed_in("bo"), signed_in("cora"))
}

fn World.client(self, person: Person) -> TestClient {
  match person {
    :ann => @team.ann
    :bo => @team.bo
    :cora => @team.cora
  }
}

fn World.plan(self, terms: Terms) -> Plan {
  Plan {
    title: terms.title,
    operator_id: @operator_ids[Int(terms.firm)],
    area_id: @area_ids[Int(terms.sea)],
    day: march(terms.day),
    points: terms.points,
    days_earlier: terms.day - terms.first,
    days_later: terms.last - terms.day,
    campaign_id: terms.vessel?.id,
  }
}

fn World.seen(self, job: Job) -> Seen<WorkItem> { Seen.of(@team.item(job.id)) }

fn World.day(self, sea: Sea, day: Int) -> DayDetail {
  @team.ann.send(Server.days.one(@area_ids[Int(sea)], march(day)))
}

// A refusal has to be one that's meant, and not a broken rule or a panic.
fn is_accepted(call: fn() fails CallError) -> Bool {
  call() catch e {
    expect e.kind is :invalid | :forbidden
    return false
  }

  true
}

// ## Taking a step in both

fn Model.play(edit self, edit world: World, step: Step) {
  match step {
    :enter(draft) => @enter(world, Terms(draft))
    :replan(pick, draft) => @replan(world, pick % @jobs.size, Terms(draft))
    :hand_over(pick, firm, sea) => {
      refused = @jobs.filter(job => not job.refused.is_empty())
      if refused.is_empty() { return }
      job = refused[pick % refused.size]
      @replan(world, @slot_of(job), Terms { ..job.terms, firm, sea })
    }
    :cancel_or_reinstate(pick) => @cancel_or_reinstate(world, pick % @jobs.size)
    :ask(pick, to, person) => {
      slot = pick % @jobs.size
      @ask(world, slot, world.seen(@jobs[slot]), to, person)
    }
    :take_up(pick, person) => @take_up(world, pick, person)
    :follow_up(pick) => {
      edit job = @jobs[pick % @jobs.size]
      call = Server.requests.follow_up(world.seen(job), "")
      expect is_accepted(() => world.team.bo.send(call)) == (job.asked is not none)
      if edit job.asked is some(asked) { asked.last_contact = @today }
    }
    :close(pick, outcome, person) => @close(world, pick % @jobs.size, outcome, person)
    :answer(pick, outcome, person) => {
      waiting = @jobs.filter(job => job.asked is not none)
      if waiting.is_empty() { return }
      @close(world, @slot_of(waiting[pick % waiting.size]), outcome, person)
    }
    :offer(pick, day, person) => {
      waiting = @jobs.filter(job => job.asked is not none)
      if waiting.is_empty() { return }
      @offer(world, @slot_of(waiting[pick % waiting.size]), day, person)
    }
    :set_allowance(sea, tens) => {
      was = copy world.team.cora.send(Server.areas.list())[Int(sea)]
      change = Edit.of(was.details, AreaDetails { ..was.details, allowance: tens * 20 })
      _ = world.team.cora.send(Server.areas.update(was.id, change))
      @allowances[Int(sea)] = tens * 20
    }
    :next_day => {
      wait(24h)
      world.sign_in_again()
      @today += 1
    }
  }
}

fn Model.slot_of(self, job: Job) -> Int {
  @jobs.find_where(it => it.id == job.id) else panic("it's one of the model's")
}

fn Model.enter(edit self, world: World, terms: Terms) {
  var id = ""
  jobs = @jobs + [Job { id, terms }]
  is_allowed = terms.day >= @today and are_possible(jobs)
  is_saved = @save(world, if is_allowed { jobs } else { @jobs }, @jobs.size, confirmed => {
    id = world.team.ann.send(Server.plans.add(world.plan(terms), confirmed))
  })

  expect is_saved == is_allowed
  if is_saved { @jobs.push(Job { id, terms }) }
}

fn Model.replan(edit self, world: World, slot: Int, terms: Terms) {
  job = @jobs[slot]
  var jobs = copy @jobs
  jobs[slot].terms = terms
  is_allowed = terms == job.terms
    or (job.asked is none
      and (terms.day == job.terms.day or terms.day >= @today)
      and are_possible(jobs))
  if not is_allowed { jobs = @jobs }
  change = Edit.of(world.plan(job.terms), world.plan(terms))
  is_saved = @save(world, jobs, slot, confirmed => {
    _ = world.team.ann.send(Server.plans.update(job.id, change, confirmed))
  })

  expect is_saved == is_allowed
  @jobs = jobs
}

fn Model.cancel_or_reinstate(edit self, world: World, slot: Int) {
  job = @jobs[slot]
  var jobs = copy @jobs
  jobs[slot].is_canceled = not job.is_canceled
  is_allowed = job.asked is none and are_possible(jobs)
  if not is_allowed { jobs = @jobs }
  is_saved = @save(world, jobs, slot, confirmed => {
    world.team.bo.send(Server.plans.set_canceled(world.seen(job), not job.is_canceled, confirmed))
  })

  expect is_saved == is_allowed
  @jobs = jobs
}

// Returns whether the change to `jobs[slot]` is accepted.
fn Model.save(
  self,
  world: World,
  jobs: List<Job>,
  slot: Int,
  send: fn(List<Hold>) fails CallError,
) -> Bool {
  if not @at_stake(jobs).is_empty() {
    asking = Server.held_room.warning(@jobs.get(slot)?.id, world.plan(jobs[slot].terms))
    shown = world.team.bo.send(asking) else panic("there's no warning")
    expect [shown] == @warning(world, jobs)
  }

  @confirm(jobs, send)
}

// Returns whether the change to `jobs` is accepted, with just the requests at stake confirmed.
// First it has to be refused without each of those, even if every other request that was ever made
// is.
fn Model.confirm(self, jobs: List<Job>, send: fn(List<Hold>) fails CallError) -> Bool {
  at_stake = @at_stake(jobs)
  for unseen in at_stake {
    others = @log.filter(it => it != unseen).map(it => copy it.hold)
    expect send(others) fails e and e.code == "takes_held_room"
  }

  is_accepted(() => send(at_stake.map(it => copy it.hold)))
}

// This sends back the very item that the day's screen gave, as the page does.
fn Model.take_up(edit self, world: World, pick: Int, person: Person) {
  options = @options(@jobs)
  if options.is_empty() { return }
  Option { job, to } = options[pick % options.size]
  offered = world.day(job.terms.sea, job.terms.day).suggestions
  suggestion = offered.first_where(it => it.item.id == job.id) else panic("it wasn't offered")
  @ask(world, @slot_of(job), Seen.of(suggestion.item), to, person)
}

fn Model.ask(edit self, world: World, slot: Int, seen: Seen<WorkItem>, to: Int, person: Person) {
  would_help = @would_help(@jobs[slot], to)
  call = Server.requests.ask(seen, march(to), "")
  expect is_accepted(() => world.client(person).send(call)) == would_help
  if would_help {
    @jobs[slot].asked = Asked { to, by: person, last_contact: @today }
    Job { id, terms, .. } = @jobs[slot]
    hold = Hold { work_id: id, request: world.team.item(id).request else panic("it was asked") }
    @log.push(Logged { job_id: id, terms, to, by: person, hold })
  }
}

fn Model.close(edit self, world: World, slot: Int, outcome: Outcome, person: Person) {
  edit job = @jobs[slot]
  is_allowed = job.asked is some(asked) and (outcome != :withdrawn or may_withdraw(asked, person))
  is_late = outcome is :agreed and job.asked is some(asked) and asked.to < @today
  if is_late {
    unconfirmed = Server.requests.close(world.seen(job), outcome, "")
    expect not is_accepted(() => world.client(person).send(unconfirmed))
  }

  call = Server.requests.close(world.seen(job), outcome, "", was_done: is_late)
  expect is_accepted(() => world.client(person).send(call)) == is_allowed
  if not is_allowed { return }

  to = job.asked.take()?.to else panic("it was waiting")
  latest = @log.find_last_where(it => it.job_id == job.id) else panic("it was asked")
  @log[latest].outcome = outcome
  if outcome is :agreed { job.terms.day = to }
  if outcome is :refused | :cannot_move { job.refused.push(to) }
  if outcome is :cannot_move {
    (job.terms.first, job.terms.last) = (job.terms.day, job.terms.day)
  }
}

fn Model.offer(edit self, world: World, slot: Int, day: Int, person: Person) {
  job = @jobs[slot]
  asked_for = job.asked?.to else panic("it's waiting")
  var jobs = copy @jobs
  jobs[slot] = Job {
    ..job,
    terms: Terms { ..job.terms, day },
    asked: none,
    refused: job.refused + [asked_for],
  }

  expect world.client(person).send(Server.requests.load_if_offered(job.id, march(day)))
    == Model { ..self, jobs }.summary(world, job.terms.sea, day).load

  is_allowed = job.terms.first <= day <= job.terms.last
    and day >= @today
    and day != job.terms.day
    and day != asked_for
    and are_possible(jobs)
  if not is_allowed { jobs = @jobs }
  outcome = Outcome.offered(march(day))
  is_saved = @save(world, jobs, slot, confirmed => {
    world.client(person).send(Server.requests.close(world.seen(job), outcome, "", confirmed))
  })

  expect is_saved == is_allowed
  if not is_saved { return }
  latest = @log.find_last_where(it => it.job_id == job.id) else panic("it was asked")
  @log[latest].outcome = outcome
  @jobs = jobs
}

fn may_withdraw(asked: Asked, person: Person) -> Bool { person == asked.by or person is :cora }

// ## Taking a campaign's step in both

fn Model.play_campaign(edit self, edit world: World, step: CampaignStep) {
  match step {
    :enter_campaign(draft, left_out) => @enter_campaign(world, draft, left_out)
    :enter_piece(draft, vessel) => {
      chosen = @vessel(vessel)
      @enter(world, Terms { ..Terms(draft), firm: chosen.firm, vessel: chosen })
    }
    :join(pick, vessel) => {
      slot = pick % @jobs.size
      @replan(world, slot, Terms { ..@jobs[slot].terms, vessel: @vessel(vessel) })
    }
    :move_piece(pick, to) => {
      pieces = @jobs.filter(job => job.terms.vessel is not none)
      if pieces.is_empty() { return }
      job = pieces[pick % pieces.size]
      (first, last) = (min(job.terms.first, to), max(job.terms.last, to))
      @replan(world, @slot_of(job), Terms { ..job.terms, day: to, first, last })
    }
    :slip(vessel, start, days) => if days != 0 {
      @change(world, @vessel(vessel), start, :slip(Shift(days)))
    }
    :call_off(vessel, start) => @change(world, @vessel(vessel), start, :call_off)
    :request(pick) => @take_up(world, pick, :bo)
    :agree(pick) => @play(edit world, :answer(pick, :agreed, :ann))
    :offer(pick, day) => @play(edit world, :offer(pick, day, :bo))
    :other(plain) => @play(edit world, plain)
  }
}

fn Model.vessel(self, pick: Int) -> Vessel { @vessels[pick % @vessels.size] }

// It works from the draft's `first` day to its `last`, and each piece could move 2 days either way.
fn Model.enter_campaign(edit self, world: World, draft: Draft, left_out: Int) {
  Draft { sea, firm, tens, first, last, .. } = draft
  title = Name("Vessel {@vessels.size}")
  entered = NewCampaign {
    name: title,
    operator_id: world.operator_ids[Int(firm)],
    area_id: world.area_ids[Int(sea)],
    points: tens * 10,
    days_earlier: 2,
    days_later: 2,
    first_day: march(first),
    last_day: march(last),
    left_out: [march(left_out)],
  }

  days = @days_where(day => first <= day <= last and day != left_out)
  pieces = days.map(day => Terms {
    sea,
    firm,
    day,
    points: tens * 10,
    first: day - 2,
    last: day + 2,
    title,
  })

  is_allowed = not days.is_empty() and days.all(day => day >= @today)
  jobs = if is_allowed { @jobs + pieces.map(terms => Job { id: "", terms }) } else { @jobs }
  if is_allowed {
    expect world.team.bo.send(Server.campaigns.warnings(entered)) == @warning(world, jobs)
  }

  var id = ""
  expect is_allowed == @confirm(jobs, confirmed => {
    id = world.team.ann.send(Server.campaigns.add(entered, confirmed))
  })

  if not is_allowed { return }
  vessel = Vessel { id, firm }
  for terms in pieces {
    @jobs.push(Job { id: world.team.piece(id, terms.day), terms: Terms { ..terms, vessel } })
  }

  @vessels.push(vessel)
}

fn Model.change(edit self, world: World, vessel: Vessel, start: Int, action: Action) {
  concerned = @jobs.filter(
    job => job.terms.vessel == vessel and not job.is_canceled and job.terms.day >= start
  )
  jobs = @jobs.map(job => if concerned.has(job) { changed(job, action) } else { copy job })
  if jobs.any(job => job.terms.last > last_slipped_day) { return }
  is_allowed = not concerned.is_empty()
    and concerned.all(job => job.asked is none)
    and (action is :call_off or concerned.all(job => changed(job, action).terms.day >= @today))
    and are_possible(jobs)

  change = CampaignChange { campaign_id: vessel.id, start: march(start), action }
  lines = @history_sizes(world)
  seen = concerned.sorted_by(job => job.terms.day).map(job => campaign_changes.Version {
    work_id: job.id,
    day: march(job.terms.day),
    history_size: lines[@slot_of(job)],
  })

  expect is_allowed == is_accepted(() => {
    shown = world.team.bo.send(Server.campaign_changes.preview(change))
    expect is_allowed and shown.pieces == seen and shown.warning == @warning(world, jobs)
    expect shown.overloads.map(
      it => (copy it.area, Int(it.day.day), it.before.total(), it.after.total())
    ) == @overloads(jobs)
  })

  expect is_allowed == @confirm(if is_allowed { jobs } else { @jobs }, confirmed => {
    world.team.bo.send(Server.campaign_changes.save(change, Seen.of(seen), confirmed))
  })

  for slot, size in @history_sizes(world) {
    expect size == lines[slot] + if is_allowed and concerned.has(@jobs[slot]) { 1 } else { 0 }
  }

  if is_allowed { @jobs = jobs }
}

fn changed(job: Job, action: Action) -> Job {
  :slip(days) = action else return Job { ..job, is_canceled: true }
  Terms { day, first, last, .. } = job.terms
  Job {
    ..job,
    terms: Terms { ..job.terms, day: day + days, first: first + days, last: last + days },
  }
}

fn Model.history_sizes(self, world: World) -> List<Int> {
  @jobs.map(job => Int(world.team.history(job.id).size))
}

// Each day that's shown before the work becomes `jobs`, with its area and both of its loads.
fn Model.overloads(self, jobs: List<Job>) -> List<(Text, Int, Int, Int)> {
  after = Model { ..self, jobs }
  List
    .filled_by(last_slipped_day, i => i + 1)
    .flat_map(day => Sea.all.map(sea => (sea, day)))
    .filter(((sea, day)) => @load(sea, day) != after.load(sea, day))
    .filter(((sea, day)) => @excess(sea, day) > 0 or after.excess(sea, day) > 0)
    .map(((sea, day)) => (Text(sea.title), day, @load(sea, day), after.load(sea, day)))
}

// ## Comparing them

fn Model.compare(self, world: World) {
  saved = world.team.bo.send(Server.plans.list(march(1))).sorted_by(it => it.id[..])
  expect saved.map(it => (copy it.id, copy it.plan, it.is_canceled, it.request?.to)) == @jobs.map(
    job => (copy job.id, world.plan(job.terms), job.is_canceled, job.asked.map(it => march(it.to)))
  )

  for sea in Sea.all {
    for day in @days_where(_ => true) { @compare_day(world, sea, day) }
  }

  unresolved = world.team.cora.send(Server.days.overview(none)).unresolved
  expect unresolved
    == @days_that_are([:to_ask, :waiting, :stuck]).map(((sea, day)) => @summary(world, sea, day))
  @compare_call_list(world)
  @compare_log(world)
  for vessel in @vessels { @compare_campaign(world, vessel) }
}

fn Model.compare_campaign(self, world: World, vessel: Vessel) {
  shown = world.team.bo.send(Server.campaigns.one(vessel.id)).pieces
  pieces = @jobs.filter(job => job.terms.vessel == vessel).sorted_by(job => job.terms.day)
  expect shown.map(it => (copy it.item.id, copy it.day))
    == pieces.map(job => (copy job.id, @summary(world, job.terms.sea, job.terms.day)))
}

// What's shown before the work becomes `jobs`.
fn Model.warning(self, world: World, jobs: List<Job>) -> List<Warning> {
  (after, at_stake) = (Model { ..self, jobs }, @at_stake(jobs).sorted_by(it => it.job_id[..]))
  after.days_that_are(Standing.all).filter_map(((sea, day)) => {
    requests = at_stake.filter(it => it.terms.sea == sea and it.to == day).map(it => HeldRequest {
      hold: it.hold,
      title: it.terms.title,
      operator: it.terms.firm.title,
      asker: it.by.name,
    })

    if requests.is_empty() { return none }
    Warning {
      area: sea.title,
      day: march(day),
      load: after.summary(world, sea, day).load,
      requests,
    }
  })
}

fn Model.compare_log(self, world: World) {
  shown = world.team.bo.send(Server.request_log.list())
  expect shown.size == @log.size
  for i, logged in @log.reversed() {
    Terms { sea, firm, day, .. } = logged.terms
    request = shown[i]
    expect request.work_id == logged.job_id and request.asker == logged.by.name
    expect request.operator == firm.title and request.area == sea.title
    expect request.move == Move { from: march(day), to: march(logged.to) }
    expect request.outcome == logged.outcome
  }
}

fn Model.summary(self, world: World, sea: Sea, day: Int) -> DaySummary {
  planned = @jobs_on(sea, day).sum(job => job.terms.points)
  DaySummary {
    area_id: world.area_ids[Int(sea)],
    area: sea.title,
    day: march(day),
    load: Load { allowance: @allowances[Int(sea)], planned, held: @load(sea, day) - planned },
    leaving: @leaving(sea, day),
    standing: @standing(sea, day),
  }
}

// A move's work, its new day, how far over it would leave its old day, and the new day's load.
fn Model.figures(self, option: Option) -> (Text, Int, Int, Int) {
  (option.job.id, option.to, @left_over(option.job), @load(option.job.terms.sea, option.to))
}

fn figures(shown: Suggestion) -> (Text, Int, Int, Int) {
  (shown.item.id, Int(shown.to.day), shown.left_over, shown.new_load.total())
}

fn Model.compare_day(self, world: World, sea: Sea, day: Int) {
  detail = world.day(sea, day)
  expect detail.summary == @summary(world, sea, day)
  expect detail.suggestions.map(figures) == @best_first(sea, day).map(it => @figures(it))

  jobs = @jobs_on(sea, day)
  expect detail.work.map(it => copy it.item.id) == jobs.map(job => copy job.id)
  for i, job in jobs {
    // The screen says why a day isn't offered only if the work could still be asked to go there.
    Terms { first, last, points, .. } = job.terms
    open = @days_where(
      to => job.asked is none and to != day and first <= to <= last and @today <= min(day, to)
    )
    wanted = open.filter(to => not job.refused.has(to) and @excess(sea, day) > 0)
    occupied = wanted.filter(to => pieces_on(@jobs, job.terms.vessel, to) > 0)
    full = wanted.filter(to => not occupied.has(to) and @excess(sea, to) + points > 0)
    expect detail.work[i].occupied == occupied.map(march)
    expect detail.work[i].refused == open.filter_map(to => @refusal(job, to))
    expect detail.work[i].full == full.map(march)
  }
}

// It's from whoever was asked, whoever has the work now.
fn Model.refusal(self, job: Job, to: Int) -> Refusal? {
  refused = try @log.first_where(
    it => it.job_id == job.id
      and it.to == to
      and it.outcome is some(:refused | :cannot_move | :offered(_))
  )
  Refusal { day: march(to), operator: refused.terms.firm.title }
}

fn Model.compare_call_list(self, world: World) {
  list = world.team.bo.send(Server.call_list.get())
  expect list.stuck_days == @days_that_are([:stuck]).size

  best = @days_that_are([:to_ask])
    .map(((sea, day)) => copy @best_first(sea, day)[0])
    .sorted_by(it => min(it.job.terms.day, it.to))
  waiting = @jobs.filter(job => job.asked is not none)
  open = best + @jobs.filter_map(job => job.asked.map(it => Option { job, to: it.to }))

  // Each operator comes where their first move does.
  var firms = List<Firm>()
  for move in open.sorted_by(it => (min(it.job.terms.day, it.to), it.job.terms.firm.title)) {
    if not firms.has(move.job.terms.firm) { firms.push(move.job.terms.firm) }
  }

  expect list.calls.map(call => copy call.operator.id)
    == firms.map(it => copy world.operator_ids[Int(it)])
  for i, firm in firms {
    expect list.calls[i].to_ask.map(figures)
      == best.filter(it => it.job.terms.firm == firm).map(it => @figures(it))
    @compare_requests(list.calls[i].waiting, waiting.filter(job => job.terms.firm == firm))
  }
}

// `shown` is what Bo sees.
fn Model.compare_requests(self, shown: [WaitingRequest], jobs: [Job]) {
  deadlines = shown.map(it => min(it.move.from.day, it.move.to.day))
  expect deadlines == deadlines.sorted() and shown.size == jobs.size
  for job in jobs {
    asked = job.asked else panic("it's waiting")
    request = shown.first_where(it => it.item.id == job.id) else panic("it isn't listed")
    expect request.move == Move { from: march(job.terms.day), to: march(asked.to) }
    expect request.asker == asked.by.name and request.may_withdraw == may_withdraw(asked, :bo)
    expect request.concern == @concern(job, asked)
  }
}

test "the server matches a plain model" (sizes: [Tens; 8], steps: [Step; 36]) with scenarios {
  set_time_limit(3m)
  play_both(sizes, steps)
}

test "it still matches after a request has been left for over a month" with scenarios {
  play_both(
    [5; 8],
    [Step.take_up(0, :bo)] + List.filled(35, Step.next_day) + [Step.answer(0, :agreed, :ann)],
  )
}

test "it still matches when refused work keeps changing hands" (rounds: [(Pick, Firm, Sea); 6])
    with scenarios {
  set_time_limit(3m)
  play_both([5; 8], rounds.flat_map(((pick, firm, sea)) => [
    Step.take_up(pick, :bo),
    Step.answer(0, :refused, :ann),
    Step.hand_over(pick, firm, sea),
  ]))
}

test "it matches when there are campaigns" (sizes: [Tens; 6], steps: [CampaignStep; 24])
    with scenarios {
  set_time_limit(3m)
  play_campaigns(sizes, steps)
}

// Drawn steps seldom put a piece on the day that another is leaving, so this tries every slip.
test "it matches for each slip, with and without a request" with scenarios {
  set_time_limit(3m)
  asking = List.filled(each(0, 1), CampaignStep.request(0))
  (start, days) = (Day(each(1..=last_day)), Slip(each(-2, -1, 1, 2)))
  play_campaigns(
    [5; 6],
    asking + [CampaignStep.slip(0, start, days), CampaignStep.slip(1, start, days)],
  )
}

// Drawn steps seldom offer a day that's held or occupied, so this tries every day, for each of two
// requests that are waiting together.
test "it matches for each offer" with scenarios {
  set_time_limit(3m)
  asking = [CampaignStep.request(each(0, 3, 7, 11)), CampaignStep.request(0)]
  play_campaigns(
    [5, 6, 6, 5, 6, 6],
    asking + [CampaignStep.offer(each(0, 1), Day(each(1..=last_day)))],
  )
}

fn play_campaigns(sizes: [Tens; 6], steps: [CampaignStep]) {
  play(() => {
    var world = World(), model = Model {}

    // Each operator starts with a campaign, and with other work on some of the same days.
    for i, (sea, day) in [(Sea.dogger, 3), (Sea.dogger, 4), (Sea.dogger, 5), (Sea.moray, 3)] {
      draft = Draft { sea, firm: Firm.all[i % 2], day, tens: sizes[i], first: 1, last: last_day }
      model.enter(world, Terms(draft))
    }

    for i, firm in Firm.all {
      draft = Draft { sea: :dogger, firm, day: 1, tens: sizes[4 + i], first: 2 + i, last: 5 }
      model.enter_campaign(world, draft, 4 - i * 3)
    }

    for step in steps {
      model.play_campaign(edit world, step)
      model.compare(world)
    }
  })
}

fn play_both(sizes: [Tens; 8], steps: [Step]) {
  play(() => {
    var world = World(), model = Model {}

    // The work starts on a few days, so that there's usually something to move.
    starts: [(Sea, Day)] = [
      (:dogger, 3), (:dogger, 3), (:dogger, 3), (:dogger, 4), (:dogger, 4),
      (:moray, 3), (:moray, 3), (:moray, 5),
    ]
    for i, (sea, day) in starts {
      draft = Draft { sea, firm: Firm.all[i % 2], day, tens: sizes[i], first: 1, last: last_day }
      model.enter(world, Terms(draft))
    }

    for step in steps {
      model.play(edit world, step)
      model.compare(world)
    }
  })
}
