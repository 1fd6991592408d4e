// Plays generated steps against the real server and against a plain model, which works each day out
// from scratch, and compares them after each step. The model is written from NOTES.md, and uses
// none of the server's functions. Its days are numbers in March.
import calls { CallError, Edit, Seen }
import server/scenarios { TestClient, wait }
import ./areas { AreaDetails, add_area }
import ./days { DayDetail }
import ./main { play }
import ./operators { add_operator }
import ./plans { WorkItem }
import ./team { Team, march, new_team }
import ./requests

const last_day = 6

type Day = Int where 1 <= it <= last_day
type Pick = Int where 0 <= it <= 11
type Tens = Int where 2 <= it <= 7
type Sea = dogger | moray
type Firm = northwind | tern
type Person = ann | bo | cora  // Cora is the coordinator.

// The work could be on any day from `first` to `last`, or on its own day if that's outside them.
data Draft { sea: Sea, firm: Firm, day: Day, tens: Tens, first: Day, last: Day }

// A `pick` chooses one of the pieces of work. Most blind steps are refused, so `take_up` chooses
// among the moves that would help, and `answer` among the requests that are waiting.
type Step =
  | enter(Draft)
  | replan(pick: Pick, draft: Draft)
  | cancel_or_reinstate(pick: Pick)
  | ask(pick: Pick, to: Day, person: Person)
  | take_up(pick: Pick, person: Person)
  | follow_up(pick: Pick)
  | close(pick: Pick, outcome: Outcome, person: Person)
  | answer(pick: Pick, outcome: Outcome, person: Person)
  | set_allowance(sea: Sea, tens: Tens)
  | next_day

// ## The model

data Terms { sea: Sea, firm: Firm, day: Int, points: Int, first: Int, last: Int }

fn Terms.new(draft: Draft) -> Terms {
  Draft { sea, firm, day, tens, first, last } = draft
  Terms { sea, firm, day, points: tens * 10, first: min(first, day), last: max(last, day) }
}

data Asked { to: Int, by: Person }

data Job {
  id: Text,
  terms: Terms,
  asked: Asked? = none,
  refused: List<Int> = [],
  is_canceled: Bool = false,
}

data Model { jobs: List<Job> = [], allowances: [Int; 2] = [100, 80], today: Int = 1 }

fn Model.jobs_on(self, sea: Sea, day: Int) -> List<Job> {
  @jobs.filter(job => not job.is_canceled and job.terms.sea == sea and job.terms.day == day)
}

fn Model.load(self, sea: Sea, day: Int) -> Int {
  arriving = @jobs.filter(job => job.terms.sea == sea and job.asked?.to == day)
  (@jobs_on(sea, day) + arriving).sum(job => job.terms.points)
}

fn Model.excess(self, sea: Sea, day: Int) -> Int { @load(sea, day) - @allowances[Int(sea)] }

fn Model.would_help(self, job: Job, to: Int) -> Bool {
  Terms { sea, day, points, first, last, .. } = job.terms
  not job.is_canceled
    and job.asked is none
    and @today <= min(day, to)
    and first <= to <= last
    and not job.refused.has(to)
    and @excess(sea, day) > 0
    and @excess(sea, to) + points <= 0
}

fn days_where(is_wanted: fn(Int) -> Bool) -> List<Int> {
  List.filled_by(last_day, i => i + 1).filter(is_wanted)
}

data Option { job: Job, to: Int }

fn Model.options(self, jobs: [Job]) -> List<Option> {
  jobs.flat_map(job => days_where(to => @would_help(job, to)).map(to => Option { job, to }))
}

// ## The real server

data World { team: Team, area_ids: [Text; 2], operator_ids: [Text; 2] }

fn World.new() -> World {
  team = new_team()
  World {
    team,
    area_ids: [copy team.dogger, add_area(team.cora, "Moray Firth", 80)],
    operator_ids: [copy team.northwind, add_operator(team.ann, "Tern Cables")],
  }
}

fn World.client(self, person: Person) -> TestClient {
  match person {
    :ann => @team.ann
    :bo => @team.bo
    :cora => @team.cora
  }
}

fn World.plan(self, terms: Terms) -> Plan {
  Plan {
    title: "Job",
    operator_id: @operator_ids[Int(terms.firm)],
    area_id: @area_ids[Int(terms.sea)],
    day: march(terms.day),
    points: terms.points,
    days_earlier: terms.day - terms.first,
    days_later: terms.last - terms.day,
  }
}

fn World.seen(self, job: Job) -> Seen<WorkItem> { Seen.of(@team.item(job.id)) }

fn World.day(self, sea: Sea, day: Int) -> DayDetail {
  @team.ann.send(Server.days.one(@area_ids[Int(sea)], march(day)))
}

// A refusal has to be one that's meant, and not a broken rule or a panic.
fn is_accepted(call: fn() fails CallError) -> Bool {
  call() catch e {
    expect e.kind is :invalid | :forbidden
    return false
  }

  true
}

// ## Taking a step in both

fn Model.play(edit self, world: World, step: Step) {
  match step {
    :enter(draft) => @enter(world, Terms(draft))
    :replan(pick, draft) => @replan(world, pick % @jobs.size, Terms(draft))
    :cancel_or_reinstate(pick) => {
      edit job = @jobs[pick % @jobs.size]
      call = Server.plans.set_canceled(world.seen(job), not job.is_canceled)
      expect is_accepted(() => world.team.bo.send(call)) == (job.asked is none)
      if job.asked is none { job.is_canceled = not job.is_canceled }
    }
    :ask(pick, to, person) => {
      slot = pick % @jobs.size
      @ask(world, slot, world.seen(@jobs[slot]), to, person)
    }
    :take_up(pick, person) => @take_up(world, pick, person)
    :follow_up(pick) => {
      job = @jobs[pick % @jobs.size]
      call = Server.requests.follow_up(world.seen(job), "")
      expect is_accepted(() => world.team.bo.send(call)) == (job.asked is not none)
    }
    :close(pick, outcome, person) => @close(world, pick % @jobs.size, outcome, person)
    :answer(pick, outcome, person) => {
      waiting = @jobs.filter(job => job.asked is not none)
      if waiting.is_empty() { return }
      @close(world, @slot_of(waiting[pick % waiting.size]), outcome, person)
    }
    :set_allowance(sea, tens) => {
      was = copy world.team.cora.send(Server.areas.list())[Int(sea)]
      change = Edit.of(was.details, AreaDetails { ..was.details, allowance: tens * 20 })
      _ = world.team.cora.send(Server.areas.update(was.id, change))
      @allowances[Int(sea)] = tens * 20
    }
    :next_day => {
      wait(24h)
      @today += 1
    }
  }
}

fn Model.slot_of(self, job: Job) -> Int {
  @jobs.find_where(it => it.id == job.id) else panic("it's one of the model's")
}

fn Model.enter(edit self, world: World, terms: Terms) {
  call = Server.plans.add(world.plan(terms))
  if terms.day < @today {
    expect not is_accepted(() => { _ = world.team.ann.send(call) })
  } else {
    @jobs.push(Job { id: world.team.ann.send(call), terms })
  }
}

fn Model.replan(edit self, world: World, slot: Int, terms: Terms) {
  edit job = @jobs[slot]
  is_allowed = terms == job.terms
    or (job.asked is none and (terms.day == job.terms.day or terms.day >= @today))
  expect is_accepted(() => world.team.replan(job.id, world.plan(terms))) == is_allowed
  if is_allowed { job.terms = terms }
}

// This sends back the very item that the day's screen gave, as the page does.
fn Model.take_up(edit self, world: World, pick: Int, person: Person) {
  options = @options(@jobs)
  if options.is_empty() { return }
  Option { job, to } = options[pick % options.size]
  offered = world.day(job.terms.sea, job.terms.day).suggestions
  suggestion = offered.first_where(it => it.item.id == job.id) else panic("it wasn't offered")
  @ask(world, @slot_of(job), Seen.of(suggestion.item), to, person)
}

fn Model.ask(edit self, world: World, slot: Int, seen: Seen<WorkItem>, to: Int, person: Person) {
  would_help = @would_help(@jobs[slot], to)
  call = Server.requests.ask(seen, march(to), "")
  expect is_accepted(() => world.client(person).send(call)) == would_help
  if would_help { @jobs[slot].asked = Asked { to, by: person } }
}

fn Model.close(edit self, world: World, slot: Int, outcome: Outcome, person: Person) {
  edit job = @jobs[slot]
  is_allowed = job.asked is some(asked) and (outcome != :withdrawn or may_withdraw(asked, person))
  call = Server.requests.close(world.seen(job), outcome, "")
  expect is_accepted(() => world.client(person).send(call)) == is_allowed
  if not is_allowed { return }

  to = job.asked.take()?.to else panic("it was waiting")
  if outcome is :agreed { job.terms.day = to }
  if outcome is :refused | :cannot_move { job.refused.push(to) }
  if outcome is :cannot_move {
    (job.terms.first, job.terms.last) = (job.terms.day, job.terms.day)
  }
}

fn may_withdraw(asked: Asked, person: Person) -> Bool { person == asked.by or person is :cora }

// ## Comparing them

fn Model.compare(self, world: World) {
  saved = world.team.bo.send(Server.plans.list(march(1))).sorted_by(it => it.id[..])
  expect saved.map(it => (copy it.id, copy it.plan, it.is_canceled, it.request?.to)) == @jobs.map(
    job => (copy job.id, world.plan(job.terms), job.is_canceled, job.asked.map(it => march(it.to)))
  )

  for sea in Sea.all {
    for day in 1..=last_day { @compare_day(world, sea, day) }
  }
}

fn Model.compare_day(self, world: World, sea: Sea, day: Int) {
  detail = world.day(sea, day)
  expect detail.summary.load.total() == @load(sea, day)
  expect detail.suggestions.map(it => (copy it.item.id, Int(it.to.day))).sorted()
    == @options(@jobs_on(sea, day)).map(it => (copy it.job.id, it.to)).sorted()
}

test "the server matches a plain model" (sizes: [Tens; 8], steps: [Step; 36]) with scenarios {
  set_time_limit(3m)
  play(() => {
    world = World()
    var model = Model {}

    // The work starts on a few days, so that there's usually something to move.
    starts: [(Sea, Day)] = [
      (:dogger, 3), (:dogger, 3), (:dogger, 3), (:dogger, 4), (:dogger, 4),
      (:moray, 3), (:moray, 3), (:moray, 5),
    ]
    for i, (sea, day) in starts {
      draft = Draft { sea, firm: Firm.all[i % 2], day, tens: sizes[i], first: 1, last: last_day }
      model.enter(world, Terms(draft))
    }

    for step in steps {
      model.play(world, step)
      model.compare(world)
    }
  })
}
