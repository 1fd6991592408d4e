// Plays generated steps against the real server and against a plain model, which adds up each day
// from scratch, and compares every load and suggestion after each step.
import calls { Seen }
import server/scenarios
import ./main { play }
import ./team { Team, march, new_team }
import ./plans

type Day = Int where 1 <= it <= 4
type Slot = Int where 0 <= it <= 4
type Tens = Int where 2 <= it <= 7

// `slot` picks one of the pieces of work.
type Step =
  | ask(slot: Slot, to: Day)
  | close(slot: Slot, outcome: Outcome)
  | cancel_or_reinstate(slot: Slot)
  | set_allowance(tens: Tens)

// The work could be on any day from `first` to `last`.
data Job {
  id: Text,
  day: Int,
  points: Int,
  first: Int,
  last: Int,
  asked: Int? = none,
  refused: List<Int> = [],
  is_canceled: Bool = false,
}

data Model { jobs: List<Job> = [], allowance: Int = 100 }

fn Model.load(self, day: Int) -> Int {
  @jobs
    .filter(job => not job.is_canceled and (job.day == day or job.asked == day))
    .sum(job => job.points)
}

fn Model.would_help(self, job: Job, to: Int) -> Bool {
  not job.is_canceled
    and job.asked is none
    and job.first <= to <= job.last
    and not job.refused.has(to)
    and @load(job.day) > @allowance
    and @load(to) + job.points <= @allowance
}

fn Model.play(edit self, team: Team, step: Step) {
  match step {
    :ask(slot, to) => {
      is_accepted = not (team.ask(@jobs[slot].id, to) fails _)
      expect is_accepted == @would_help(@jobs[slot], to)
      if is_accepted { @jobs[slot].asked = to }
    }
    :close(slot, outcome) => @jobs[slot].close(team, outcome)
    :cancel_or_reinstate(slot) => {
      edit job = @jobs[slot]
      call = Server.plans.set_canceled(Seen.of(team.item(job.id)), not job.is_canceled)
      expect (team.bo.send(call) fails _) == (job.asked is not none)
      if job.asked is none { job.is_canceled = not job.is_canceled }
    }
    :set_allowance(tens) => {
      team.set_allowance(tens * 20)
      @allowance = tens * 20
    }
  }
}

fn Job.close(edit self, team: Team, outcome: Outcome) {
  expect (team.close(@id, outcome) fails _) == (@asked is none)
  to = @asked.take() else return
  if outcome is :agreed { @day = to }
  if outcome is :refused | :cannot_move { @refused.push(to) }
  if outcome is :cannot_move { (@first, @last) = (@day, @day) }
}

fn Model.compare(self, team: Team) {
  for day in 1..=4 {
    detail = team.day(day)
    expect detail.summary.load.total() == @load(day)
    expected = @jobs
      .filter(job => job.day == day)
      .flat_map(job => [1, 2, 3, 4].filter(to => @would_help(job, to)).map(to => (copy job.id, to)))
    expect detail.suggestions.map(it => (copy it.item.id, Int(it.to.day))).sorted()
      == expected.sorted()
  }
}

test "loads, suggestions and refusals match a plain model" (sizes: [Tens; 5], steps: [Step; 24])
    with scenarios {
  set_time_limit(3m)
  play(() => {
    team = new_team()
    var model = Model {}
    for i, tens in sizes {
      // The work starts on two of the four days, so that there's usually something to move.
      (day, points) = (if i < 3 { 2 } else { 3 }, tens * 10)
      id = team.enter("Job", day, points, earlier: day - 1, later: 4 - day)
      model.jobs.push(Job { id, day, points, first: 1, last: 4 })
    }

    for step in steps {
      model.play(team, step)
      model.compare(team)
    }
  })
}
