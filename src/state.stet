// What the server saves, and the rules that it follows. Rows are held in memory, and each change is
// synced to a log on disk before the reply is sent.
import email { Email }
import time { Date }
import server/members
import server/private_rows { Private }
import server/saved_state
import server/store
import ../share/load { Load }
import ./moves
import ./roles { Role }
import ./rules
import ./texts { Line, Name, Note }
import ./work { Work }

// An allowance of 0 closes an area to loud work.
pub type Allowance = Int where 0 <= it <= 1_000_000, "Enter a whole number from 0 to 1,000,000."

pub data Area { name: Name, allowance: Allowance }

pub data Operator { name: Name, contact: Line, phone: Line, email: Email?, notes: Note }

// One vessel's work over many days. Its pieces are the work whose plan names it.
pub data Campaign { name: Name, operator_id: Text }

pub data WorkIndexes {
  day: store.Index<Date>,
  area: store.Index<Text>,
  operator: store.Index<Text>,
  campaign: store.Index<Text>,
  asked_day: store.Index<Date>,         // Only work that's waiting for an answer is in this.
  occupied: store.Index<(Text, Date)>,  // A campaign's id, and each day on which its piece counts.
}

pub WorkIndexes is store.Indexes<Text, Work> {
  fn add_keys(edit self, _id: Text, work: Work) {
    @day.add(work.plan.day)
    @area.add(work.plan.area_id)
    @operator.add(work.plan.operator_id)
    if work.request is some(request) { @asked_day.add(request.to) }

    campaign_id = work.plan.campaign_id else return
    @campaign.add(campaign_id)
    if not work.is_canceled { @occupied.add((campaign_id, work.plan.day)) }
    if work.request is some(request) { @occupied.add((campaign_id, request.to)) }
  }
}

type AllWork = store.Table<Text, Work, store.InMemory, WorkIndexes>
pub type Totals = store.Table<(Text, Date), Int>

pub type State {
  // By user id. Show these to others, and not email addresses.
  pub names: store.Table<Text, Name> = store.Table(),

  // Who last invited each member, by user id. Older releases didn't record this.
  pub inviters: store.Table<Text, Text> = store.Table(),
  pub areas: store.Table<Text, Area> = store.Table(),  // by id

  // By id. These have people's phone numbers and addresses, so only access.stet can open them.
  pub operators: store.Table<Text, Private<Operator>> = store.Table(),
  pub campaigns: store.Table<Text, Campaign> = store.Table(),                      // by id
  pub work: store.Table<Text, Work, store.InMemory, WorkIndexes> = store.Table(),  // by id

  // The two parts of a day's load, by area id and day: the points of the work that's planned on it,
  // and of the work that has been asked to move to it.
  pub planned: Totals = store.Table(),
  pub held: Totals = store.Table(),
}

pub State is store.Tables

pub const database = saved_state.Database<State>.new()

// Users sign in with an email address that they've shown is theirs. Their session is in a cookie.
pub const store_options: saved_state.Options = saved_state.Options {
  members: members.Options {
    token_transport: :cookie,
    names: :confirmed_emails,
    // So that an admin who leaves can be removed by another.
    top_role: Role.admin.rank(),
  },
}

pub State is saved_state.Stored {
  keeps_members = true
  keeps_jobs = true
  staff_role = Role.coordinator.rank()  // The lowest rank for an export that takes `Staff`.

  // This runs after every change, whichever mutation, job or sign-up made it. If a rule is broken,
  // nothing is saved. state.tests breaks each one on purpose.
  fn rules(before: State, after: State, edit tx: saved_state.Tx) {
    State { names, inviters: _, areas, operators: _, campaigns, work, planned: _, held: _ } = after

    only_own_name = names.all_changes(before.names, (member_id, _, _) => member_id == tx.user_id)
    tx.guard_rule(
      "only a coordinator can set someone else's name",
      only_own_name or tx.role >= Role.coordinator.rank(),
    )

    names_differ =
      names.all_changes(before.names, (id, _, name) => rules.is_only_member_named(after, id, name))
    kept_names = tx.keeps_rule("nobody gets a name that another member has", names_differ)
    proved require kept_names

    areas_are_kept =
      areas.all_changes(before.areas, (_, _, _) => tx.role >= Role.coordinator.rank())
    kept_areas = tx.keeps_rule("only a coordinator sets the areas and allowances", areas_are_kept)
    proved require kept_areas

    areas_differ = areas.all_changes(
      before.areas,
      (id, was, now) => rules.is_only_area_named(after, id, was, now),
    )
    kept_area_names = tx.keeps_rule("no area gets a name that another has", areas_differ)
    proved require kept_area_names

    campaigns_differ = campaigns.all_changes(
      before.campaigns,
      (id, _, now) => rules.is_only_campaign_named(after, id, now),
    )
    kept_campaign_names =
      tx.keeps_rule("an operator's campaigns have different names", campaigns_differ)
    proved require kept_campaign_names

    are_unmarked = names.all_changes(
      before.names,
      (_, was, now) => rules.gains_no_direction_mark(was, now),
    )
      and areas.all_changes(
        before.areas,
        (_, was, now) => rules.gains_no_direction_mark(was?.name, now?.name),
      )
      and campaigns.all_changes(
        before.campaigns,
        (_, was, now) => rules.gains_no_direction_mark(was?.name, now?.name),
      )
    kept_direction = tx.keeps_rule("no new name sets the direction of text", are_unmarked)
    proved require kept_direction

    is_recorded =
      work.all_changes(before.work, (_, was, now) => rules.is_recorded(was, now, tx.user_id))
    kept_history = tx.keeps_rule("each change to work is added to its history", is_recorded)
    proved require kept_history

    is_agreed =
      work.all_changes(before.work, (_, was, now) => rules.moves_only_by_agreement(was, now))
    kept_old_days = tx.keeps_rule("only agreement frees the old day", is_agreed)
    proved require kept_old_days

    has_room = work.all_changes(before.work, (_, was, now) => rules.has_room(after, was, now))
    kept_room = tx.keeps_rule("a request never takes its new day over the allowance", has_room)
    proved require kept_room

    is_fresh = work.all_changes(before.work, (_, was, now) => rules.respects_refusals(was, now))
    kept_refusals = tx.keeps_rule("a move that was refused isn't requested again", is_fresh)
    proved require kept_refusals

    may_withdraw = tx.role >= Role.coordinator.rank()
      or work.all_changes(
        before.work,
        (_, was, now) => rules.is_withdrawn_only_by(tx.user_id, was, now),
      )
    kept_withdrawals =
      tx.keeps_rule("only its asker or a coordinator withdraws a request", may_withdraw)
    proved require kept_withdrawals

    is_truthful =
      work.all_changes(before.work, (_, was, now) => rules.says_what_happened(was, now, tx.now))
    kept_truth = tx.keeps_rule("the history says what happened", is_truthful)
    proved require kept_truth

    today = time.date(tx.now)
    is_needed =
      work.all_changes(before.work, (_, was, now) => rules.is_needed(before, was, now, today))
    kept_need =
      tx.keeps_rule("a request is for an overloaded day, and neither day has passed", is_needed)
    proved require kept_need

    // Each route keeps this by itself, without the help of the guard in `invariants`.
    proved require if rules.has_one_piece_a_day(before) { rules.has_one_piece_a_day(after) }
  }

  // A release also tests these on the rows that it starts with.
  fn invariants(before: State, after: State, edit checks: saved_state.Checks) {
    State { areas, operators, campaigns, work, planned, held, .. } = after

    has_area = work.all_new_values(before.work, it => it.plan.area_id, id => areas.has(id))
      and areas.all_changes(
        before.areas,
        (id, _, _) => areas.has(id) or work.count_by(it => it.area, id) == 0,
      )
    kept_areas = checks.keeps_rule("work's area exists", has_area)
    proved require kept_areas

    has_operator = work.all_new_values(
      before.work,
      it => it.plan.operator_id,
      id => operators.has(id),
    )
      and operators.all_changes(
        before.operators,
        (id, _, _) => operators.has(id) or work.count_by(it => it.operator, id) == 0,
      )
    kept_operators = checks.keeps_rule("work's operator exists", has_operator)
    proved require kept_operators

    has_owner = campaigns.all_new_values(
      before.campaigns,
      it => it.operator_id,
      id => operators.has(id),
    )
      and operators.all_changes(
        before.operators,
        (id, _, _) => operators.has(id) or rules.has_no_campaigns(after, id),
      )
    kept_owners = checks.keeps_rule("a campaign's operator exists", has_owner)
    proved require kept_owners

    shares_operator = work.all_new_values(
      before.work,
      it => (it.plan.campaign_id, it.plan.operator_id),
      ((campaign_id, operator_id)) => campaign_id is not some(id)
        or campaigns.get(id)?.operator_id == operator_id,
    )
      and campaigns.all_changes(
        before.campaigns,
        (id, was, now) => was is none
          or was?.operator_id == now?.operator_id
          or work.count_by(it => it.campaign, id) == 0,
      )
    kept_pieces = checks.keeps_rule("a campaign's pieces have its operator", shares_operator)
    proved require kept_pieces

    has_own_days = work.all_changes(before.work, (id, _, now) => rules.has_own_days(after, id, now))
      and (before.work.size() > 0 or rules.all_have_own_days(after))
    checks.guard_rule("two pieces of a campaign never count on the same day", has_own_days)

    is_planned = planned_adds_up(work, before.work, planned, before.planned)
    kept_planned = checks.keeps_rule("work counts on the day that it's planned on", is_planned)
    proved require kept_planned

    is_held = held_adds_up(work, before.work, held, before.held)
    kept_held = checks.keeps_rule("a requested move counts on its new day too", is_held)
    proved require kept_held

    proved require if rules.has_one_piece_a_day(before) and checks.have_passed() {
      rules.has_one_piece_a_day(after)
    }
  }
}

// These two say whether the days' totals have followed the work since `was`.
fn planned_adds_up(work: AllWork, was: AllWork, planned: Totals, was_planned: Totals) -> Bool {
  work.totals_match(
    was,
    key: it => (it.plan.area_id, it.plan.day),
    amount: it => if it.is_canceled { 0 } else { it.plan.points },
    totals: planned,
    totals_before: was_planned,
    total: points => points,
  )
}

fn held_adds_up(work: AllWork, was: AllWork, held: Totals, was_held: Totals) -> Bool {
  work.totals_match(
    was,
    key: it => (it.plan.area_id, it.request?.to else it.plan.day),
    amount: it => if it.request is none { 0 } else { it.plan.points },
    totals: held,
    totals_before: was_held,
    total: points => points,
  )
}

pub fn State.adds_up(self, before: State) -> Bool {
  planned_adds_up(@work, before.work, @planned, before.planned)
    and held_adds_up(@work, before.work, @held, before.held)
}

// The same, as sums that the prover can follow through a loop.
pub spec fn State.totals_follow(self, before: State) -> Bool {
  every key: (Text, Date) {
    planned = @work.sum_change(before.work, it => {
      if (it.plan.area_id, it.plan.day) == key and not it.is_canceled { it.plan.points } else { 0 }
    })

    held = @work.sum_change(before.work, it => {
      if it.plan.area_id == key.0 and it.request?.to == key.1 { it.plan.points } else { 0 }
    })

    planned == (@planned.row(key) else 0) - (before.planned.row(key) else 0)
      and held == (@held.row(key) else 0) - (before.held.row(key) else 0)
  }
}

pub fn State.load(self, area_id: Str, day: Date) -> Load {
  Load {
    allowance: @areas.get(area_id)?.allowance else panic("an area that has work isn't removed"),
    planned: @planned.get((area_id, day)) else 0,
    held: @held.get((area_id, day)) else 0,
  }
}

// The ids of the campaign's pieces that count on the day, planned or asked for, in any area.
pub fn State.occupants(self, campaign_id: Str, day: Date) -> List<Text> {
  claim every id: Text {
    result.has(id) == moves.occupies(self, id, Text(campaign_id), day)
  }

  @work.all_with_key(it => it.occupied, (campaign_id, day)).keys()
}

// Every change to work is saved by this, which keeps the days' totals in step.
pub fn State.save_work(edit self, id: Str, take work: Work) {
  if @work.get(id) is some(was) { @add_to_days(was, -was.plan.points) }
  @add_to_days(work, work.plan.points)
  @work.put(id, work)
}

fn State.add_to_days(edit self, work: Work, points: Int) {
  if work.is_canceled { return }
  add_points(edit @planned, (work.plan.area_id, work.plan.day), points)
  if work.request is some(request) {
    add_points(edit @held, (work.plan.area_id, request.to), points)
  }
}

fn add_points(edit totals: Totals, key: (Text, Date), points: Int) {
  total = (totals.get(key) else 0) + points
  if total == 0 { totals.remove(key) } else { totals.put(key, total) }
}
