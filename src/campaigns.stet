// A campaign is one vessel, working for many days. Each of its days is an ordinary piece of work.
import calls { Edit }
import time { Date }
import server/backend { Now, Tx, User }
import ../share/campaign_days
import ../share/words
import ./access
import ./held_room { Hold, Warning }
import ./load_changes { Replacement }
import ./outlook { DaySummary }
import ./plans { WorkItem }
import ./rules
import ./screen_specs
import ./state { Campaign, State }
import ./texts { Name }
import ./work { Plan, Points, Reach, Work }

pub data ListedCampaign { key id: Text, name: Name, operator_id: Text, operator: Text }

fn listed(db: State, user: User, id: Str, campaign: Campaign) -> ListedCampaign {
  Campaign { name, operator_id } = campaign
  ListedCampaign { id, name, operator_id, operator: access.operator(db, user, operator_id).name }
}

// Every operator's, in order of name.
export query list(user: User, db: State) -> List<ListedCampaign> {
  access.campaigns(db, user).map(((id, campaign)) => listed(db, user, id, campaign))
}

pub data Piece { item: WorkItem, day: DaySummary }
pub data CampaignDetail { campaign: ListedCampaign, pieces: List<Piece>, today: Date }

// The pieces are in order of day, and include those that have passed or been canceled.
export query one(user: User, db: State, now: Now, id: Text) -> CampaignDetail {
  claim if succeeds {
    every it in result.pieces {
      it.item.plan == db.work.row(it.item.id)?.plan
        and it.item.plan.campaign_id == id
        and screen_specs.is_summary(
          db,
          it.item.plan.area_id,
          it.item.plan.day,
          time.date(now),
          it.day,
        )
    }
  }

  claim if succeeds {
    every work_id: Text {
      if db.work.row(work_id)?.plan.campaign_id == id {
        any it in result.pieces { it.item.id == work_id }
      }
    }
  }

  today = time.date(now)
  campaign = listed(db, user, id, access.campaign(db, user, id))
  pieces = access.pieces(db, user, id).map(((work_id, work)) => Piece {
    item: plans.item(db, user, work_id, work),
    day: outlook.summary(db, user, work.plan.area_id, work.plan.day, today),
  })

  CampaignDetail { campaign, pieces, today }
}

pub data NewCampaign {
  name: Name,
  operator_id: Text,
  area_id: Text,
  points: Points,
  days_earlier: Reach = 0,
  days_later: Reach = 0,
  first_day: Date,
  last_day: Date,
  left_out: List<Date> = [],
} where days_earlier + days_later <= 60, "The days earlier and later can add up to 60 at most."

fn NewCampaign.plan_on(self, day: Date, campaign_id: Text?) -> Plan {
  Plan {
    title: @name,
    operator_id: @operator_id,
    area_id: @area_id,
    day,
    points: @points,
    days_earlier: @days_earlier,
    days_later: @days_later,
    campaign_id,
  }
}

spec fn NewCampaign.works_on(self, day: Date) -> Bool {
  @first_day <= day <= @last_day and not @left_out.has(day)
}

spec fn NewCampaign.has_fair_days(self, today: Date) -> Bool {
  has_a_day = any day: Date { @works_on(day) }
  has_passed = any day: Date { @works_on(day) and day < today }
  @last_day.day_number() - @first_day.day_number() + 1 <= 180 and has_a_day and not has_passed
}

spec fn NewCampaign.is_piece(self, work: Work, campaign_id: Text) -> Bool {
  plan = work.plan
  (plan.title, plan.operator_id, plan.area_id) == (@name, @operator_id, @area_id)
    and (plan.points, plan.days_earlier, plan.days_later) == (@points, @days_earlier, @days_later)
    and plan.campaign_id == campaign_id
    and @works_on(plan.day)
    and not work.is_canceled
}

// The days that it works on, in order.
fn NewCampaign.days(self, today: Date) -> List<Date> {
  claim succeeds == @has_fair_days(today)
  claim if succeeds {
    result.all_distinct(day => day) and every day: Date { result.has(day) == @works_on(day) }
  }

  span = campaign_days.span(@first_day, @last_day) else fail calls.invalid(
    "Choose a last day that makes the campaign 1 to {campaign_days.max_span} days long.",
    field: "last_day",
  )

  days = span.filter(day => not @left_out.has(day))
  first = days.first() else fail calls.invalid("Leave at least one day in.")
  if first < today {
    fail calls.invalid("{words.day_with_year(first)} has already passed.", field: "first_day")
  }

  days
}

// What to tell someone whose campaign would take held room.
export query warnings(user: User, db: State, now: Now, entered: NewCampaign) -> List<Warning> {
  today = time.date(now)
  added = entered.days(today).map(day => Replacement { was: none, now: entered.plan_on(day, none) })
  held_room.warnings_for(db, user, load_changes.of(db, user, added), today)
}

export mutation add(
  user: User,
  edit db: State,
  edit tx: Tx,
  entered: NewCampaign,
  confirmed: List<Hold> = [],
) -> Text {
  claim if succeeds and rules.has_one_piece_a_day(old db) { rules.has_one_piece_a_day(db) }
  claim if succeeds { db.adds_up(old db) }
  claim if succeeds { entered.has_fair_days(time.date(old tx.now)) }
  claim if succeeds {
    held_room.takes_only(old db, db, time.date(old tx.now), confirmed)
  }

  claim if succeeds {
    (old db).campaigns.row(result) is none
      and db.campaigns.row(result)
        == Campaign { name: entered.name, operator_id: entered.operator_id }
  }

  // Rule 18 in NOTES.md: each of its days gets a piece, and no other work is added or changed.
  claim if succeeds {
    every day: Date {
      if entered.works_on(day) {
        any id: Text {
          db.work.row(id) is some(work) and entered.is_piece(work, result) and work.plan.day == day
        }
      }
    }
  }

  claim if succeeds {
    every id: Text {
      identical(db.work.row(id), (old db).work.row(id))
        or ((old db).work.row(id) is none
          and db.work.row(id) is some(work)
          and entered.is_piece(work, result))
    }
  }

  today = time.date(tx.now)
  plans.check_choices(db, entered.plan_on(entered.first_day, none))
  id = tx.new_id()
  if db.campaigns.has(id) or db.work.count_by(it => it.campaign, id) > 0 {
    panic("a new id isn't in use")
  }

  save(edit db, id, Campaign { name: entered.name, operator_id: entered.operator_id })
  (days, stamp) = (entered.days(today), access.stamp(tx))
  ids = new_work_ids(db, edit tx, days.size)
  pieces = List.filled_by(days.size, i => (copy ids[i], Work(entered.plan_on(days[i], id), stamp)))
  prove every other: Text { db.work.row(other)?.plan.campaign_id != id }
  prove pieces.all_distinct(piece => piece.1.plan.day)
  plans.save_all(edit db, user, pieces, today, confirmed)
  id
}

fn new_work_ids(db: State, edit tx: Tx, count: Size) -> List<Text> {
  claim result.size == count and result.all_distinct(id => id)
  claim every id in result { db.work.row(id) is none }

  var ids = List<Text>()
  for _ in 0..count {
    id = tx.new_id()
    if db.work.has(id) or ids.has(id) { panic("a new id isn't in use") }
    ids.push(id)
  }

  ids
}

// Its pieces keep their titles.
export mutation rename(user: User, edit db: State, id: Text, change: Edit<Name>) -> Name {
  claim identical(db.work, old db.work)

  was = access.campaign(db, user, id)
  name = change.over(was.name)
  save(edit db, id, Campaign { ..was, name })
  name
}

fn save(edit db: State, id: Str, take campaign: Campaign) {
  // The proof of `State.rules` needs this.
  claim if succeeds and (old db).campaigns.row(id)?.name != campaign.name {
    rules.is_only_campaign_named(db, id, campaign)
  }

  was = db.campaigns.get(id)?.name
  texts.check_name(:campaign, campaign.name, was, () => other_names(db, id, campaign.operator_id))
  db.campaigns.put(id, campaign)
}

// Two operators can each have a campaign with the same name.
fn other_names(db: State, id: Str, operator_id: Str) -> List<Name> {
  db.campaigns.all().to_list().filter_map(((other_id, it)) => {
    if other_id != id and it.operator_id == operator_id { it.name } else { none }
  })
}
