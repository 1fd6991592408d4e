// A campaign is one vessel, working for many days. Each of its days is an ordinary piece of work.
import calls { Edit }
import time { Date }
import server/backend { Now, Tx, User }
import ../share/campaign_days
import ../share/words
import ./access
import ./held_room { Hold, Warning }
import ./load_changes { Replacement }
import ./outlook { DaySummary }
import ./plans { WorkItem }
import ./state { Campaign, State }
import ./texts { Name }
import ./work { Plan, Points, Reach, Work }

pub data ListedCampaign { key id: Text, name: Name, operator_id: Text, operator: Text }

fn listed(db: State, user: User, id: Str, campaign: Campaign) -> ListedCampaign {
  Campaign { name, operator_id } = campaign
  ListedCampaign { id, name, operator_id, operator: access.operator(db, user, operator_id).name }
}

// Every operator's, in order of name.
export query list(user: User, db: State) -> List<ListedCampaign> {
  access.campaigns(db, user).map(((id, campaign)) => listed(db, user, id, campaign))
}

pub data Piece { item: WorkItem, day: DaySummary }
pub data CampaignDetail { campaign: ListedCampaign, pieces: List<Piece>, today: Date }

// The pieces are in order of day, and include those that have passed or been canceled.
export query one(user: User, db: State, now: Now, id: Text) -> CampaignDetail {
  today = time.date(now)
  campaign = listed(db, user, id, access.campaign(db, user, id))
  pieces = access.pieces(db, user, id).map(((work_id, work)) => Piece {
    item: plans.item(db, user, work_id, work),
    day: outlook.summary(db, user, work.plan.area_id, work.plan.day, today),
  })

  CampaignDetail { campaign, pieces, today }
}

pub data NewCampaign {
  name: Name,
  operator_id: Text,
  area_id: Text,
  points: Points,
  days_earlier: Reach = 0,
  days_later: Reach = 0,
  first_day: Date,
  last_day: Date,
  left_out: List<Date> = [],
} where days_earlier + days_later <= 60, "The days earlier and later can add up to 60 at most."

fn NewCampaign.plan_on(self, day: Date, campaign_id: Text?) -> Plan {
  Plan {
    title: @name,
    operator_id: @operator_id,
    area_id: @area_id,
    day,
    points: @points,
    days_earlier: @days_earlier,
    days_later: @days_later,
    campaign_id,
  }
}

// The days that it works on, in order.
fn NewCampaign.days(self, today: Date) -> List<Date> {
  span = campaign_days.span(@first_day, @last_day) else fail calls.invalid(
    "Choose a last day that makes the campaign 1 to {campaign_days.max_span} days long.",
    field: "last_day",
  )

  days = span.filter(day => not @left_out.has(day))
  first = days.first() else fail calls.invalid("Leave at least one day in.")
  if first < today {
    fail calls.invalid("{words.day_with_year(first)} has already passed.", field: "first_day")
  }

  days
}

// What to tell someone whose campaign would take held room.
export query warnings(user: User, db: State, now: Now, entered: NewCampaign) -> List<Warning> {
  today = time.date(now)
  added = entered.days(today).map(day => Replacement { was: none, now: entered.plan_on(day, none) })
  held_room.warnings_for(db, user, load_changes.of(db, user, added), today)
}

export mutation add(
  user: User,
  edit db: State,
  edit tx: Tx,
  entered: NewCampaign,
  confirmed: List<Hold> = [],
) -> Text {
  today = time.date(tx.now)
  plans.check_choices(db, entered.plan_on(entered.first_day, none))
  id = tx.new_id()
  save(edit db, user, id, Campaign { name: entered.name, operator_id: entered.operator_id })
  stamp = access.stamp(tx)
  pieces = entered.days(today).map(day => (tx.new_id(), Work(entered.plan_on(day, id), stamp)))
  plans.save_all(edit db, user, pieces, today, confirmed)
  id
}

// Its pieces keep their titles.
export mutation rename(user: User, edit db: State, id: Text, change: Edit<Name>) -> Name {
  was = access.campaign(db, user, id)
  name = change.over(was.name)
  save(edit db, user, id, Campaign { ..was, name })
  name
}

fn save(edit db: State, user: User, id: Str, take campaign: Campaign) {
  is_taken = access.campaigns(db, user).any(((other_id, other)) => {
    other_id != id
      and other.operator_id == campaign.operator_id
      and texts.are_alike(other.name, campaign.name)
  })

  if is_taken {
    fail calls.invalid("This operator already has a campaign with that name.", field: "name")
  }

  db.campaigns.put(id, campaign)
}
