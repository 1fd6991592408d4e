// A realistic fortnight, for the tests that read the screens back and for taking pictures of them.
import calls { Seen }
import email { Email }
import ../operators { OperatorDetails }
import ../plans
import ../requests
import ../texts { Line, Name }
import ../work { Plan, Points, Reach }
import ./team { Team, add_area, march, new_team }

// This leaves four days overloaded:
// - Dogger Bank on 4 March has 135 of 100, and nothing has been asked.
// - Dogger Bank on 9 March has 120 of 100, and Ann has asked for 50 to move to 10 March.
// - Moray Firth on 6 March has 85 of 60, and the only move that fits has been refused.
// - Southern Bight on 11 March has 95 of 80, and nothing has been asked.
pub fn busy_team() -> Team {
  team = new_team()
  (dogger, moray) = (team.dogger, add_area(team.cora, "Moray Firth", 60))
  bight = add_area(team.cora, "Southern Bight", 80)
  tern = add_contact(team, "Tern Cables", "Lars de Wit", "+44 1632 960417", "lars@tern.example")
  skua =
    add_contact(team, "Skua Geophysics", "Ingrid Haugen", "+44 1632 960882", "ingrid@skua.example")

  _ = enter(team, "Piling, turbine A6", team.northwind, dogger, 2, 65, 0)
  _ = enter(team, "Piling, turbine A7", team.northwind, dogger, 4, 65, 1)
  _ = enter(team, "Seismic survey, line 12", skua, dogger, 4, 45, 3)
  _ = enter(team, "Cable trenching", tern, dogger, 4, 25, 2)
  _ = enter(team, "Rock placement", tern, dogger, 5, 60, 0)
  _ = enter(team, "Piling, turbine A8", team.northwind, dogger, 9, 70, 0)
  line_13 = enter(team, "Seismic survey, line 13", skua, dogger, 9, 50, 2)
  _ = enter(team, "Boulder clearance", tern, dogger, 10, 20, 0)
  _ = enter(team, "Piling, turbine A9", team.northwind, dogger, 12, 65, 1)
  _ = enter(team, "Ordnance clearance", tern, moray, 6, 50, 0)
  profiling = enter(team, "Sub-bottom profiling", skua, moray, 6, 35, 1)
  _ = enter(team, "Anchor piling", team.northwind, moray, 5, 40, 0)
  _ = enter(team, "Substation pin piles", team.northwind, bight, 11, 55, 2)
  _ = enter(team, "Landfall drilling", tern, bight, 11, 40, 0)
  _ = enter(team, "Route survey", skua, bight, 3, 30, 2)

  team.ask(line_13, 10)
  team.ask(profiling, 7)
  note = "The vessel goes back to port that night."
  team.bo.send(Server.requests.close(Seen.of(team.item(profiling)), :refused, note))
  team
}

fn add_contact(team: Team, name: Name, contact: Line, phone: Line, address: Str) -> Text {
  details = OperatorDetails {
    name,
    contact,
    phone,
    email: Email.read(address),
    notes: "Best reached before 10:00.",
  }

  team.ann.send(Server.operators.add(details))
}

fn enter(
  team: Team,
  title: Name,
  operator_id: Str,
  area_id: Str,
  day: Int,
  points: Points,
  reach: Reach,
) -> Text {
  plan = Plan {
    title,
    operator_id,
    area_id,
    day: march(day),
    points,
    days_earlier: reach,
    days_later: reach,
  }

  team.ann.send(Server.plans.add(plan))
}
