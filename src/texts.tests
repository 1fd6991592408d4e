// Names that read the same, wherever a name has to be the only one of its kind.
import calls { Edit }
import test_tabs { css }
import server/scenarios { TestClient }
import ./account
import ./areas { AreaDetails }
import ./campaigns { NewCampaign }
import ./helpers/team { Team, add_area, add_operator, new_team }
import ./main { play }
import ./operators { OperatorDetails }
import ./people

// What may come with a name that's typed in a hurry, or pasted from a mail or a spreadsheet.
table Gap  | text: Str {
  space    | " "
  tab      | "\t"
  no_break | "\u{a0}"
  thin     | "\u{2009}"
  braille  | "\u{2800}"
}

table Unseen    | text: Str {
  nothing       | ""
  soft_hyphen   | "\u{ad}"
  zero_width    | "\u{200b}"
  left_to_right | "\u{200e}"
  word_joiner   | "\u{2060}"
}

data Spelling { gap: Gap, gaps: Int, unseen: [Unseen; 3], is_padded: Bool, is_upper: Bool }
  where 1 <= gaps <= 3

// Whatever the spelling, this reads as "North Bank".
fn Spelling.write(self) -> Name {
  (pad, gap) = (if @is_padded { @gap.text } else { "" }, @gap.text.repeat(@gaps))
  (first, inner, last) = (@unseen[0].text, @unseen[1].text, @unseen[2].text)
  name: Text = "{first}{pad}Nor{inner}th{gap}{last}{gap}Bank{pad}{last}"
  if @is_upper { name.upper_ascii() } else { name }
}

type Named = area | operator | member | campaign

// Gives the name to a new one of that kind. `login` is only for a member.
fn give_name(team: Team, kind: Named, name: Name, login: Str) {
  match kind {
    :area => _ = add_area(team.cora, name, 100)
    :operator => _ = add_operator(team.cora, name)
    :member => team.cora.send(Server.people.invite(name, "{login}@example.com", :liaison))
    :campaign => _ = team.cora.send(Server.campaigns.add(NewCampaign { ..team.survey(), name }))
  }
}

// Renames Dogger Bank, Northwind, Bo or the only campaign.
fn change_name(team: Team, kind: Named, name: Name) {
  match kind {
    :area => {
      was = copy team.cora.send(Server.areas.list())[0]
      change = Edit.of(was.details, AreaDetails { ..was.details, name })
      _ = team.cora.send(Server.areas.update(was.id, change))
    }
    :operator => {
      was = team.bo.send(Server.operators.one(team.northwind)).details
      change = Edit.of(was, OperatorDetails { ..was, name })
      _ = team.bo.send(Server.operators.update(team.northwind, change))
    }
    :member => {
      was = team.bo.send(Server.account.my_name())
      _ = team.bo.send(Server.account.rename(Edit.of(was, name)))
    }
    :campaign => {
      was = copy team.bo.send(Server.campaigns.list())[0]
      _ = team.bo.send(Server.campaigns.rename(was.id, Edit.of(was.name, name)))
    }
  }
}

test "a name is taken however it's spaced, and one that reads differently is free" (
  first: Spelling,
  second: Spelling,
) with scenarios {
  play(() => {
    team = new_team()
    for kind in Named.all {
      give_name(team, kind, first.write(), "al")
      expect give_name(team, kind, second.write(), "bea") fails e
        and e.kind is :invalid
        and e.message.contains("that name")
      give_name(team, kind, "Northbank", "cy")
      give_name(team, kind, "North Bank 2", "di")
      give_name(team, kind, "Nörth Bank", "ed")
    }
  })
}

const has_mark =
  "This name has an invisible mark that sets the direction of text. Type it again without that."

const is_blank = "Enter a name of up to 100 characters."

test "a liaison can't pass for the coordinator with marks or a blank" with scenarios, test_tabs {
  play(() => {
    team = new_team()
    tab = team.bo.open_tab("/account")
    for (name, reason) in [
      ("\u{202e}aroC\u{202c}", has_mark),
      ("Cora\u{2800}", "Someone on the team already has that name."),
      ("\u{2800}", is_blank),
    ] {
      tab.type("Your name", name)
      tab.click("Change name")
      expect team.bo.send(Server.account.my_name()) == "bo"
      expect tab.texts(css(".field-error, .form-error")) == [reason]
    }

    for name in ["Cora V", "Søren Ødegård", "Zoë"] {
      tab.type("Your name", name)
      tab.click("Change name")
      expect team.bo.send(Server.account.my_name()) == name
    }
  })
}

test "a blank doesn't make a second Dogger Bank" with scenarios {
  play(() => {
    expect add_area(new_team().cora, "Dogger Bank\u{2800}", 100) fails e
      and e.message == "There's already an area with that name."
  })
}

test "no kind of space is a name, or frees one that's taken" with scenarios {
  kind = Named.all[each(0..4)]
  play(() => {
    team = new_team()
    give_name(team, kind, "North Bank", "al")
    for gap in Gap.all.map(it => it.text) {
      for name in ["{gap}North Bank", "North{gap}Bank", "North {gap}Bank", "North Bank{gap}"] {
        expect give_name(team, kind, Name(name), "bea") fails e and e.message.contains("that name")
      }

      // The type refuses the other spaces, before anything is sent.
      if Name.of("{gap} {gap}") is some(blank) {
        expect give_name(team, kind, blank, "bea") fails e and e.message == is_blank
      }
    }
  })
}

test "a name with any direction mark is refused, wherever it's given or changed" with scenarios {
  kind = Named.all[each(0..4)]
  play(() => {
    team = new_team()
    _ = team.enter_survey()
    for mark in "\u{202a}\u{202b}\u{202c}\u{202d}\u{202e}\u{2066}\u{2067}\u{2068}\u{2069}".chars {
      for name in ["{mark}Skua", "Sk{mark}ua", "Skua{mark}"] {
        expect give_name(team, kind, Name(name), "al") fails e and e.message == has_mark
        expect change_name(team, kind, Name(name)) fails e and e.message == has_mark
      }
    }

    // The marks' neighbors are fine, and so are scripts that run from right to left.
    for name in ["A\u{2029}\u{202f}B", "C\u{2065}\u{206a}D", "\u{5e0}\u{5e2}\u{5d4}\u{200f}"] {
      change_name(team, kind, Name(name))
    }
  })
}

test "a name that's marked and also taken is refused for its mark" with scenarios {
  play(() => {
    team = new_team()
    _ = team.enter_survey()
    expect change_name(team, :member, "Cora\u{202c}") fails e and e.message == has_mark
    for (kind, name) in [
      (Named.member, "Cora"),
      (:area, "Dogger Bank"),
      (:operator, "Northwind"),
      (:campaign, "Survey"),
    ] {
      expect give_name(team, kind, Name("{name}\u{202c}"), "al") fails e and e.message == has_mark
    }
  })
}

test "a blank counts as a space, even in the middle of a word" with scenarios {
  play(() => {
    team = new_team()
    change_name(team, :member, "Co\u{2800}ra")
    expect team.ann.send(Server.account.rename(Edit.of("ann", "Co ra"))) fails e
      and e.message == "Someone on the team already has that name."
  })
}

test "a refusal points at the field for the name, unless it's a member's" with scenarios {
  play(() => {
    team = new_team()
    for kind in Named.all {
      give_name(team, kind, "Skua", "al")
      for name in ["skua", "Tern\u{202c}", "\u{2800}"] {
        expect give_name(team, kind, Name(name), "bea") fails e
          and e.field == if kind is :member { none } else { some("name") }
      }
    }
  })
}
