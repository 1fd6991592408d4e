// Names that read the same, wherever a name has to be the only one of its kind.
import calls { Edit }
import test_tabs { css }
import server/scenarios { TestClient }
import ./account
import ./areas { add_area }
import ./main { play }
import ./operators { add_operator }
import ./people
import ./team { Team, new_team }
import ./campaigns { NewCampaign }

// What may come with a name that's typed in a hurry, or pasted from a mail or a spreadsheet.
table Gap  | text: Str {
  space    | " "
  tab      | "\t"
  no_break | "\u{a0}"
  thin     | "\u{2009}"
}

table Unseen    | text: Str {
  nothing       | ""
  soft_hyphen   | "\u{ad}"
  zero_width    | "\u{200b}"
  left_to_right | "\u{200e}"
  word_joiner   | "\u{2060}"
}

data Spelling { gap: Gap, gaps: Int, unseen: [Unseen; 3], is_padded: Bool, is_upper: Bool }
  where 1 <= gaps <= 3

// Whatever the spelling, this reads as "North Bank".
fn Spelling.write(self) -> Name {
  (pad, gap) = (if @is_padded { @gap.text } else { "" }, @gap.text.repeat(@gaps))
  (first, inner, last) = (@unseen[0].text, @unseen[1].text, @unseen[2].text)
  name: Text = "{first}{pad}Nor{inner}th{gap}{last}{gap}Bank{pad}{last}"
  if @is_upper { name.upper_ascii() } else { name }
}

type Named = area | operator | member

// Gives the name to a new area, operator or member. `login` is only for a member.
fn give_name(admin: TestClient, kind: Named, name: Name, login: Str) {
  match kind {
    :area => _ = add_area(admin, name, 100)
    :operator => _ = add_operator(admin, name)
    :member => admin.send(Server.people.invite(name, "{login}@example.com", :liaison))
  }
}

test "a name is taken however it's spaced, and one that reads differently is free" (
  first: Spelling,
  second: Spelling,
) with scenarios {
  play(() => {
    admin = account.signed_in("admin")
    for kind in Named.all {
      give_name(admin, kind, first.write(), "ann")
      expect give_name(admin, kind, second.write(), "bo") fails e
        and e.kind is :invalid
        and e.message.contains("that name")
      give_name(admin, kind, "Northbank", "cy")
      give_name(admin, kind, "North Bank 2", "di")
      give_name(admin, kind, "Nörth Bank", "ed")
    }
  })
}

const has_mark =
  "This name has an invisible mark that sets the direction of text. Type it again without that."

const is_blank = "Enter a name of up to 100 characters."

test "a liaison can't pass for the coordinator with marks or a blank" with scenarios, test_tabs {
  play(() => {
    team = new_team()
    tab = team.bo.open_tab("/account")
    for (name, reason) in [
      ("\u{202e}aroC\u{202c}", has_mark),
      ("Cora\u{2800}", "Someone on the team already has that name."),
      ("\u{2800}", is_blank),
    ] {
      tab.type("Your name", name)
      tab.click("Change name")
      expect team.bo.send(Server.account.my_name()) == "bo"
      expect tab.texts(css(".field-error, .form-error")) == [reason]
    }

    for name in ["Cora V", "Søren Ødegård", "Zoë"] {
      tab.type("Your name", name)
      tab.click("Change name")
      expect team.bo.send(Server.account.my_name()) == name
    }
  })
}

test "a blank doesn't make a second Dogger Bank" with scenarios {
  play(() => {
    expect add_area(new_team().cora, "Dogger Bank\u{2800}", 100) fails e
      and e.message == "There's already an area with that name."
  })
}
