// Slipping a campaign or calling it off: first choose the change, and then see it and save it.
import calls { Seen }
import time { Date }
import widgets/toasts
import ../../share/words
import ../../src/campaign_changes { CampaignChange, Preview, Shift }
import ../../src/campaigns { ListedCampaign }
import ./forms { Field, FormButtons, FormDialog }
import ./room_warning { RoomForm, room_check }
import ./wording

pub table ChangeKind | verb: Str {
  slip               | "Slip"
  call_off           | "Call off"
}

type Distance = Int where 1 <= it <= 60, "Enter a number of days from 1 to 60."
type Direction = later | earlier

// The preview doesn't follow other people's changes. If it did, a slip that someone else had just
// saved would look just the same, and could be entered twice.
data Shown { change: CampaignChange, preview: Preview, is_afresh: Bool }

pub view CampaignChangeDialog(campaign: ListedCampaign, kind: ChangeKind, today: Date, on.close) {
  var shown: Shown? = none
  live room = room_check()

  fn show(change: CampaignChange, is_afresh: Bool = false) {
    preview = await Server.campaign_changes.preview(change) catch e {
      @shown = none
      fail e
    }

    @shown = Shown { change, preview, is_afresh }
  }

  // `days` is optional only so that a blank gets the same reason as 0 or 61. Otherwise the form
  // would stop it first, with "This is required."
  fn show_slip(start: Date, days: Distance?, direction: Direction) {
    count = days else fail calls.invalid("Enter a number of days from 1 to 60.", field: "days")
    shift = Shift(if direction is :earlier { -count } else { count })
    await show(CampaignChange { campaign_id: campaign.id, start, action: :slip(shift) })
  }

  fn show_call_off(start: Date) {
    await show(CampaignChange { campaign_id: campaign.id, start, action: :call_off })
  }

  fn save(change: CampaignChange, preview: Preview) {
    saved = await @room.save(
      confirmed => {
        // allow(unchecked-edit): the preview is a copy of what was shown, which no refresh changes
        await Server.campaign_changes.save(change, Seen.of(preview.pieces), confirmed)
      },
      () => (await Server.campaign_changes.preview(change)).warning,
    ) catch e {
      if e.code != "changed_elsewhere" { fail e }
      return await show(change, is_afresh: true)
    }

    if saved is none { return }
    toasts.show("{pieces(preview)} changed.", kind: :success)
    await on.close()
  }

  <FormDialog title="{kind.verb} {campaign.name}" on.close={on.close()}>
    <RoomForm
      room={@room}
      key={(campaign.id, kind)}
      on.submit={
        if @shown is some(it) { return await save(it.change, it.preview) }

        // allow(unchecked-edit): the form only suggests today's date, and shows no saved value
        match kind {
          :slip => await show_slip(form)
          :call_off => await show_call_off(form)
        }
      }
    >
      <div class="stack" hidden={@shown is not none}>
        <Field
          label="Starting day"
          hint="This covers every piece that's planned on or after it, and isn't canceled."
          name="start"
          type="date"
          value={today}
          required
          autofocus
        />
        if kind is :slip { <SlipFields/> }
      </div>
      if @shown is some(it) {
        <Effects shown={it}/>
        <footer>
          <button class={if kind is :slip { "primary" } else { "danger" }}>
            "{kind.verb} {pieces(it.preview)}"
          </button>
          <button type="button" on.click={@shown = none}>"Back"</button>
          <button type="button" on.click={on.close()}>"Cancel"</button>
        </footer>
      } else {
        <FormButtons submit="Preview" on.cancel={on.close()}/>
      }
    </RoomForm>
  </FormDialog>
}

fn pieces(preview: Preview) -> Text { preview.pieces.size.with_noun("piece", "pieces") }

view SlipFields() {
  <div class="pair">
    // `required` would keep a blank from show_slip, so this only tells a screen reader.
    <Field label="Days" name="days" inputmode="numeric" aria-required="true"/>
    <label>
      "Direction"
      <select name="direction" value="later">
        <option value="later">"Later"</option>
        <option value="earlier">"Earlier"</option>
      </select>
    </label>
  </div>
}

view Effects(shown: Shown) {
  // This takes the focus, so that a second press of Enter doesn't save it unread.
  <div class="stack preview" role="status" tabindex="-1" autofocus>
    if shown.is_afresh {
      <p class="alert warning">
        "Someone has changed these pieces since they were shown, so nothing was saved. Check that this is still needed."
      </p>
    }
    <p><strong>{summary(shown)}</strong></p>
    if shown.preview.overloads.is_empty() {
      <p class="muted">"No overloaded day would change, and none would become overloaded."</p>
    }
    <ul>
      for it in shown.preview.overloads key (it.area_id, it.day) {
        <li class={if it.after.is_over() { "danger" } else { "success" }}>
          "{it.area} on {words.day_with_year(it.day)}: {it.before.total()} → {it.after.total()} of {it.after.allowance}"
        </li>
      }
    </ul>
  </div>
}

fn summary(shown: Shown) -> Text {
  first = shown.preview.pieces.first() else panic("a change to no pieces is refused")
  effect = match shown.change.action {
    :slip(days) if days < 0 => "move {wording.days(-days)} earlier"
    :slip(days) => "move {wording.days(days)} later"
    :call_off => "be canceled"
  }

  "{pieces(shown.preview)} would {effect}, starting with the one on {words.day_with_year(first.day)}."
}
