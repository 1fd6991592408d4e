// The dialogs for entering a campaign and renaming one.
import calls { CallError }
import editing { Draft }
import router
import time { Date }
import ../../share/campaign_days
import ../../share/refusals
import ../../share/words
import ../../src/campaigns { ListedCampaign, NewCampaign }
import ../../src/held_room { Warning }
import ./forms { Field, FormButtons, FormDialog }
import ./room_warning { WarningDialog, has_just_changed, holds_in }
import ./work_forms { OperatorAndArea, ReachFields }

// An operator's own screen passes their id, so that they're already chosen.
pub view NewCampaignDialog(operator_id: Str = "", on.close) {
  var draft = Draft<NewCampaign>.blank().preset((edit new) => new.operator_id.set(operator_id))
  var warning: List<Warning>? = none

  <FormDialog title="Enter a campaign" on.close={on.close()}>
    <form
      edits={edit @draft}
      key="new campaign"
      on.submit={
        confirmed = holds_in(@warning.take())
        id = await Server.campaigns.add(form, confirmed: confirmed) catch e {
          @warning = await warning_after(e, form)
          return
        }

        router.push("/campaigns/{id}")
      }
    >
      <Field
        label="Name"
        placeholder="Piling, phase 2"
        value={edit @draft.name}
        required
        autofocus
      />
      <OperatorAndArea operator_id={edit @draft.operator_id} area_id={edit @draft.area_id}/>
      <div class="pair">
        <Field label="First day" type="date" value={edit @draft.first_day} required/>
        <Field label="Last day" type="date" value={edit @draft.last_day} required/>
      </div>
      if @draft.first_day.value() is some(first)
          and @draft.last_day.value() is some(last)
          and campaign_days.span(first, last) is some(days) {
        <LeftOutDays days={days} left_out={edit @draft.left_out}/>
      }
      <Field
        label="Noise points a day"
        hint="Each day becomes a piece of work, which can be asked to move by itself."
        inputmode="numeric"
        value={edit @draft.points}
        required
      />
      <ReachFields earlier={edit @draft.days_earlier} later={edit @draft.days_later}/>
      <FormButtons submit="Add" on.cancel={on.close()}/>
      if @warning is some(shown) {
        <WarningDialog warning={shown} on.close={@warning = none}/>
      }
    </form>
  </FormDialog>
}

fn warning_after(error: CallError, entered: NewCampaign) -> List<Warning> {
  if error.code != refusals.takes_held_room { fail error }
  warning = await Server.campaigns.warnings(entered)
  if warning.is_empty() { fail has_just_changed() }
  warning
}

// A calendar, with a column for each day of the week.
view LeftOutDays(days: List<Date>, edit left_out: Draft<List<Date>>) {
  live ticked = @left_out.value() else []
  live count = days.count(day => not @ticked.has(day))

  <fieldset>
    <legend>"Tick any days to leave out"</legend>
    <div class="calendar">
      for day in days key day {
        <label style.grid-column="{day.weekday()}">
          <input
            type="checkbox"
            aria-label="Leave out {words.day(day)}"
            value={day}
            checked={edit @left_out}
          />
          <span class="muted">{words.weekday(day)}</span>
          <span>"{day.day} {words.month(day)}"</span>
        </label>
      }
    </div>
    <small class="muted" role="status">"{@count.with_noun("day", "days")} of work"</small>
  </fieldset>
}

pub view RenameCampaignDialog(campaign: ListedCampaign, on.close) {
  var draft = Draft.of(campaign.name)

  <FormDialog title="Rename {campaign.name}" on.close={on.close()}>
    <form
      edits={edit @draft}
      key={campaign.id}
      on.submit={
        await Server.campaigns.rename(campaign.id, form)
        on.close()
      }
    >
      <Field
        label="Name"
        hint="Its pieces keep their titles."
        value={edit @draft}
        required
        autofocus
      />
      <FormButtons submit="Save" on.cancel={on.close()}/>
    </form>
  </FormDialog>
}
