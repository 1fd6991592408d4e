// The dialogs for entering a campaign and renaming one.
import editing { Draft }
import router
import time { Date }
import ../../share/campaign_days
import ../../share/words
import ../../src/campaigns { ListedCampaign, NewCampaign }
import ./forms { Field, FormButtons, FormDialog }
import ./room_warning { RoomForm, room_check }
import ./work_forms { OperatorAndArea, ReachFields }

// An operator's own screen passes their id, so that they're already chosen.
pub view NewCampaignDialog(operator_id: Str = "", on.close) {
  var draft = Draft<NewCampaign>.blank().preset((edit new) => new.operator_id.set(operator_id))
  live room = room_check()

  fn add(entered: NewCampaign) {
    saved = await @room.save(
      confirmed => await Server.campaigns.add(entered, confirmed),
      () => await Server.campaigns.warnings(entered),
    )
    if saved is some(id) { router.push("/campaigns/{id}") }
  }

  <FormDialog title="Enter a campaign" on.close={on.close()}>
    <RoomForm room={@room} edits={edit @draft} key="new campaign" on.submit={await add(form)}>
      <Field
        label="Name"
        placeholder="Piling, phase 2"
        value={edit @draft.name}
        required
        autofocus
      />
      <OperatorAndArea operator_id={edit @draft.operator_id} area_id={edit @draft.area_id}/>
      <div class="pair">
        <Field label="First day" type="date" value={edit @draft.first_day} required/>
        <Field label="Last day" type="date" value={edit @draft.last_day} required/>
      </div>
      if @draft.first_day.value() is some(first)
          and @draft.last_day.value() is some(last)
          and campaign_days.span(first, last) is some(days) {
        <LeftOutDays days={days} left_out={edit @draft.left_out}/>
      }
      <Field
        label="Noise points a day"
        hint="Each day becomes a piece of work, which can be asked to move by itself."
        inputmode="numeric"
        value={edit @draft.points}
        required
      />
      <ReachFields earlier={edit @draft.days_earlier} later={edit @draft.days_later}/>
      <FormButtons submit="Add" on.cancel={on.close()}/>
    </RoomForm>
  </FormDialog>
}

// A calendar, with a column for each day of the week.
view LeftOutDays(days: List<Date>, edit left_out: Draft<List<Date>>) {
  live ticked = @left_out.value() else []
  live count = days.count(day => not @ticked.has(day))

  <fieldset>
    <legend>"Tick any days to leave out"</legend>
    <div class="calendar">
      for day in days key day {
        <label style.grid-column="{day.weekday()}">
          <input
            type="checkbox"
            aria-label="Leave out {words.day(day)}"
            value={day}
            checked={edit @left_out}
          />
          <span class="muted">{words.weekday(day)}</span>
          <span>"{day.day} {words.month(day)}"</span>
        </label>
      }
    </div>
    <small class="muted" role="status">"{@count.with_noun("day", "days")} of work"</small>
  </fieldset>
}

pub view RenameCampaignDialog(campaign: ListedCampaign, on.close) {
  var draft = Draft.of(campaign.name)

  <FormDialog title="Rename {campaign.name}" on.close={on.close()}>
    <form
      edits={edit @draft}
      key={campaign.id}
      on.submit={
        await Server.campaigns.rename(campaign.id, form)
        on.close()
      }
    >
      <Field
        label="Name"
        hint="Its pieces keep their titles."
        value={edit @draft}
        required
        autofocus
      />
      <FormButtons submit="Save" on.cancel={on.close()}/>
    </form>
  </FormDialog>
}
