// The dialogs for entering planned work and changing it.
import calls { Edit }
import editing { Draft }
import form_state
import router
import ../../src/areas
import ../../src/campaigns
import ../../src/operators
import ../../src/plans { WorkItem }
import ../../src/work { Plan, Reach }
import ./forms { Field, FormButtons, FormDialog }
import ./room_warning { RoomForm, plan_warning, room_check }

// An operator's own screen passes their id, so that they're already chosen. To repeat some work on
// another day, `like` fills in the whole form.
pub view NewWorkDialog(operator_id: Str = "", like: Plan? = none, on.close) {
  var draft = Draft<Plan>.blank().preset((edit new) => {
    if like is some(plan) { new.set(plan) } else { new.operator_id.set(operator_id) }
  })

  live room = room_check()

  fn add(plan: Plan) {
    saved = await @room.save(
      confirmed => await Server.plans.add(plan, confirmed),
      () => await plan_warning(none, plan),
    )
    if saved is some(id) { router.push("/work/{id}") }
  }

  <FormDialog title="Enter planned work" on.close={on.close()}>
    <RoomForm room={@room} edits={edit @draft} key="new" on.submit={await add(form)}>
      <PlanFields plan={edit @draft}/>
      <FormButtons submit="Add" on.cancel={on.close()}/>
    </RoomForm>
  </FormDialog>
}

pub view EditWorkDialog(item: WorkItem, on.close) {
  var draft = Draft.of(item.plan)
  live room = room_check()

  fn save(change: Edit<Plan>) {
    saved = await @room.save(
      confirmed => await Server.plans.update(item.id, change, confirmed),
      () => await plan_warning(item.id, form_state.typed(change)),
    )
    if saved is not none { on.close() }
  }

  <FormDialog title="Edit the plan" on.close={on.close()}>
    <p class="muted">
      "This is for corrections, and for changes that the operator has made by themselves. To ask them to move, record a request."
    </p>
    <RoomForm room={@room} edits={edit @draft} key={item.id} on.submit={await save(form)}>
      <PlanFields plan={edit @draft}/>
      <FormButtons submit="Save" on.cancel={on.close()}/>
    </RoomForm>
  </FormDialog>
}

view PlanFields(edit plan: Draft<Plan>) {
  <Field
    label="What is the work?"
    placeholder="Piling, turbine A7"
    value={edit @plan.title}
    required
    autofocus
  />
  <OperatorAndArea operator_id={edit @plan.operator_id} area_id={edit @plan.area_id}/>
  <CampaignChoice operator_id={@plan.operator_id.text()} id={edit @plan.campaign_id}/>
  <div class="pair">
    <Field label="Day" type="date" value={edit @plan.day} required/>
    <Field label="Noise points" inputmode="numeric" value={edit @plan.points} required/>
  </div>
  <ReachFields earlier={edit @plan.days_earlier} later={edit @plan.days_later}/>
}

pub view OperatorAndArea(edit operator_id: Draft<Text>, edit area_id: Draft<Text>) {
  live all_operators = Server.operators.list()
  live all_areas = Server.areas.list()

  <div class="pair">
    if @all_operators is some(listed) and @all_areas is some(listed_areas) {
      <Choice
        label="Operator"
        options={listed.map(it => Option { id: it.id, name: it.details.name })}
        if_empty="First add them under Operators."
        id={edit @operator_id}
      />
      <Choice
        label="Sea area"
        options={listed_areas.map(it => Option { id: it.id, name: it.details.name })}
        if_empty="A coordinator has to add one first."
        id={edit @area_id}
      />
    }
  </div>
}

pub view ReachFields(edit earlier: Draft<Reach>, edit later: Draft<Reach>) {
  <div class="pair">
    <Field label="Days it could move earlier" inputmode="numeric" value={edit @earlier} required/>
    <Field label="Days it could move later" inputmode="numeric" value={edit @later} required/>
  </div>
}

// The chosen campaign stays when the operator is changed, so that work never leaves one unnoticed.
view CampaignChoice(operator_id: Str, edit id: Draft<Text?>) {
  live all_campaigns = Server.campaigns.list()

  listed = @all_campaigns else return

  <div class="campaign-choice">
    <label>
      "Campaign"
      <select value={edit @id}>
        <option value="">"None"</option>
        for campaign in listed {
          if campaign.operator_id == operator_id {
            <option value={campaign.id}>{campaign.name}</option>
          } else if campaign.id == @id.text() {
            <option value={campaign.id}>"{campaign.name} ({campaign.operator})"</option>
          }
        }
      </select>
    </label>
  </div>
}

data Option { key id: Text, name: Text }

view Choice(label: Str, options: List<Option>, if_empty: Str, edit id: Draft<Text>) {
  <div>
    <label>
      {label}
      <select value={edit @id} required>
        <option value="">"Choose…"</option>
        for option in options { <option value={option.id}>{option.name}</option> }
      </select>
    </label>
    if options.is_empty() { <small class="warning">{if_empty}</small> }
  </div>
}
