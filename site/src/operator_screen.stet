// One operator: how to reach them, and what they have planned.
import calls
import icons { Icon }
import router
import widgets/dialog
import ../../src/campaigns
import ../../src/operators { ListedOperator }
import ../../src/plans
import ./campaign_forms { NewCampaignDialog }
import ./contact { ContactCard }
import ./layout { Heading, Shell }
import ./operator_forms { EditOperatorDialog }
import ./work_forms { NewWorkDialog }
import ./work_table { WorkTable }

view OperatorScreen(id: Text) at "/operators/{id}" in Shell {
  live operator = await Server.operators.one(id)
  live items = await Server.plans.of_operator(id)
  live all_campaigns = await Server.campaigns.list()
  live own_campaigns = @all_campaigns.filter(it => it.operator_id == id)
  var is_editing = false
  var is_adding = false
  var is_adding_campaign = false

  <Heading title={@operator.details.name} detail="Operator">
    if @items.is_empty() { <RemoveButton operator={@operator}/> }
    <button on.click={@is_editing = true}>"Edit contact"</button>
    <button on.click={@is_adding_campaign = true}>"Enter a campaign"</button>
    <button class="primary" on.click={@is_adding = true}>
      <Icon name={icons.plus}/>"Enter work"
    </button>
  </Heading>
  <ContactCard operator={@operator.details}/>
  if not @own_campaigns.is_empty() {
    <section>
      <h2>"Their campaigns"</h2>
      <ul class="list campaigns">
        for campaign in @own_campaigns {
          <li><div><a class="title" href="/campaigns/{campaign.id}">{campaign.name}</a></div></li>
        }
      </ul>
    </section>
  }
  <section>
    <h2>"Their work, from today on"</h2>
    <WorkTable items={@items} shows_operator={false}/>
  </section>
  if @is_adding_campaign {
    <NewCampaignDialog operator_id={id} on.close={@is_adding_campaign = false}/>
  }
  if @is_adding {
    <NewWorkDialog operator_id={id} on.close={@is_adding = false}/>
  }
  if @is_editing {
    <EditOperatorDialog listed={@operator} on.close={@is_editing = false}/>
  }
}

view RemoveButton(operator: ListedOperator) {
  live decision = calls.deciding_on(operator)

  <button
    class="ghost"
    on.click={
      if await dialog.confirm(
        "Remove {operator.details.name}?",
        accept: "Remove",
        is_destructive: true,
      ) {
        await Server.operators.remove(@decision.seen)
        router.replace("/operators")
      }
    }
  >
    "Remove operator"
  </button>
}
