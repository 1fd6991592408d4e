// All of the planned work.
import icons { Icon }
import time { Date }
import ../../src/plans
import ./campaign_forms { NewCampaignDialog }
import ./layout { Heading, Shell }
import ./work_forms { NewWorkDialog }
import ./work_table { WorkTable }

view WorkListScreen(edit since: Date? = none) at "/work" in Shell {
  live items = await Server.plans.list(@since)
  var is_adding = false
  var is_adding_campaign = false

  <Heading
    title="Work"
    detail={
      if @since is none {
        "What operators have planned, from today on."
      } else {
        "What operators have planned."
      }
    }
  >
    <label class="inline">"Show from" <input type="date" value={edit @since}/></label>
    <button on.click={@is_adding_campaign = true}>"Enter a campaign"</button>
    <button class="primary" on.click={@is_adding = true}>
      <Icon name={icons.plus}/>"Enter work"
    </button>
  </Heading>
  <WorkTable items={@items}/>
  if @is_adding_campaign {
    <NewCampaignDialog on.close={@is_adding_campaign = false}/>
  }
  if @is_adding { <NewWorkDialog on.close={@is_adding = false}/> }
}
