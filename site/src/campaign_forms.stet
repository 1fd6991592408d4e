// The dialogs for entering a campaign and renaming one.
import editing { Draft }
import ../../src/campaigns { ListedCampaign }
import ./forms { Field, FormButtons, FormDialog }

pub view RenameCampaignDialog(campaign: ListedCampaign, on.close) {
  var draft = Draft.of(campaign.name)

  <FormDialog title="Rename {campaign.name}" on.close={on.close()}>
    <form
      edits={edit @draft}
      key={campaign.id}
      on.submit={
        await Server.campaigns.rename(campaign.id, form)
        on.close()
      }
    >
      <Field label="Name" hint="Its pieces keep their titles." value={edit @draft} required autofocus/>
      <FormButtons submit="Save" on.cancel={on.close()}/>
    </form>
  </FormDialog>
}
