// The coordinator's dialogs for adding a sea area and changing one.
import editing { Draft }
import ../../src/areas { AreaDetails, ListedArea }
import ./forms { Field, FormButtons, FormDialog }

pub view NewAreaDialog(on.close) {
  var draft = Draft<AreaDetails>.blank()

  <FormDialog title="Add a sea area" on.close={on.close()}>
    <form
      edits={edit @draft}
      key="new"
      on.submit={
        _ = await Server.areas.add(form)
        on.close()
      }
    >
      <AreaFields area={edit @draft}/>
      <FormButtons submit="Add" on.cancel={on.close()}/>
    </form>
  </FormDialog>
}

pub view EditAreaDialog(listed: ListedArea, on.close) {
  var draft = Draft.of(listed.details)

  <FormDialog title="Edit {listed.details.name}" on.close={on.close()}>
    <form
      edits={edit @draft}
      key={listed.id}
      on.submit={
        await Server.areas.update(listed.id, form)
        on.close()
      }
    >
      <AreaFields area={edit @draft}/>
      <FormButtons submit="Save" on.cancel={on.close()}/>
    </form>
  </FormDialog>
}

view AreaFields(edit area: Draft<AreaDetails>) {
  <Field label="Name" value={edit @area.name} required autofocus/>
  <Field
    label="Daily allowance"
    hint="Noise points. It applies to every day in this area."
    inputmode="numeric"
    value={edit @area.allowance}
    required
  />
}
