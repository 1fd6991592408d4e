// The dialogs for adding an operator to the contact list and changing one.
import editing { Draft }
import router
import ../../src/operators { ListedOperator, OperatorDetails }
import ./forms { Field, FormButtons, FormDialog }

pub view NewOperatorDialog(on.close) {
  var draft = Draft<OperatorDetails>.blank()

  <FormDialog title="Add an operator" on.close={on.close()}>
    <form
      edits={edit @draft}
      key="new"
      on.submit={
        id = await Server.operators.add(form)
        router.push("/operators/{id}")
      }
    >
      <OperatorFields operator={edit @draft}/>
      <FormButtons submit="Add" on.cancel={on.close()}/>
    </form>
  </FormDialog>
}

pub view EditOperatorDialog(listed: ListedOperator, on.close) {
  var draft = Draft.of(listed.details)

  <FormDialog title="Edit {listed.details.name}" on.close={on.close()}>
    <form
      edits={edit @draft}
      key={listed.id}
      on.submit={
        await Server.operators.update(listed.id, form)
        on.close()
      }
    >
      <OperatorFields operator={edit @draft}/>
      <FormButtons submit="Save" on.cancel={on.close()}/>
    </form>
  </FormDialog>
}

view OperatorFields(edit operator: Draft<OperatorDetails>) {
  <Field label="Company" value={edit @operator.name} required autofocus/>
  <Field label="Who to ask" value={edit @operator.contact} autocomplete="off"/>
  <div class="pair">
    <Field label="Phone" type="tel" value={edit @operator.phone} autocomplete="off"/>
    <Field label="Email" type="email" value={edit @operator.email} autocomplete="off"/>
  </div>
  <div>
    <label>
      "Notes"
      <textarea
        value={edit @operator.notes}
        placeholder="When to call, and how much notice they need"
      ></textarea>
    </label>
  </div>
}
