// One operator.
import calls
import router
import widgets/dialog
import ../../src/operators { ListedOperator }
import ./contact { ContactLine }
import ./layout { Heading, Shell }
import ./operator_forms { EditOperatorDialog }

view OperatorScreen(id: Text) at "/operators/{id}" in Shell {
  live operator = await Server.operators.one(id)
  var is_editing = false

  <Heading title={@operator.details.name} detail="Operator">
    <RemoveButton operator={@operator}/>
    <button on.click={@is_editing = true}>"Edit contact"</button>
  </Heading>
  <div class="card stack">
    <ContactLine operator={@operator.details}/>
    if not @operator.details.notes.is_blank() { <p class="note">{@operator.details.notes}</p> }
  </div>
  if @is_editing {
    <EditOperatorDialog listed={@operator} on.close={@is_editing = false}/>
  }
}

view RemoveButton(operator: ListedOperator) {
  live decision = calls.deciding_on(operator)

  <button
    class="ghost"
    on.click={
      if await dialog.confirm(
        "Remove {operator.details.name}?",
        accept: "Remove",
        is_destructive: true,
      ) {
        await Server.operators.remove(@decision.seen)
        router.replace("/operators")
      }
    }
  >
    "Remove operator"
  </button>
}
