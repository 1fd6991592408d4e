// The sea areas and their daily allowances.
import calls
import icons { Icon }
import widgets/dialog
import ../../src/account
import ../../src/areas { ListedArea }
import ./area_forms { EditAreaDialog, NewAreaDialog }
import ./layout { Heading, Shell }

view AreasScreen() at "/areas" in Shell {
  live all_areas = await Server.areas.list()
  live is_coordinator = await Server.account.is_coordinator()
  var is_adding = false

  <Heading
    title="Sea areas"
    detail="The coordinator sets how many noise points each area can take in a day."
  >
    if @is_coordinator {
      <button class="primary" on.click={@is_adding = true}>
        <Icon name={icons.plus}/>"Add area"
      </button>
    }
  </Heading>
  if @all_areas.is_empty() { <p class="empty">"There are no sea areas yet."</p> }
  <ul class="list">
    for listed in @all_areas { <AreaRow listed={listed} may_change={@is_coordinator}/> }
  </ul>
  if @is_adding { <NewAreaDialog on.close={@is_adding = false}/> }
}

view AreaRow(listed: ListedArea, may_change: Bool) {
  live name = listed.details.name
  live decision = calls.deciding_on(listed)
  var is_editing = false

  <li tabindex="-1">
    <div>
      <strong>{@name}</strong>
      <small>"{listed.details.allowance.with_noun("point", "points")} a day"</small>
    </div>
    if may_change {
      <button aria-label="Edit {@name}" on.click={@is_editing = true}>"Edit"</button>
      <button
        class="ghost"
        aria-label="Remove {@name}"
        on.click={
          if await dialog.confirm("Remove {@name}?", accept: "Remove", is_destructive: true) {
            await Server.areas.remove(@decision.seen)
          }
        }
      >
        "Remove"
      </button>
    }
    if @is_editing {
      <EditAreaDialog listed={listed} on.close={@is_editing = false}/>
    }
  </li>
}
