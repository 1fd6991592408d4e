// The sea areas and their daily allowances.
import ../../src/areas
import ./layout { Shell }

view AreasScreen() at "/" in Shell {
  live listed = await Server.areas.list()

  <title>"Sea areas"</title>
  <h1>"Sea areas"</h1>
  if @listed.is_empty() { <p class="empty">"There are no sea areas yet."</p> }
  <ul class="list">
    for row in @listed {
      <li>"{row.details.name}: {row.details.allowance} points a day"</li>
    }
  </ul>
}
