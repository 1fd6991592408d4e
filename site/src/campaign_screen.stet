// One campaign: its pieces by day, and where each of those days stands.
import fields
import time { Date }
import extra/data_table
import ../../share/words
import ../../src/campaigns { Piece }
import ./campaign_change_dialog { CampaignChangeDialog, ChangeKind }
import ./campaign_forms { RenameCampaignDialog }
import ./layout { Heading, Shell }
import ./wording

view CampaignScreen(id: Text) at "/campaigns/{id}" in Shell {
  live detail = await Server.campaigns.one(id)
  live campaign = @detail.campaign
  var is_renaming = false
  var changing: ChangeKind? = none

  <Heading title={@campaign.name} detail="Campaign">
    <button class="ghost" on.click={@is_renaming = true}>"Rename"</button>
    <button on.click={@changing = :call_off}>"Call off"</button>
    <button class="primary" on.click={@changing = :slip}>"Slip"</button>
  </Heading>
  <dl class="stats facts">
    <div>
      <dt>"Operator"</dt>
      <dd><a href="/operators/{@campaign.operator_id}">{@campaign.operator}</a></dd>
    </div>
    <div>
      <dt>"Days of work"</dt><dd>"{@detail.pieces.count(it => not it.item.is_canceled)}"</dd>
    </div>
  </dl>
  <PieceTable pieces={@detail.pieces}/>
  if @changing is some(kind) {
    <CampaignChangeDialog
      campaign={@campaign}
      kind={kind}
      today={@detail.today}
      on.close={@changing = none}
    />
  }
  if @is_renaming {
    <RenameCampaignDialog campaign={@campaign} on.close={@is_renaming = false}/>
  }
}

data Row {
  id: Text,
  day: Date,
  written_day: Text,  // The column sorts by `day`, and a search has to find this too.
  title: Text,
  area_id: Text,
  area: Text,
  points: Int,
  status: Text,
  asked_to: Text,
  standing: Text,
  tone: Text,
}

Row is fields.Fields

fn Row.new(piece: Piece) -> Row {
  Piece { item, day } = piece
  Row {
    id: item.id,
    day: day.day,
    written_day: words.day_with_year(day.day),
    title: item.plan.title,
    area_id: day.area_id,
    area: day.area,
    points: item.plan.points,
    status: wording.status(item),
    asked_to: item.request.map(it => " to {words.day(it.to)}") else "",
    standing: wording.standing(day.standing),
    tone: day.standing.name,
  }
}

view PieceTable(pieces: List<Piece>) {
  live columns = [
    data_table.column("day", "Day", also_shows: ["written_day"]),
    data_table.column("title", "Work", cell_class: "wraps"),
    data_table.column("area", "Area", cell_class: "wraps"),
    data_table.column("points", "Points", numeric: true),
    data_table.column("status", "Status", filter: true, cell_class: "wraps", also_shows: [
      "asked_to",
    ]),
    data_table.column("standing", "The day", filter: true),
  ]
  live table =
    data_table.table(pieces.map(it => Row(it)), row => row.id, @columns, default_sort: "day")

  <data_table.DataTable table={@table} label="Pieces" empty="This campaign has no pieces.">
    view cell(row, field) {
      match field {
        "day" => <a href="/days/{row.area_id}/{row.day}">{row.written_day}</a>
        "title" => <a href="/work/{row.id}">{row.title}</a>
        "status" => <span class="badge" data-status={row.status}>"{row.status}{row.asked_to}"</span>
        "standing" => <span class="badge toned tone-{row.tone}">{row.standing}</span>
        else => "{@table.cell_text(row, field)}"
      }
    }
  </data_table.DataTable>
}
