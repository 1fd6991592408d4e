// A table of work, to search, filter and sort.
import fields
import time { Date }
import extra/data_table
import ../../share/words
import ../../src/plans { WorkItem }
import ./wording

data Row {
  id: Text,
  day: Date,
  written_day: Text,  // The column sorts by `day`, and a search has to find this too.
  title: Text,
  operator: Text,
  area: Text,
  points: Int,
  reach: Text,
  status: Text,
}

Row is fields.Fields

fn Row.new(item: WorkItem) -> Row {
  Row {
    id: item.id,
    day: item.plan.day,
    written_day: words.day_with_year(item.plan.day),
    title: item.plan.title,
    operator: item.operator,
    area: item.area,
    points: item.plan.points,
    reach: wording.reach(item.plan),
    status: wording.status(item),
  }
}

pub view WorkTable(items: List<WorkItem>, shows_operator: Bool = true) {
  live columns = [
    data_table.column("title", "Work", cell_class: "wraps"),
    data_table.column("day", "Day", also_shows: ["written_day"]),
    data_table.column(
      "operator",
      "Operator",
      filter: shows_operator,
      hidden: not shows_operator,
      cell_class: "wraps",
    ),
    data_table.column("area", "Area", filter: true, cell_class: "wraps"),
    data_table.column("points", "Points", numeric: true),
    data_table.column("reach", "Could move", sortable: false, cell_class: "wraps"),
    data_table.column("status", "Status", filter: true),
  ]
  live table =
    data_table.table(items.map(it => Row(it)), row => row.id, @columns, default_sort: "day")

  <data_table.DataTable table={@table} label="Work" empty="No work is planned.">
    view cell(row, field) {
      match field {
        "title" => <a href="/work/{row.id}">{row.title}</a>
        "day" => "{row.written_day}"
        "status" => <span class="badge" data-status={row.status}>{row.status}</span>
        else => "{@table.cell_text(row, field)}"
      }
    }
  </data_table.DataTable>
}
