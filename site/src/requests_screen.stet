// The log of requests, to look up what an operator was asked and what they said.
import fields
import time { Date }
import extra/data_table
import ../../share/words
import ../../src/request_log { LoggedRequest }
import ../../src/work { Outcome }
import ./layout { Heading, Shell }

data Row {
  id: Text,
  work_id: Text,
  title: Text,
  note: Text,
  operator: Text,
  area: Text,
  from: Date,
  to: Date,
  asked_at: Moment,

  // The columns sort by the dates, and a search has to find their words too. It looks in fields,
  // and not in what's drawn. So these have the arrow, the comma and "by", or a cell's text that was
  // pasted into the search would find nothing.
  written_from: Text,
  written_to: Text,
  written_asked_at: Text,
  written_asker: Text,
  answer: Text,  // The filter has a choice for each of these, so it leaves out an offer's day.
  full_answer: Text,
}

Row is fields.Fields

fn Row.new(request: LoggedRequest) -> Row {
  Row {
    id: "{request.work_id} {request.asked_at}",
    work_id: request.work_id,
    title: request.title,
    note: request.note,
    operator: request.operator,
    area: request.area,
    from: request.move.from,
    to: request.move.to,
    asked_at: request.asked_at,
    written_from: "{words.day_with_year(request.move.from)} →",
    written_to: words.day_with_year(request.move.to),
    written_asked_at: "{words.day_with_year(time.date(request.asked_at))},",
    written_asker: "by {request.asker}",
    answer: answer(request.outcome),
    full_answer: full_answer(request.outcome),
  }
}

table answer(outcome: Outcome?) -> Str {
  none               => "Waiting"
  some(:agreed)      => "Agreed"
  some(:refused)     => "Refused"
  some(:cannot_move) => "Can't move"
  some(:withdrawn)   => "Withdrawn"
  some(:offered(_))  => "Offered another day"
}

fn full_answer(outcome: Outcome?) -> Text {
  if outcome is some(:offered(day)) { return "Offered {words.day_with_year(day)}" }
  answer(outcome)
}

view RequestsScreen() at "/requests" in Shell {
  live log = await Server.request_log.list()
  live columns = [
    data_table.column("title", "Work", also_shows: ["note"]),
    data_table.column("operator", "Operator", filter: true, cell_class: "wraps"),
    data_table.column("area", "Area", filter: true, cell_class: "wraps"),
    data_table.column("from", "Move", cell_class: "wraps", also_shows: [
      "to", "written_from", "written_to",
    ]),
    data_table.column("asked_at", "Asked", cell_class: "wraps", also_shows: [
      "written_asked_at", "written_asker",
    ]),
    data_table.column("answer", "Answer", filter: true, also_shows: ["full_answer"]),
  ]
  live table = data_table.table(@log.map(it => Row(it)), row => row.id, @columns)

  <Heading
    title="Requests"
    detail="What was asked and what was said, for work from 90 days ago on."
  />

  // `in-pane` is data_table's own class, which turns the rows into cards whenever the table is
  // narrow, as it is beside the menu in a small window. Without it, only a phone gets cards.
  <data_table.DataTable
    table={@table}
    label="Requests"
    class="in-pane"
    empty="No requests have been recorded."
  >
    view cell(row, field) {
      match field {
        "title" => {
          <div class="noted">
            <a href="/work/{row.work_id}">{row.title}</a>
            if not row.note.is_blank() { <small class="muted">{row.note}</small> }
          </div>
        }
        "from" => <Phrases first={row.written_from} second={row.written_to}/>
        "asked_at" => <Phrases first={row.written_asked_at} second={row.written_asker}/>
        "answer" => <span class="badge" data-status={row.answer}>{row.full_answer}</span>
        else => "{@table.cell_text(row, field)}"
      }
    }
  </data_table.DataTable>
}

// If these don't fit on one line, it breaks between them before it breaks inside a day.
view Phrases(first: Str, second: Str) {
  <span class="phrases"><span>{first}</span>" "<span>{second}</span></span>
}
