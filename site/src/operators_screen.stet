// The contact list.
import fields
import icons { Icon }
import extra/data_table
import ../../src/operators { ListedOperator }
import ./contact { MailLink, PhoneLink }
import ./layout { Heading, Shell }
import ./operator_forms { NewOperatorDialog }

data Row { id: Text, name: Text, contact: Text, phone: Text, email: Text }

Row is fields.Fields

fn Row.new(listed: ListedOperator) -> Row {
  details = listed.details
  Row {
    id: listed.id,
    name: details.name,
    contact: details.contact,
    phone: details.phone,
    email: details.email.map(it => "{it}") else "",
  }
}

view OperatorsScreen() at "/operators" in Shell {
  live all_operators = await Server.operators.list()
  live columns = [
    data_table.column("name", "Operator"),
    data_table.column("contact", "Who to ask"),
    data_table.column("phone", "Phone", sortable: false),
    data_table.column("email", "Email", sortable: false),
  ]
  live table = data_table.table(@all_operators.map(it => Row(it)), row => row.id, @columns)
  var is_adding = false

  <Heading title="Operators" detail="Who works in these waters, and how to reach them.">
    <button class="primary" on.click={@is_adding = true}>
      <Icon name={icons.plus}/>"Add operator"
    </button>
  </Heading>
  <data_table.DataTable table={@table} label="Operators" empty="There are no operators yet.">
    view cell(row, field) {
      match field {
        "name" => <a href="/operators/{row.id}">{row.name}</a>
        "phone" => <PhoneLink number={row.phone}/>
        "email" => <MailLink address={row.email}/>
        else => "{@table.cell_text(row, field)}"
      }
    }
  </data_table.DataTable>
  if @is_adding { <NewOperatorDialog on.close={@is_adding = false}/> }
}
