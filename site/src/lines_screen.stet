// The catalog of lines.
import fields
import icons { Icon }
import time
import extra/data_table { DataTable, column }
import ../../src/account
import ../../src/lines { ListedLine }
import ./due_date { DueDate }
import ./forms { FormButtons, FormDialog, NumberField, TestFields }
import ./gauge { Strip }
import ./layout { Field, Shell }

data LineRow {
  code: Text,
  name: Text,
  origin: Text,
  traits: Text,
  counted: Int,
  germination: Int,
  alive: Int,
  promised: Int,
  spare: Int,
  due_on: time.Date,
}

LineRow is fields.Fields

fn LineRow.new(line: ListedLine) -> LineRow {
  ListedLine { code, name, origin, traits, packet, running_test: _ } = line
  LineRow {
    code,
    name,
    origin,
    traits,
    counted: packet.counted,
    germination: packet.germination.percent(),
    alive: packet.alive(),
    promised: packet.promised,
    spare: packet.spare(packet.reserve),
    due_on: packet.germination.due_on(),
  }
}

view LinesScreen() at "/lines" in Shell {
  live me = await Server.account.me()
  live all_lines = await Server.lines.list()
  live today = await Server.lines.today()
  live columns = [
    column("name", "Line", also_shows: ["code", "origin", "traits"]),
    column("gauge", "Packet", sortable: false, has_data: false),
    column("counted", "Counted", numeric: true),
    column("germination", "Germination", numeric: true),
    column("alive", "Likely alive", numeric: true),
    column("promised", "Promised", numeric: true),
    column("spare", "Spare", numeric: true),
    column("due_on", "Test due", searchable: false),
  ]
  live table = data_table.table(
    @all_lines.map(line => LineRow(line)),
    row => row.code,
    @columns,
    default_sort: "due_on",
  )
  var is_adding = false

  <title>"Lines"</title>
  <header>
    <hgroup>
      <h1>"Lines"</h1>
      <p>"Each line is one packet. Its spare seeds can go without touching its reserve."</p>
    </hgroup>
    if @me.duties.has(:curate) {
      <button class="primary" on.click={@is_adding = true}>
        <Icon name={icons.plus}/>"Add a line"
      </button>
    }
  </header>
  <DataTable table={@table} label="Lines" empty="The vault has no lines yet.">
    view cell(row, field) {
      match field {
        "name" => <a class="row-link two-lines" href="/lines/{row.code}">
          {row.name}<small>"{row.code} · {row.origin}"</small>
        </a>
        "gauge" => {
          if @all_lines.first_where(line => line.code == row.code) is some(line) {
            <Strip packet={line.packet}/>
          }
        }
        "germination" => "{row.germination}%"
        "due_on" => <DueDate due_on={row.due_on} today={@today}/>
        else => "{@table.cell_text(row, field)}"
      }
    }
  </DataTable>
  if @is_adding { <NewLineDialog on.close={@is_adding = false}/> }
}

view NewLineDialog(on.close) {
  <FormDialog title="Add a line" on.close={on.close()}>
    <form
      on.submit={
        _ = await Server.lines.add(form)
        on.close()
      }
    >
      <div class="field-row">
        <Field label="Code" name="code" placeholder="HV-0417" required/>
        <Field label="Name" name="name" required/>
      </div>
      <Field label="Origin" name="origin" required/>
      <label>"Traits" <textarea name="traits"></textarea></label>
      <div class="field-row">
        <NumberField label="Seeds counted" name="counted"/>
        <NumberField label="Reserve, in living seeds" name="reserve" value="50"/>
      </div>
      <h3>"Its latest germination test"</h3>
      <TestFields/>
      <FormButtons submit="Add to the vault" on.cancel={on.close()}/>
    </form>
  </FormDialog>
}
