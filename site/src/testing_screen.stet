// The curators' list of tests to finish and to start. For anyone else its query is refused.
import fields
import locale
import time
import extra/data_table { Query, actions_column, column }
import ../../share/packet { days_of_notice }
import ../../share/wording { seed_count }
import ../../src/lines { ListedLine }
import ../../src/testing
import ./due_date { DueDate }
import ./layout { Shell }
import ./test_forms { TestButtons }

data AgendaRow { code: Text, name: Text, promised: Int, due_on: time.Date }

AgendaRow is fields.Fields

fn AgendaRow.new(line: ListedLine) -> AgendaRow {
  ListedLine { code, name, packet, .. } = line
  AgendaRow { code, name, promised: packet.promised, due_on: packet.germination.due_on() }
}

view TestingScreen(edit page: Int = 1, edit page_size: Int = 25) at "/testing" in Shell {
  live agenda = await Server.testing.agenda(max(@page, 1), Query { page_size: @page_size }.limit())
  live today = await Server.lines.today()
  live query = Query { page: @page, page_size: @page_size }
  live columns = [
    column("name", "Line", sortable: false),
    column("status", "Status", sortable: false, has_data: false),
    column("due_on", "Test due", sortable: false),
    column("promised", "Promised", sortable: false, numeric: true),
    actions_column("Actions", width: 260),
  ]
  live table = data_table.table(
    @agenda.rows.map(line => AgendaRow(line)),
    row => row.code,
    @columns,
    @query,
    server_total: @agenda.total,
    on.query: (@page, @page_size) = (value.page, value.page_size),
  )

  <title>"Testing"</title>
  <header>
    <hgroup>
      <h1>"Testing"</h1>
      <p>
        "Tests under way, and then the lines that are due or will be within {days_of_notice} days. Those with promised seeds come first."
      </p>
    </hgroup>
  </header>
  <data_table.Table table={@table} label="Testing" empty="No test is under way, and none is due.">
    view cell(row, field) {
      line = @agenda.rows.first_where(it => it.code == row.code) else return
      match field {
        "name" => <div class="two-lines">
          <a href="/lines/{row.code}">{row.name}</a><small class="code">{row.code}</small>
        </div>
        "status" => <Status line={line} today={@today}/>
        "due_on" => <DueDate due_on={row.due_on} today={@today}/>
        "promised" => "{row.promised.with_commas()}"
        else => <TestButtons line={line} today={@today}/>
      }
    }
  </data_table.Table>
  <data_table.Footer table={@table}/>
}

view Status(line: ListedLine, today: time.Date) {
  <div class="two-lines">
    if line.running_test is some(running) {
      <span class="badge primary">"Under way"</span>
      <small class="started">
        "{seed_count(running.seeds)}, since {locale.date(running.started_on)}"
      </small>
    } else if line.packet.germination.is_due(today) {
      <span class="badge warning">"Due"</span>
    } else {
      <span class="badge">"Due soon"</span>
    }
  </div>
}
