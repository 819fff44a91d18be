// Every request that the user may see.
import locale
import extra/data_table { DataTable, FilterOption, column }
import ../../src/reading
import ../../src/standing { Stage }
import ./addresses { request_address }
import ./layout { Shell }
import ./stages { StageBadge }

view RequestsScreen() at "/requests" in Shell {
  live visible = await Server.reading.list()
  live columns = [
    column("line_name", "Request", also_shows: ["reference", "line"]),
    column("requester", "Requester"),
    column("lab_name", "Lab", filter: true),
    column("seeds", "Seeds", numeric: true),
    column("stage", "Stage", filter: true, options: Stage.all.map(it => FilterOption {
      value: it.name,
      label: it.title,
    })),
    column("made_at", "Made", searchable: false),
  ]
  live table = data_table.table(@visible, row => row.reference, @columns)

  <title>"Requests"</title>
  <header><h1>"Requests"</h1></header>
  <DataTable table={@table} label="Requests" empty="There are no requests for you to see yet.">
    view cell(row, field) {
      match field {
        "line_name" => <a class="row-link two-lines" href={request_address(row.lab, row.number)}>
          {row.line_name}<small>"{row.reference} · {row.line}"</small>
        </a>
        "stage" => <StageBadge summary={row}/>
        "made_at" => "{locale.moment_date(row.made_at)}"
        else => "{@table.cell_text(row, field)}"
      }
    }
  </DataTable>
}
