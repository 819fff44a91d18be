// The table of grow-outs, with each one's next step.
import fields
import locale
import extra/data_table { DataTable, actions_column, column }
import ../../share/wording { reference, seed_count, tray_count }
import ../../src/access { Duty }
import ../../src/grow_outs { ListedGrowOut }
import ../../src/rows { Growth }
import ./addresses { request_address }
import ./grow_out_forms { GiveUpDialog, HarvestDialog, SowDialog, StockDialog }

data GrowOutRow {
  number: Int,
  line: Text,
  line_name: Text,
  bench: Text,
  state: Text,
  since: Moment,
}

GrowOutRow is fields.Fields

fn GrowOutRow.new(grow_out: ListedGrowOut) -> GrowOutRow {
  ListedGrowOut { number, line, line_name, bench, since, growth, .. } = grow_out
  GrowOutRow { number, line, line_name, bench, state: look(growth).0, since }
}

// A badge's words and its tone.
fn look(growth: Growth) -> (Text, Literal) {
  match growth {
    :booked => ("Booked", "hue-1")
    :sown(_) => ("Growing", "success")
    :harvested(_) => ("Harvested", "warning")
    :stocked(_) => ("In stock", "")
    :canceled => ("Canceled", "")
    :given_up(_) => ("Given up", "danger")
  }
}

fn particulars(grow_out: ListedGrowOut) -> Text {
  match grow_out.growth {
    :stocked(seeds) if grow_out.ended_harvest is some(harvest) =>
      "{seeds} of the {harvest.seeds} harvested"
    :given_up(why) if grow_out.ended_harvest is some(harvest) =>
      "{harvest.by} gave up a harvest of {harvest.seeds}: {why}"
    :booked | :canceled => ""
    :sown(seeds) | :harvested(seeds) | :stocked(seeds) => seed_count(seeds)
    :given_up(why) => why
  }
}

pub view GrowOutTable(all: List<ListedGrowOut>, duties: List<Duty>) {
  live columns = [
    column("line_name", "Line", also_shows: ["line"]),
    column("bench", "Bench", filter: true),
    column("state", "State", filter: true),
    column("since", "Since", searchable: false),
    actions_column("Actions", width: 200),
  ]
  live table = data_table.table(all.map(it => GrowOutRow(it)), row => "{row.number}", @columns)

  <DataTable table={@table} label="Grow-outs" empty="Nothing has been booked yet.">
    view cell(row, field) {
      grow_out = all.first_where(it => it.number == row.number) else return
      match field {
        "line_name" => <LineCell grow_out={grow_out}/>
        "bench" => <div class="two-lines">
          {row.bench}<small>{tray_count(grow_out.trays)}</small>
        </div>
        "state" => <div class="prose">
          <span class="badge {look(grow_out.growth).1}">{row.state}</span>" "
          <small class="muted">{particulars(grow_out)}</small>
        </div>
        "since" => "{locale.moment_date(row.since)}"
        else => <GrowOutButtons grow_out={grow_out} duties={duties}/>
      }
    }
  </DataTable>
}

view LineCell(grow_out: ListedGrowOut) {
  <div class="two-lines">
    <a href="/lines/{grow_out.line}">{grow_out.line_name}</a>
    <small>
      "{grow_out.line} · "
      if grow_out.request is some((lab, number)) {
        "For " <a href={request_address(lab, number)}>{reference((lab, number))}</a>
      } else {
        "A rescue"
      }
    </small>
  </div>
}

type Chore = sow | harvest | stock(harvested: Int) | give_up

pub view GrowOutButtons(grow_out: ListedGrowOut, duties: List<Duty>) {
  live is_manager = duties.has(:run_greenhouse)
  live name = "grow-out {grow_out.number}"
  var chore: Chore? = none

  <div class="row cell-buttons">
    match grow_out.growth {
      _ if grow_out.obstacle is some(obstacle) => <small class="muted">{obstacle}</small>
      :booked if @is_manager => <button
        class="small"
        aria-label="Sow {@name}"
        on.click={@chore = :sow}
      >
        "Sow"
      </button>
      :sown(_) if @is_manager => <button
        class="small"
        aria-label="Harvest {@name}"
        on.click={@chore = :harvest}
      >
        "Harvest"
      </button>
      :harvested(seeds) if duties.has(:curate) => <button
        class="small"
        aria-label="Stock {@name}"
        on.click={@chore = :stock(seeds)}
      >
        "Stock"
      </button>
      else => {}
    }
    if grow_out.may_give_up {
      <button class="small ghost" aria-label="Give up {@name}" on.click={@chore = :give_up}>
        "Give up"
      </button>
    }
  </div>
  match @chore {
    some(:sow) => <SowDialog grow_out={grow_out} on.close={@chore = none}/>
    some(:harvest) => <HarvestDialog grow_out={grow_out} on.close={@chore = none}/>
    some(:stock(harvested)) => <StockDialog
      grow_out={grow_out}
      harvested={harvested}
      on.close={@chore = none}
    />
    some(:give_up) => <GiveUpDialog grow_out={grow_out} on.close={@chore = none}/>
    none => {}
  }
}
