// The greenhouse's benches, and what's growing on them.
import icons { Icon }
import ../../share/wording { line_label }
import ../../src/account
import ../../src/benches
import ../../src/grow_outs
import ../../src/lines
import ./bench_parts { BenchCard, NewBenchDialog }
import ./gauge { Strip }
import ./grow_out_forms { RescueDialog }
import ./grow_out_table { GrowOutTable }
import ./layout { Shell }

view GreenhouseScreen() at "/greenhouse" in Shell {
  live me = await Server.account.me()
  live all_benches = await Server.benches.list()
  live all_grow_outs = await Server.grow_outs.list()
  live all_lines = await Server.lines.list()
  live neglected = @all_lines.filter(line => {
    line.packet.alive() < line.packet.reserve
      and not @all_grow_outs.any(it => it.line == line.code and not it.is_over)
  })

  live is_manager = @me.duties.has(:run_greenhouse)
  live can_book = @is_manager
    and not @all_lines.is_empty()
    and @all_benches.any(bench => bench.committed < bench.trays)
  var is_adding_bench = false
  var rescued_line: Text? = none  // It's "" until one has been chosen.

  <title>"Greenhouse"</title>
  <header>
    <hgroup>
      <h1>"Greenhouse"</h1>
      <p>"A grow-out holds its trays from when it's booked until it's harvested."</p>
    </hgroup>
    if @is_manager {
      <button on.click={@is_adding_bench = true}><Icon name={icons.plus}/>"Add a bench"</button>
    }
    if @can_book {
      <button class="primary" on.click={@rescued_line = ""}>"Book a grow-out"</button>
    }
  </header>
  if @all_benches.is_empty() { <p class="empty">"There are no benches yet."</p> }
  <ul class="cards">
    for bench in @all_benches { <BenchCard bench={bench} may_resize={@is_manager}/> }
  </ul>
  if not @neglected.is_empty() {
    <section>
      <h2>"Under their reserve, with nothing growing"</h2>
      <ul class="list neglected">
        for line in @neglected {
          <li>
            <div>
              <a href="/lines/{line.code}">{line.name}</a>
              <small>
                "{line.code} · {line.packet.alive()} alive, with a reserve of {line.packet.reserve}"
              </small>
            </div>
            <Strip packet={line.packet}/>
            if @can_book {
              <button
                class="small"
                aria-label="Rescue {line_label(line.name, line.code)}"
                on.click={@rescued_line = line.code}
              >
                "Rescue"
              </button>
            }
          </li>
        }
      </ul>
    </section>
  }
  <section>
    <h2>"Grow-outs"</h2>
    <GrowOutTable all={@all_grow_outs} duties={@me.duties}/>
  </section>

  if @rescued_line is some(code) {
    <RescueDialog all_lines={@all_lines} code={code} on.close={@rescued_line = none}/>
  }
  if @is_adding_bench { <NewBenchDialog on.close={@is_adding_bench = false}/> }
}
