// The greenhouse's benches, and what's growing on them.
import icons { Icon }
import ../../src/account
import ../../src/benches
import ./bench_parts { BenchCard, NewBenchDialog }
import ./layout { Shell }

view GreenhouseScreen() at "/greenhouse" in Shell {
  live me = await Server.account.me()
  live all_benches = await Server.benches.list()
  live is_manager = @me.duties.has(:run_greenhouse)
  var is_adding_bench = false

  <title>"Greenhouse"</title>
  <header>
    <hgroup>
      <h1>"Greenhouse"</h1>
      <p>"A grow-out holds its trays from when it's booked until it's harvested."</p>
    </hgroup>
    if @is_manager {
      <button on.click={@is_adding_bench = true}><Icon name={icons.plus}/>"Add a bench"</button>
    }
  </header>
  if @all_benches.is_empty() { <p class="empty">"There are no benches yet."</p> }
  <ul class="cards">
    for bench in @all_benches { <BenchCard bench={bench} may_resize={@is_manager}/> }
  </ul>
  if @is_adding_bench { <NewBenchDialog on.close={@is_adding_bench = false}/> }
}
