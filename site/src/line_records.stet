// A line's germination tests, and its ledger.
import locale
import ../../src/ledger { ShownEntry }
import ../../src/test_results { ListedTest }

pub view Tests(tests: List<ListedTest>, children: view()) {
  live latest = tests.first_where(it => not it.is_struck_out)

  <section>
    <h2>"Germination tests"</h2>
    <ul class="list tests">
      for listed in tests {
        result = listed.germination
        <li class.struck-out={listed.is_struck_out}>
          <div>
            {locale.date(result.tested_on)}
            <small>"{result.sprouted} of {result.sown} sprouted"</small>
          </div>
          if listed.is_struck_out { <span class="badge">"Struck out"</span> }
          if listed == @latest { <span class="badge primary">"Latest"</span> }
          <span class="figure">"{result.percent()}%"</span>
        </li>
      }
    </ul>
    children()
  </section>
}

pub view Ledger(entries: List<ShownEntry>) {
  <section>
    <h2>"Ledger"</h2>
    <p class="muted">"Each figure is the number of seeds counted afterward."</p>
    <ul class="list ledger">
      for i, entry in entries key i {
        <li>
          <div>
            <span class="prose">{entry.text}</span>
            <small>"{entry.by} · {locale.date_time(entry.at)}"</small>
          </div>
          <span class="figure">{entry.counted.with_commas()}</span>
        </li>
      }
    </ul>
  </section>
}
