// One request, with its gauge and its history.
import locale
import ../../src/history { ShownEvent }
import ../../src/reading
import ./gauge { Gauge }
import ./layout { Shell }

view RequestScreen(lab: Text, number: Int) at "/requests/{lab}/{number}" in Shell {
  live detail = await Server.reading.one(lab, number)
  live summary = @detail.summary

  <title>"Request {@summary.reference}"</title>
  <header>
    <hgroup>
      <h1>"{@summary.seeds.with_noun("seed", "seeds")} of {@summary.line_name}"</h1>
      <p>"{@summary.reference} · {@summary.requester} · {@summary.lab_name}"</p>
    </hgroup>
  </header>
  <div class="panels">
    <div class="card stack instrument">
      <Gauge packet={@detail.packet} ahead={@detail.packet.promised} seeds={@summary.seeds}/>
      <a class="summary" href="/lines/{@summary.line}">"More about {@summary.line}"</a>
    </div>
    <div class="stack">
      <section>
        <h2>"What it's for"</h2>
        <p class="prose">{@detail.purpose}</p>
      </section>
      <History events={@detail.history}/>
    </div>
  </div>
}

view History(events: List<ShownEvent>) {
  <section>
    <h2>"History"</h2>
    <ol class="history">
      for i, happened in events key i {
        <li class.automatic={happened.by is none}>
          <p class="prose">{happened.text}</p>
          <small>"{happened.by else "The vault"} · {locale.date_time(happened.at)}"</small>
        </li>
      }
    </ol>
  </section>
}
