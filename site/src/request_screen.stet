// One request, with its gauge and its history.
import locale
import ../../share/packet { last_seeds, trays_for }
import ../../share/wording { line_label, seed_count, tray_count }
import ../../src/history_words { ShownEvent }
import ../../src/reading
import ./gauge { Gauge }
import ./layout { Shell }
import ./request_actions { RequestActions }
import ./stages { StageBadge, StepTrack }

view RequestScreen(lab: Text, number: Int) at "/requests/{lab}/{number}" in Shell {
  live detail = await Server.reading.one(lab, number)
  live next_people = await Server.reading.next_people(lab, number)
  live recipients = await Server.reading.recipients(lab, number)
  live summary = @detail.summary

  <title>"Request {@summary.reference}"</title>
  <header>
    <hgroup>
      <h1>"{seed_count(@summary.seeds)} of {line_label(@summary.line_name, @summary.line)}"</h1>
      <p>"{@summary.reference} · {@summary.requester} · {@summary.lab_name}"</p>
    </hgroup>
    <StageBadge summary={@summary}/>
  </header>
  <div class="panels">
    <div class="card stack instrument">
      if @summary.stage.is_open {
        <Gauge packet={@detail.packet} ahead={@detail.ahead} seeds={@summary.seeds}/>
      } else {
        <Gauge packet={@detail.packet} ahead={@detail.packet.promised}/>
        <p class="muted summary">"This is the packet as it is today."</p>
      }
      <a class="summary" href="/lines/{@summary.line}">"More about {@summary.line}"</a>
    </div>
    <div class="stack">
      <div class="card stack">
        <StepTrack steps={@detail.steps} stage={@summary.stage}/>
        if @detail.reason is some(reason) {
          <p class="alert warning reason">
            <span><strong>"Why it needs the greenhouse. "</strong>{reason}</span>
          </p>
        }
        if @summary.stage.is_open and @detail.terms.depth is :into_last_seeds {
          <p class="alert danger too-deep">
            "This would take the line's last {last_seeds} living seeds, so it can't go ahead until it's made smaller or the packet recovers."
          </p>
        }
        if @summary.stage is :awaiting_test {
          <p class="alert warning awaiting-test">
            "Its approvals stand. It can ship once the line has a current germination test, and none under way."
          </p>
        }
        if @detail.reason_to_wait is some(reason) {
          <p class="alert warning ships-later">{reason}</p>
        }
        if @detail.lacks_room {
          <p class="alert warning no-room">
            "No bench has {tray_count(trays_for(@summary.seeds))} free, so this waits until one does, or until it's made smaller."
          </p>
        }
        if @next_people is some(names) { <WaitingFor names={names}/> }
        <RequestActions detail={@detail} recipients={@recipients}/>
      </div>
      if @detail.purpose is some(purpose) {
        <section>
          <h2>"What it's for"</h2>
          <p class="prose">{purpose}</p>
        </section>
      }
      <History events={@detail.history}/>
    </div>
  </div>
}

view WaitingFor(names: List<Text>) {
  if names.is_empty() {
    <p class="alert warning waiting-for">
      "Nobody can take this step. Ask the admin to give someone the role, bearing in mind that nobody gives two of a request's approvals, or approves or ships their own. It stays their own if they asked for it or changed its quantity."
    </p>
  } else {
    <p class="muted waiting-for">"Waiting for {locale.list(names, :disjunction)}."</p>
  }
}

view History(events: List<ShownEvent>) {
  <section>
    <h2>"History"</h2>
    <ol class="history">
      for i, happened in events key i {
        <li class.automatic={happened.by is none}>
          <p class="prose">{happened.text}</p>
          <small>"{happened.by else "The vault"} · {locale.date_time(happened.at)}"</small>
        </li>
      }
    </ol>
  </section>
}
