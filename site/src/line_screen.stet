// One line, with its gauge.
import locale
import time
import ../../share/packet { Packet, Seeds, last_seeds }
import ../../share/wording { seed_count }
import ../../src/account
import ../../src/ledger
import ../../src/lines { ListedLine }
import ../../src/reading { Card }
import ./addresses { request_address }
import ./curation { CuratorTools }
import ./gauge { Gauge }
import ./layout { Shell }
import ./line_records { Ledger, Tests }
import ./request_form { RequestForm }
import ./stages { StageBadge }
import ./test_forms { StrikeOutButton, TestButtons }

view LineScreen(code: Text) at "/lines/{code}" in Shell {
  live line = await Server.lines.one(code)
  live me = await Server.account.me()
  live records = await Server.ledger.of_line(code)
  live open = await Server.reading.open_requests()
  live today = await Server.lines.today()
  var seeds: Seeds? = none

  <title>{@line.name}</title>
  <header>
    <hgroup>
      <h1>{@line.name}</h1>
      <p>"{code} · {@line.origin}"</p>
    </hgroup>
    if @me.duties.has(:curate) { <CuratorTools line={@line}/> }
  </header>
  <div class="panels">
    <div class="card stack instrument">
      <Gauge packet={@line.packet} ahead={@line.packet.promised} seeds={@seeds else 0}/>
      <PacketSummary packet={@line.packet}/>
    </div>
    <div class="stack">
      if not @line.traits.is_blank() { <p class="prose">{@line.traits}</p> }
      <TestingStatus line={@line} today={@today} is_curator={@me.duties.has(:curate)}/>
      if @me.lab is not none and @line.packet.spare(last_seeds) > 0 {
        <RequestForm code={code} packet={@line.packet} seeds={edit @seeds}/>
      }
      <OpenRequests cards={@open.filter(card => card.summary.line == code)}/>
      <Tests tests={@records.tests}>
        if @me.duties.has(:curate) { <StrikeOutButton line={@line} records={@records}/> }
      </Tests>
      if @records.entries is some(entries) { <Ledger entries={entries}/> }
    </div>
  </div>
}

view PacketSummary(packet: Packet) {
  live latest = packet.germination
  live (spare, most) = (packet.spare(packet.reserve), packet.spare(last_seeds))

  <p class="muted summary">
    "{@latest.sprouted} of {@latest.sown} sprouted on {locale.date(@latest.tested_on)}. "
    if @spare > 0 {
      "Up to {seed_count(@spare)} can go without touching the reserve."
    } else if @most > 0 {
      "Any request dips into the reserve, and {@most} is the most that can go."
    } else {
      "No seed can go until the line has been regrown."
    }
  </p>
}

view TestingStatus(line: ListedLine, today: time.Date, is_curator: Bool) {
  live due_on = line.packet.germination.due_on()

  <section class="stack testing">
    <h2>"Testing"</h2>
    if line.running_test is some(running) {
      <p class="alert primary under-way">
        "A test of {seed_count(running.seeds)} has been under way since {locale.date(running.started_on)}. Nothing ships until it ends."
      </p>
    }
    if @due_on <= today {
      <p class="alert warning due">
        "Due for a test since {locale.date(@due_on)}. Seed can be requested, but none ships until it has been tested."
      </p>
    } else {
      <p class="muted due">"Due for a test on {locale.date(@due_on)}."</p>
    }
    if is_curator { <TestButtons line={line} today={today}/> }
  </section>
}

view OpenRequests(cards: List<Card>) {
  if cards.is_empty() { return }
  <section>
    <h2>"Open requests"</h2>
    <ul class="list open-requests">
      for summary in cards.map(card => card.summary) {
        <li>
          <div>
            <a href={request_address(summary.lab, summary.number)}>
              "{seed_count(summary.seeds)} for {summary.requester}"
            </a>
            <small>"{summary.reference} · {summary.lab_name}"</small>
          </div>
          <StageBadge summary={summary}/>
        </li>
      }
    </ul>
  </section>
}
