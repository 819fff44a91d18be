// A curator's buttons and forms for a line's germination tests.
import locale
import time
import widgets/toasts
import ../../share/packet { fewest_to_test }
import ../../share/wording { line_label, seed_count, test_range }
import ../../src/curation
import ../../src/ledger { Records }
import ../../src/lines { ListedLine }
import ../../src/rows { RunningTest }
import ../../src/test_results { ListedTest }
import ../../src/testing
import ./forms { FormButtons, FormDialog, NumberField, TestFields, WhyField }

// ## The vault's own test

// A form keeps the test that it was opened for, so it can't end one that has been started since.
type Chore = start | finish(RunningTest) | abandon(RunningTest)

pub view TestButtons(line: ListedLine, today: time.Date) {
  var chore: Chore? = none

  <div class="row test-buttons">
    if line.running_test is some(running) {
      // Its result can't be dated after today, and the vault's zone or clock may have changed.
      if running.started_on > today {
        <small class="muted">"Finish it from {locale.date(running.started_on)}"</small>
      } else {
        <button
          class="small"
          aria-label="Finish the test of {line.code}"
          on.click={@chore = :finish(running)}
        >
          "Finish the test"
        </button>
      }
      <button
        class="small ghost"
        aria-label="Abandon the test of {line.code}"
        on.click={@chore = :abandon(running)}
      >
        "Abandon"
      </button>
    } else if line.packet.most_to_test() < fewest_to_test {
      <small class="muted">{test_range(line.packet)}</small>
    } else {
      <button class="small" aria-label="Start a test of {line.code}" on.click={@chore = :start}>
        "Start a test"
      </button>
    }
  </div>
  match @chore {
    some(:start) => <StartDialog line={line} on.close={@chore = none}/>
    some(:finish(running)) => <FinishDialog line={line} running={running} on.close={@chore = none}/>
    some(:abandon(running)) => <AbandonDialog
      line={line}
      running={running}
      on.close={@chore = none}
    />
    none => {}
  }
}

view StartDialog(line: ListedLine, on.close) {
  <FormDialog title="Start a test of {line_label(line.name, line.code)}" on.close={on.close()}>
    <form
      key={line.code}
      on.submit={
        await Server.testing.start(line.code, form)
        on.close()
      }
    >
      <NumberField label="Seeds taken from the packet" name="seeds"/>
      <p class="muted test-hint">
        "{test_range(line.packet)} They come off the count now, and never go back. Nothing ships from this line until the test ends."
      </p>
      <FormButtons submit="Start the test" on.cancel={on.close()}/>
    </form>
  </FormDialog>
}

view FinishDialog(line: ListedLine, running: RunningTest, on.close) {
  <FormDialog title="Finish the test of {line_label(line.name, line.code)}" on.close={on.close()}>
    <form
      key={running.id}
      on.submit={
        if not await Server.testing.finish(line.code, running.id, form) { say_it_is_older() }
        on.close()
      }
    >
      <NumberField label="Seeds sprouted, of {running.seeds}" name="sprouted"/>
      <p class="muted">
        "The result is dated {locale.date(running.started_on)}, when the test started. Unshipped requests that then dip into the reserve will gain the greenhouse step."
      </p>
      <FormButtons submit="Record the result" on.cancel={on.close()}/>
    </form>
  </FormDialog>
}

view AbandonDialog(line: ListedLine, running: RunningTest, on.close) {
  <FormDialog title="Abandon the test of {line_label(line.name, line.code)}" on.close={on.close()}>
    <form
      key={running.id}
      on.submit={
        await Server.testing.abandon(line.code, running.id, form)
        on.close()
      }
    >
      <WhyField/>
      <p class="muted">
        "There will be no result, and its {seed_count(running.seeds)} don't go back. Every greenhouse manager can read the reason, in the ledger."
      </p>
      <FormButtons submit="Abandon it" on.cancel={on.close()}/>
    </form>
  </FormDialog>
}

// ## A test from elsewhere

pub view RecordDialog(line: ListedLine, on.close) {
  <FormDialog
    title="Record a test of {line_label(line.name, line.code)} done elsewhere"
    on.close={on.close()}
  >
    <form
      on.submit={
        is_latest = await Server.curation.record_test(line.code, form)
        if not is_latest { say_it_is_older() }
        on.close()
      }
    >
      <TestFields/>
      <p class="muted">
        "This takes no seeds from the packet, and doesn't end a test under way. Unshipped requests that then dip into the reserve will gain the greenhouse step."
      </p>
      <FormButtons submit="Record" on.cancel={on.close()}/>
    </form>
  </FormDialog>
}

fn say_it_is_older() {
  toasts.show("That test is on record, but the gauge goes by a later one.")
}

// ## Striking out a test

pub view StrikeOutButton(line: ListedLine, records: Records) {
  live standing = records.tests.filter(it => not it.is_struck_out)

  // The form keeps the test that it was opened for, so it can't strike out a later one.
  var chosen: ListedTest? = none

  <div class="row strike-out">
    if records.refusal_to_strike_out is some(refusal) {
      <small class="muted">{refusal}</small>
    } else {
      <button class="small" on.click={@chosen = @standing.first()}>
        "Strike out the latest test"
      </button>
    }
  </div>
  if @chosen is some(struck) {
    <StrikeOutDialog line={line} struck={struck} on.close={@chosen = none}/>
  }
}

view StrikeOutDialog(line: ListedLine, struck: ListedTest, on.close) {
  live result = struck.germination

  <FormDialog title="Strike out a test of {line_label(line.name, line.code)}" on.close={on.close()}>
    <form
      key={struck.entry}
      on.submit={
        await Server.curation.strike_out(line.code, struck.entry, form)
        on.close()
      }
    >
      <p class="struck-test">
        "The test of {locale.date(@result.tested_on)}, in which {@result.sprouted} of {@result.sown} sprouted, will never count again. The latest of the rest takes over, and no seed moves."
      </p>
      <WhyField/>
      <p class="muted">"Every greenhouse manager can read the reason, in the ledger."</p>
      <FormButtons submit="Strike it out" on.cancel={on.close()}/>
    </form>
  </FormDialog>
}
