// A curator's buttons for a line's own test, and the forms that they open.
import locale
import time
import widgets/toasts
import ../../share/packet { fewest_to_test }
import ../../share/wording { line_label, seed_count, test_range }
import ../../src/lines { ListedLine }
import ../../src/rows { RunningTest }
import ../../src/testing
import ./forms { FormButtons, FormDialog, NumberField }

// A form keeps the test that it was opened for, so it can't end one that has been started since.
type Chore = start | finish(RunningTest) | abandon(RunningTest)

pub view TestButtons(line: ListedLine, today: time.Date) {
  var chore: Chore? = none

  <div class="row test-buttons">
    if line.running_test is some(running) {
      // Its result can't be dated after today, and the vault's zone or clock may have changed.
      if running.started_on > today {
        <small class="muted">"Finish it from {locale.date(running.started_on)}"</small>
      } else {
        <button
          class="small"
          aria-label="Finish the test of {line.code}"
          on.click={@chore = :finish(running)}
        >
          "Finish the test"
        </button>
      }
      <button
        class="small ghost"
        aria-label="Abandon the test of {line.code}"
        on.click={@chore = :abandon(running)}
      >
        "Abandon"
      </button>
    } else if line.packet.most_to_test() < fewest_to_test {
      <small class="muted">{test_range(line.packet)}</small>
    } else {
      <button class="small" aria-label="Start a test of {line.code}" on.click={@chore = :start}>
        "Start a test"
      </button>
    }
  </div>
  match @chore {
    some(:start) => <StartDialog line={line} on.close={@chore = none}/>
    some(:finish(running)) => <FinishDialog line={line} running={running} on.close={@chore = none}/>
    some(:abandon(running)) => <AbandonDialog
      line={line}
      running={running}
      on.close={@chore = none}
    />
    none => {}
  }
}

view StartDialog(line: ListedLine, on.close) {
  <FormDialog title="Start a test of {line_label(line.name, line.code)}" on.close={on.close()}>
    <form
      key={line.code}
      on.submit={
        await Server.testing.start(line.code, form)
        on.close()
      }
    >
      <NumberField label="Seeds taken from the packet" name="seeds"/>
      <p class="muted test-hint">
        "{test_range(line.packet)} They come off the count now, and never go back. Nothing ships from this line until the test ends."
      </p>
      <FormButtons submit="Start the test" on.cancel={on.close()}/>
    </form>
  </FormDialog>
}

view FinishDialog(line: ListedLine, running: RunningTest, on.close) {
  <FormDialog title="Finish the test of {line_label(line.name, line.code)}" on.close={on.close()}>
    <form
      key={running.id}
      on.submit={
        if not await Server.testing.finish(line.code, running.id, form) { say_it_is_older() }
        on.close()
      }
    >
      <NumberField label="Seeds sprouted, of {running.seeds}" name="sprouted"/>
      <p class="muted">
        "The result is dated {locale.date(running.started_on)}, when the test started. Unshipped requests that then dip into the reserve will gain the greenhouse step."
      </p>
      <FormButtons submit="Record the result" on.cancel={on.close()}/>
    </form>
  </FormDialog>
}

pub fn say_it_is_older() {
  toasts.show("That test is on record, but the gauge goes by a later one.")
}

view AbandonDialog(line: ListedLine, running: RunningTest, on.close) {
  <FormDialog title="Abandon the test of {line_label(line.name, line.code)}" on.close={on.close()}>
    <form
      key={running.id}
      on.submit={
        await Server.testing.abandon(line.code, running.id, form)
        on.close()
      }
    >
      <div><label>"Why" <textarea name="why" required></textarea></label></div>
      <p class="muted">
        "There will be no result, and its {seed_count(running.seeds)} don't go back. Every greenhouse manager can read the reason, in the ledger."
      </p>
      <FormButtons submit="Abandon it" on.cancel={on.close()}/>
    </form>
  </FormDialog>
}
