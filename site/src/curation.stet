// The curator's buttons on a line's screen, and the forms that they open.
import editing { Draft }
import locale
import ../../share/wording { line_label }
import ../../src/curation { Details }
import ../../src/ledger { Records }
import ../../src/lines { ListedLine }
import ../../src/test_results { ListedTest }
import ./forms { FormButtons, FormDialog, NumberField, TestFields }
import ./layout { Field }
import ./test_forms { say_it_is_older }

type Tool = testing | recounting | editing_line

pub view CuratorTools(line: ListedLine) {
  var tool: Tool? = none

  <div class="row">
    <button on.click={@tool = :testing}>"Record a test done elsewhere"</button>
    <button class="ghost" on.click={@tool = :recounting}>"Recount"</button>
    <button class="ghost" on.click={@tool = :editing_line}>"Edit"</button>
    match @tool {
      some(:testing) => <TestDialog line={line} on.close={@tool = none}/>
      some(:recounting) => <RecountDialog line={line} on.close={@tool = none}/>
      some(:editing_line) => <EditDialog line={line} on.close={@tool = none}/>
      none => {}
    }
  </div>
}

view TestDialog(line: ListedLine, on.close) {
  <FormDialog
    title="Record a test of {line_label(line.name, line.code)} done elsewhere"
    on.close={on.close()}
  >
    <form
      on.submit={
        is_latest = await Server.curation.record_test(line.code, form)
        if not is_latest { say_it_is_older() }
        on.close()
      }
    >
      <TestFields/>
      <p class="muted">
        "This takes no seeds from the packet, and doesn't end a test under way. Unshipped requests that then dip into the reserve will gain the greenhouse step."
      </p>
      <FormButtons submit="Record" on.cancel={on.close()}/>
    </form>
  </FormDialog>
}

pub view StrikeOutButton(line: ListedLine, records: Records) {
  live standing = records.tests.filter(it => not it.is_struck_out)

  // The form keeps the test that it was opened for, so it can't strike out a later one.
  var chosen: ListedTest? = none

  <div class="row strike-out">
    if records.refusal_to_strike_out is some(refusal) {
      <small class="muted">{refusal}</small>
    } else {
      <button class="small" on.click={@chosen = @standing.first()}>
        "Strike out the latest test"
      </button>
    }
  </div>
  if @chosen is some(struck) {
    <StrikeOutDialog line={line} struck={struck} on.close={@chosen = none}/>
  }
}

view StrikeOutDialog(line: ListedLine, struck: ListedTest, on.close) {
  live result = struck.germination

  <FormDialog title="Strike out a test of {line_label(line.name, line.code)}" on.close={on.close()}>
    <form
      key={struck.entry}
      on.submit={
        await Server.curation.strike_out(line.code, struck.entry, form)
        on.close()
      }
    >
      <p class="struck-test">
        "The test of {locale.date(@result.tested_on)}, in which {@result.sprouted} of {@result.sown} sprouted, will never count again. The latest of the rest takes over, and no seed moves."
      </p>
      <div><label>"Why" <textarea name="why" required></textarea></label></div>
      <p class="muted">"Every greenhouse manager can read the reason, in the ledger."</p>
      <FormButtons submit="Strike it out" on.cancel={on.close()}/>
    </form>
  </FormDialog>
}

view RecountDialog(line: ListedLine, on.close) {
  var draft = Draft.of(line.packet.counted)

  <FormDialog title="Recount {line_label(line.name, line.code)}" on.close={on.close()}>
    <form
      edits={edit @draft}
      key={line.code}
      on.submit={
        await Server.curation.recount(line.code, form)
        on.close()
      }
    >
      <NumberField label="Seeds counted" value={edit @draft}/>
      <Field label="Why" name="why" placeholder="Some seeds were spilled" required/>
      <p class="muted">"Every greenhouse manager can read the reason, in the ledger."</p>
      <FormButtons submit="Save" on.cancel={on.close()}/>
    </form>
  </FormDialog>
}

view EditDialog(line: ListedLine, on.close) {
  var draft = Draft.of(Details {
    name: line.name,
    origin: line.origin,
    traits: line.traits,
    reserve: line.packet.reserve,
  })

  <FormDialog title="Edit {line.code}" on.close={on.close()}>
    <form
      edits={edit @draft}
      key={line.code}
      on.submit={
        await Server.curation.edit_line(line.code, form)
        on.close()
      }
    >
      <Field label="Name" value={edit @draft.name} required/>
      <Field label="Origin" value={edit @draft.origin} required/>
      <label>"Traits" <textarea value={edit @draft.traits}></textarea></label>
      <NumberField label="Reserve, in living seeds" value={edit @draft.reserve}/>
      <FormButtons submit="Save" on.cancel={on.close()}/>
    </form>
  </FormDialog>
}
