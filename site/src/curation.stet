// The curator's buttons on a line's screen, and the forms that they open.
import editing { Draft }
import ../../share/wording { line_label }
import ../../src/curation { Details }
import ../../src/lines { ListedLine }
import ./forms { FormButtons, FormDialog, NumberField }
import ./layout { Field }
import ./test_forms { RecordDialog }

type Tool = testing | recounting | editing_line

pub view CuratorTools(line: ListedLine) {
  var tool: Tool? = none

  <div class="row">
    <button on.click={@tool = :testing}>"Record a test done elsewhere"</button>
    <button class="ghost" on.click={@tool = :recounting}>"Recount"</button>
    <button class="ghost" on.click={@tool = :editing_line}>"Edit"</button>
    match @tool {
      some(:testing) => <RecordDialog line={line} on.close={@tool = none}/>
      some(:recounting) => <RecountDialog line={line} on.close={@tool = none}/>
      some(:editing_line) => <EditDialog line={line} on.close={@tool = none}/>
      none => {}
    }
  </div>
}

view RecountDialog(line: ListedLine, on.close) {
  var draft = Draft.of(line.packet.counted)

  <FormDialog title="Recount {line_label(line.name, line.code)}" on.close={on.close()}>
    <form
      edits={edit @draft}
      key={line.code}
      on.submit={
        await Server.curation.recount(line.code, form)
        on.close()
      }
    >
      <NumberField label="Seeds counted" value={edit @draft}/>
      <Field label="Why" name="why" placeholder="Some seeds were spilled" required/>
      <p class="muted">"Every greenhouse manager can read the reason, in the ledger."</p>
      <FormButtons submit="Save" on.cancel={on.close()}/>
    </form>
  </FormDialog>
}

view EditDialog(line: ListedLine, on.close) {
  var draft = Draft.of(Details {
    name: line.name,
    origin: line.origin,
    traits: line.traits,
    reserve: line.packet.reserve,
  })

  <FormDialog title="Edit {line.code}" on.close={on.close()}>
    <form
      edits={edit @draft}
      key={line.code}
      on.submit={
        await Server.curation.edit_line(line.code, form)
        on.close()
      }
    >
      <Field label="Name" value={edit @draft.name} required/>
      <Field label="Origin" value={edit @draft.origin} required/>
      <label>"Traits" <textarea value={edit @draft.traits}></textarea></label>
      <NumberField label="Reserve, in living seeds" value={edit @draft.reserve}/>
      <FormButtons submit="Save" on.cancel={on.close()}/>
    </form>
  </FormDialog>
}
