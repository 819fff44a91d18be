// The benches, each drawn as a row of trays.
import editing { Draft }
import ../../share/wording { tray_count }
import ../../src/benches { ListedBench }
import ./forms { FormButtons, FormDialog, NumberField }
import ./layout { Field }

pub view BenchCard(bench: ListedBench, may_resize: Bool) {
  var is_resizing = false

  <li class="card stack instrument bench">
    <div class="row">
      <div class="two-lines">
        <strong>{bench.name}</strong>
        <small>"{bench.trays - bench.committed} of {tray_count(bench.trays)} free"</small>
      </div>
      if may_resize {
        <button
          class="small ghost end"
          aria-label="Resize {bench.name}"
          on.click={@is_resizing = true}
        >
          "Resize"
        </button>
      }
    </div>
    <div class="trays" aria-hidden="true">
      for tray in 0..bench.trays { <span class.committed={tray < bench.committed}></span> }
    </div>
    if @is_resizing {
      <ResizeDialog bench={bench} on.close={@is_resizing = false}/>
    }
  </li>
}

view ResizeDialog(bench: ListedBench, on.close) {
  var draft = Draft.of(bench.trays)

  <FormDialog title="Resize {bench.name}" on.close={on.close()}>
    <form
      edits={edit @draft}
      key={bench.name}
      on.submit={
        await Server.benches.resize(bench.name, form)
        on.close()
      }
    >
      <NumberField label="Trays" value={edit @draft}/>
      <FormButtons submit="Save" on.cancel={on.close()}/>
    </form>
  </FormDialog>
}

pub view NewBenchDialog(on.close) {
  <FormDialog title="Add a bench" on.close={on.close()}>
    <form
      on.submit={
        await Server.benches.add(form)
        on.close()
      }
    >
      <Field label="Name" name="name" required autocomplete="off"/>
      <NumberField label="Trays" name="trays"/>
      <FormButtons submit="Add" on.cancel={on.close()}/>
    </form>
  </FormDialog>
}

// A form's choice of bench.
pub view BenchField() {
  live all_benches = Server.benches.list()

  <div>
    <label>
      "Bench"
      <select name="bench" required>
        <option value="">"Choose a bench"</option>
        for bench in @all_benches else [] {
          <option value={bench.name}>"{bench.name} ({bench.trays - bench.committed} free)"</option>
        }
      </select>
    </label>
  </div>
}
