// The forms that move a grow-out on.
import calls
import text_search
import widgets/combobox { Option, SearchableSelect }
import ../../share/packet { last_seeds }
import ../../share/wording { line_label, seed_count }
import ../../src/grow_outs { ListedGrowOut, Progress }
import ../../src/lines { ListedLine }
import ./bench_parts { BenchField }
import ./forms { FormButtons, FormDialog, NumberField, TestFields, WhyField }

pub view RescueDialog(all_lines: List<ListedLine>, code: Text, on.close) {
  var search = ""
  live options =
    all_lines.map(line => Option { value: line.code, label: line_label(line.name, line.code) })

  <FormDialog title="Book a grow-out" on.close={on.close()}>
    // allow(unchecked-edit): This only adds a grow-out, and the line is a suggestion.
    <form
      on.submit={
        await Server.grow_outs.rescue(form)
        on.close()
      }
    >
      <label>
        "Line"
        <SearchableSelect
          name="code"
          options={@options.filter(option => text_search.contains(option.label, @search))}
          initial={@options.first_where(option => option.value == code)}
          on.search={@search = value}
          required
        />
      </label>
      <BenchField/>
      <NumberField label="Trays" name="trays" value="1"/>
      <p class="muted">
        "This is for a weak line. To commit space for a request, open that request."
      </p>
      <FormButtons submit="Book" on.cancel={on.close()}/>
    </form>
  </FormDialog>
}

fn label(grow_out: ListedGrowOut) -> Text { line_label(grow_out.line_name, grow_out.line) }

pub view SowDialog(grow_out: ListedGrowOut, on.close) {
  live packet = grow_out.packet

  <FormDialog title="Sow {label(grow_out)}" on.close={on.close()}>
    <form
      on.submit={
        await Server.grow_outs.sow(grow_out.number, form)
        on.close()
      }
    >
      <NumberField label="Seeds taken from the packet" name="seeds"/>
      <p class="muted sowing-hint">
        "The packet has {seed_count(@packet.counted - @packet.promised)} that nobody has been promised, at {@packet.germination.percent()}%. "
        "One sowing takes at most {@packet.most_to_sow()}, in case the crop fails."
        if @packet.promised > 0 and @packet.spare(last_seeds) < @packet.most_to_sow() {
          " Sowing more than {@packet.spare(last_seeds)} holds up a promised shipment until the harvest."
        }
      </p>
      <FormButtons submit="Record the sowing" on.cancel={on.close()}/>
    </form>
  </FormDialog>
}

pub view HarvestDialog(grow_out: ListedGrowOut, on.close) {
  <FormDialog title="Harvest {label(grow_out)}" on.close={on.close()}>
    <form
      on.submit={
        await Server.grow_outs.harvest(grow_out.number, form)
        on.close()
      }
    >
      <NumberField label="Seeds harvested" name="seeds"/>
      <p class="muted">
        "This frees its trays. The seed counts as stock once the curator has tested it."
      </p>
      <FormButtons submit="Record the harvest" on.cancel={on.close()}/>
    </form>
  </FormDialog>
}

pub view StockDialog(grow_out: ListedGrowOut, harvested: Int, on.close) {
  <FormDialog title="Take {label(grow_out)} into stock" on.close={on.close()}>
    // allow(unchecked-edit): The manager's count never changes, and a harvest is only stocked once.
    <form
      on.submit={
        await Server.grow_outs.stock(grow_out.number, form)
        on.close()
      }
    >
      <NumberField label="Seeds added to the packet" name="seeds" value="{harvested}"/>
      <h3>"A germination test of the mixed packet"</h3>
      <TestFields/>
      <FormButtons submit="Add to the packet" on.cancel={on.close()}/>
    </form>
  </FormDialog>
}

pub view GiveUpDialog(grow_out: ListedGrowOut, on.close) {
  live decision = calls.deciding_on(Progress { number: grow_out.number, growth: grow_out.growth })

  <FormDialog title="Give up on {label(grow_out)}" on.close={on.close()}>
    <form
      on.submit={
        await Server.grow_outs.give_up(@decision.seen, form)
        on.close()
      }
    >
      <WhyField/>
      <p class="muted">
        if grow_out.growth is :harvested(seeds) {
          "The ledger will say that you gave up a harvest of {seeds}. "
        } else {
          "This frees its trays. "
        }
        "If its request hasn't shipped, that goes back to the greenhouse step. Every greenhouse manager can read the reason."
      </p>
      <FormButtons submit="Give it up" on.cancel={on.close()}/>
    </form>
  </FormDialog>
}
