// The buttons that act on a request. The server says which ones are the viewer's to press.
import calls
import widgets/dialog
import ../../share/packet { Seeds, trays_for }
import ../../share/wording { line_label, seed_count, tray_count }
import ../../src/access { Action }
import ../../src/approvals
import ../../src/hand_overs
import ../../src/reading { Detail, Recipient }
import ../../src/requests
import ../../src/rows { Reason }
import ../../src/shipping
import ./bench_parts { BenchField }
import ./forms { FormButtons, FormDialog, NumberField, WhyField }
import ./request_form { Forecast }

pub view RequestActions(detail: Detail, recipients: List<Recipient>) {
  live decision = calls.deciding_on(detail.terms)
  live seeds = seed_count(detail.terms.seeds)
  live trays = tray_count(trays_for(detail.terms.seeds))
  var open_form: Action? = none

  fn ship() {
    if await dialog.confirm(
      "Ship {@seeds} of {line_label(detail.summary.line_name, detail.summary.line)}?",
      detail: "They come off the packet's count, and this can't be undone.",
      accept: "It has shipped",
    ) {
      await Server.shipping.ship(@decision.seen)
    }
  }

  fn withdraw() {
    if await dialog.confirm(
      "Withdraw this request?",
      detail: "It can't be reopened, and any seeds promised to it are freed.",
      accept: "Withdraw it",
      is_destructive: true,
    ) {
      await Server.requests.withdraw(@decision.seen)
    }
  }

  <div class="row actions">
    for offered in detail.actions key offered {
      match offered {
        :approve => <button
          class="primary"
          on.click={await Server.approvals.approve(@decision.seen)}
        >
          "Approve {@seeds}"
        </button>
        :promise => <button
          class="primary"
          on.click={await Server.approvals.promise(@decision.seen)}
        >
          "Promise {@seeds}"
        </button>
        :book => <button class="primary" on.click={@open_form = offered}>"Commit {@trays}"</button>
        :ship => <button class="primary" on.click={await ship()}>"Ship {@seeds}"</button>
        :change_quantity => <button on.click={@open_form = offered}>"Change the quantity"</button>
        :hand_over => if recipients.is_empty() {
          <small class="muted no-recipient">
            "There's nobody to hand it over to. That takes someone else in its lab who can sign in, and hasn't approved it."
          </small>
        } else {
          <button on.click={@open_form = offered}>"Hand over"</button>
        }
        :withdraw => <button on.click={await withdraw()}>"Withdraw"</button>
        :decline => <button on.click={@open_form = offered}>"Decline"</button>
      }
    }
  </div>
  match @open_form {
    some(:book) => <BookDialog
      trays={@trays}
      on.send={await Server.approvals.book(@decision.seen, value)}
      on.close={@open_form = none}
    />
    some(:change_quantity) => <QuantityDialog
      detail={detail}
      on.send={await Server.requests.change_quantity(@decision.seen, value)}
      on.close={@open_form = none}
    />
    some(:hand_over) => <HandOverDialog
      requester={detail.summary.requester}
      recipients={recipients}
      on.send={await Server.hand_overs.hand_over(@decision.seen, value)}
      on.close={@open_form = none}
    />
    some(:decline) => <DeclineDialog
      on.send={await Server.requests.decline(@decision.seen, value)}
      on.close={@open_form = none}
    />
    else => {}
  }
}

view BookDialog(trays: Str, on.send: Text, on.close) {
  fn send(bench: Text) {
    await on.send(bench)
    await on.close()
  }

  <FormDialog title="Commit bench space" on.close={on.close()}>
    <form on.submit={await send(form)}>
      <BenchField/>
      <p class="muted">"This holds {trays} until the replacements are harvested."</p>
      <FormButtons submit="Commit" on.cancel={on.close()}/>
    </form>
  </FormDialog>
}

view QuantityDialog(detail: Detail, on.send: Seeds, on.close) {
  var seeds = Seeds.of(detail.terms.seeds)
  live ahead = detail.packet.promised - detail.own_promise

  <FormDialog title="Change the quantity" on.close={on.close()}>
    <form
      on.submit={
        await on.send(@seeds else return)
        await on.close()
      }
    >
      <NumberField label="How many seeds" value={edit @seeds}/>
      if @seeds is some(wanted) {
        <Forecast packet={detail.packet} ahead={@ahead} seeds={wanted}/>
      }
      <p class="muted">
        "This clears every approval, and frees any seeds that were promised. The history stays."
      </p>
      <FormButtons submit="Start again with this quantity" on.cancel={on.close()}/>
    </form>
  </FormDialog>
}

view HandOverDialog(requester: Str, recipients: List<Recipient>, on.send: Text, on.close) {
  // If the list followed a change, a choice would just vanish. This way it's refused with a reason.
  var listed = recipients

  fn send(to: Text) {
    await on.send(to)
    await on.close()
  }

  <FormDialog title="Hand this request over" on.close={on.close()}>
    <form on.submit={await send(form)}>
      <div>
        <label>
          "To"
          <select name="to" required>
            <option value="">"Choose someone"</option>
            for person in @listed { <option value={person.id}>{person.name}</option> }
          </select>
        </label>
      </div>
      <p class="muted">
        "They take the place of {requester}, who can no longer change or withdraw it. It keeps its approvals and its place, so it can't go to someone who has approved it. Whoever asked for it or changed its quantity can never approve or ship it."
      </p>
      <FormButtons submit="Hand it over" on.cancel={on.close()}/>
    </form>
  </FormDialog>
}

view DeclineDialog(on.send: Reason, on.close) {
  fn send(why: Reason) {
    await on.send(why)
    await on.close()
  }

  <FormDialog title="Decline this request" on.close={on.close()}>
    <form data-never-store="" on.submit={await send(form)}>
      <WhyField/>
      <p class="muted">
        "The requester's lab will read this, including any greenhouse manager in it. The request can't be reopened."
      </p>
      <FormButtons submit="Decline the request" on.cancel={on.close()}/>
    </form>
  </FormDialog>
}
