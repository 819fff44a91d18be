// The buttons that act on a request. The server says which ones are the viewer's to press.
import calls
import ../../src/approvals
import ../../src/reading { Detail }

pub view RequestActions(detail: Detail) {
  live decision = calls.deciding_on(detail.terms)
  live seeds = detail.terms.seeds.with_noun("seed", "seeds")

  <div class="row actions">
    for offered in detail.actions key offered {
      match offered {
        :approve => <button
          class="primary"
          on.click={await Server.approvals.approve(@decision.seen)}
        >
          "Approve {@seeds}"
        </button>
        :promise => <button
          class="primary"
          on.click={await Server.approvals.promise(@decision.seen)}
        >
          "Promise {@seeds}"
        </button>
      }
    }
  </div>
}
