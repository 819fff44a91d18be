// A request for seed as it's saved, and the events of its history.
import time
import server/store
import ../share/packet { Germination, Seeds }
import ./rows { Reason }

// A lab's code, and a number that counts only that lab's requests. One that counted everyone's
// would tell each lab how busy the others are.
pub type Key = (Text, Int)

pub type Status = open | shipped | declined | withdrawn

// The curator's approval. `turn` is its place among the promises on its line.
pub data Promise { by: Text, turn: Int }

// The greenhouse manager's approval, with the number of the grow-out that holds its trays.
pub data Booking { by: Text, grow_out: Int }

pub data Request {
  requester: Text,
  line: Text,
  seeds: Seeds,
  purpose: Reason,
  made_at: Moment,
  status: Status = :open,
  approved_by: Text? = none,  // the lab head
  promise: Promise? = none,
  booking: Booking? = none,
  hand_overs: Int = 0,  // how often `requester` has changed
}

pub fn Request.approvers(self) -> List<Text> {
  [@approved_by, @promise?.by, @booking?.by].filter_map(id => id)
}

// How many of its line's seeds are set aside for this request.
pub fn Request.seeds_held(self) -> Size {
  if @status is :open and @promise is not none { @seeds } else { 0 }
}

// Why a request gained or lost the greenhouse step, or a hold.
pub type Cause =
  | quantity(Seeds)
  | germination(Germination)
  | recount
  | reserve
  | other_promises
  | sowing
  | harvest(Germination)
  | grow_out_ended  // By then the request no longer dipped.
  | test_started(seeds: Seeds, on: time.Date)
  | strike_out(successor: Germination)

// Histories were first saved with the name on the right.
pub Cause is store.Row { grow_out_ended as "recovery" }

pub type Happening =
  | submitted(seeds: Seeds)
  | approved(seeds: Seeds)
  | promised(seeds: Seeds)
  | booked(bench: Text, trays: Int)
  | booking_lost(why: Reason)
  | booking_fulfilled
  | shipped(seeds: Seeds)
  | quantity_changed(was: Seeds, now: Seeds, cleared: Int)
  | declined(why: Reason)
  | withdrawn
  | step_added(cause: Cause, left: Int, reserve: Int)
  | step_dropped(cause: Cause)
  | held(cause: Cause, left: Int)  // only by a test
  | hold_lifted(cause: Cause)
  | handed_over(from: Text, to: Text)  // account ids

// `by` is none for what the vault does by itself.
pub data Event { at: Moment, by: Text?, what: Happening }
