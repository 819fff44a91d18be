// The toolkit of the tests that break a rule on purpose. They build a state by hand, edit it as no
// mutation would, and ask which rule in `State.rules` objects. Scenes use vault.tests instead.
import time
import server/private_rows { Private }
import server/saved_state
import ../share/packet { Count, Germination, Packet }
import ./request { Booking, Event, Happening, Promise, Request }
import ./roles { Role }
import ./rows { Bench, Entry, GrowOut, Growth, Line, PacketChange }
import ./rule_terms
import ./state { State }

// ## Asking the rules

// Returns the name of the first rule that someone would break by making this edit, or "".
pub fn broken_rule(
  before: State,
  user_id: Str,
  role: Role,
  make_edit: fn(edit State),
  now: Moment = Moment.epoch(),
) -> Text {
  var after = copy before, tx = saved_state.fake_tx(user_id, now, role.rank())
  make_edit(edit after)
  saved_state.run_rules(before, after, edit tx)
  if tx.broken_rule is some(broken) { "{broken.text()}" } else { "" }
}

pub fn is_allowed(before: State, user_id: Str, role: Role, make_edit: fn(edit State)) -> Bool {
  broken_rule(before, user_id, role, make_edit).is_empty()
}

// `rule` is a part of the rule's name. Without it, another rule could hide that this one had gone.
pub fn breaks(
  rule: Str,
  before: State,
  user_id: Str,
  role: Role,
  make_edit: fn(edit State),
) -> Bool {
  broken_rule(before, user_id, role, make_edit).contains(rule)
}

// ## The line HV-1

pub fn bere() -> Line {
  tested_on = time.Date { year: 2027, month: 1, day: 1 }
  germination = Germination { tested_on, sown: 50, sprouted: 25 }
  packet = Packet { counted: 200, germination, reserve: 60 }
  Line { name: "Bere", origin: "Orkney", traits: "", packet }
}

// Rui and Hana are in the lab DRY.
pub fn stocked() -> State {
  var state = State {}
  state.lines.insert("HV-1", bere())
  for id in ["rui", "hana"] { state.memberships.put(id, "DRY") }
  state
}

// Adds an entry to a ledger.
pub fn enter(edit state: State, by: Str, change: PacketChange, code: Str = "HV-1") {
  counted = state.lines.get(code)?.packet.counted else panic("there's no such line")
  entry = Entry { at: Moment.epoch(), by, change, counted }
  state.ledger.put((code, state.ledger.count_under(code)), entry)
}

pub fn set_promised(edit state: State, seeds: Count) {
  _ = state.lines.update("HV-1", line => { line.packet.promised = seeds })
}

// ## The request DRY-1, after each of its steps

pub fn asked() -> Request {
  Request { requester: "rui", line: "HV-1", seeds: 20, purpose: "A cross", made_at: Moment.epoch() }
}

pub fn approved() -> Request { Request { ..asked(), approved_by: "hana" } }

pub fn promised() -> Request {
  Request { ..approved(), promise: Promise { by: "cora", turn: 1 } }
}

pub fn booked() -> Request {
  Request { ..promised(), booking: Booking { by: "gus", grow_out: 1 } }
}

// Saves the request with an event, as the mutations do.
pub fn save(edit state: State, request: Request, number: Int = 1) {
  was = state.requests.get(("DRY", number)).map(stored => rule_terms.inside(stored))
  (by, what) = deed(was, request)
  state.requests.put(("DRY", number), Private("DRY", request))
  record(edit state, by, what, number: number)
}

// Who would make this change in these tests, and what the history would call it.
fn deed(earlier: Request?, now: Request) -> (Text, Happening) {
  was = earlier else return (now.requester, :submitted(now.seeds))
  if now.seeds != was.seeds {
    return (now.requester, :quantity_changed(was.seeds, now.seeds, 0))
  }

  if now.status is :shipped { return ("cora", :shipped(now.seeds)) }
  if now.status is not :open { return (now.requester, :withdrawn) }
  if now.booking is some(booking) { return (booking.by, :booked("North", 1)) }
  if was.booking is not none { return ("gus", :booking_lost("Mildew")) }
  if now.promise is some(promise) { return (promise.by, :promised(now.seeds)) }
  (now.approved_by else "", :approved(now.seeds))
}

// Adds an event to a history.
pub fn record(edit state: State, by: Text?, what: Happening, number: Int = 1) {
  position = state.events.count_under(("DRY", number))
  state.events.put(("DRY", number, position), Private("DRY", Event {
    at: Moment.epoch(),
    by,
    what,
  }))
}

// Saves the request, and makes its packet's total agree.
pub fn settle(edit state: State, request: Request) {
  save(edit state, request)
  set_promised(edit state, request.seeds_held())
  if request.promise is some(promise) {
    _ = state.lines.update("HV-1", line => { line.promises_made = promise.turn })
  }
}

// A vault with just this request.
pub fn holding(request: Request) -> State {
  var state = stocked()
  settle(edit state, request)
  state
}

// The same, for a request that has been told that it needs the greenhouse.
pub fn with_step(request: Request) -> State {
  var state = holding(request)
  record(edit state, none, :step_added(:recount, 50, 60))
  state
}

// Things that someone may once have done to a request, and whether each makes it their own.
pub const past_ties: List<(Happening, Bool)> = [
  (:submitted(20), true),
  (:quantity_changed(5, 20, 0), true),
  (:handed_over("bo", "rui"), false),
]

// ## Grow-out number 1

// Books it for DRY-1, and says that its bench has this many trays committed.
pub fn commit_tray(edit state: State, committed: Size) {
  state.grow_outs.put(1, GrowOut {
    line: "HV-1",
    bench: "North",
    trays: 1,
    request: ("DRY", 1),
    since: Moment.epoch(),
  })

  state.benches.put("North", Bench { trays: 6, committed })
}

// Saves a grow-out as number 1, and makes both benches' totals agree.
pub fn plant(edit state: State, grow_out: GrowOut) {
  state.grow_outs.put(1, grow_out)
  for name in ["North", "South"] {
    committed = if name == grow_out.bench { grow_out.trays_held() } else { 0 }
    state.benches.put(name, Bench { trays: 6, committed })
  }
}

pub fn rescue(growth: Growth) -> GrowOut {
  GrowOut { line: "HV-1", bench: "North", trays: 2, request: none, since: Moment.epoch(), growth }
}

pub fn growing(growth: Growth) -> State {
  var state = stocked()
  plant(edit state, rescue(growth))
  state
}
