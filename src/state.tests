// These tests break each rule in `State.rules` on purpose. The mutations never do, so nothing else
// would notice if a rule were weakened or removed.
import time
import ../share/packet { Germination, Packet }

fn bere() -> Line {
  tested_on = time.Date { year: 2027, month: 1, day: 1 }
  germination = Germination { tested_on, sown: 50, sprouted: 25 }
  packet = Packet { counted: 200, germination, reserve: 60 }
  Line { name: "Bere", origin: "Orkney", traits: "", packet }
}

fn stocked() -> State {
  var state = State {}
  state.lines.insert("HV-1", bere())
  for id in ["rui", "hana"] { state.memberships.put(id, "DRY") }
  state
}

// Returns whether the rules let someone make this edit.
fn is_allowed(before: State, user_id: Str, role: Role, make_edit: fn(edit State)) -> Bool {
  var after = copy before, tx = saved_state.fake_tx(user_id, Moment.epoch(), role.rank())
  make_edit(edit after)
  saved_state.run_rules(before, after, edit tx)
  tx.broken_rule is none
}

test "only an admin can set someone else's name" {
  expect is_allowed(stocked(), "ann", :researcher, state => state.names.put("ann", "Ann"))
  expect not is_allowed(stocked(), "bo", :curator, state => state.names.put("ann", "Ann"))
  expect is_allowed(stocked(), "bo", :admin, state => state.names.put("ann", "Ann"))
}

test "only a curator adds a line, and none is removed" {
  expect is_allowed(stocked(), "cora", :curator, state => state.lines.put("HV-2", bere()))
  expect not is_allowed(stocked(), "ann", :admin, state => state.lines.put("HV-2", bere()))
  expect not is_allowed(stocked(), "cora", :curator, state => state.lines.remove("HV-1"))
}

test "only an admin changes the labs or who is in them" {
  role = each(Role.all)
  expect is_allowed(stocked(), "ann", role, state => state.labs.put("NEW", "New"))
    == (role is :admin)
  expect is_allowed(stocked(), "ann", role, state => state.memberships.put("ann", "NEW"))
    == (role is :admin)
}

test "a ledger is only added to" {
  var before = stocked()
  entry = Entry { at: Moment.epoch(), by: "cora", change: :recounted(210, "Spilled"), counted: 200 }
  before.ledger.put(("HV-1", 0), entry)
  expect is_allowed(before, "cora", :curator, state => state.ledger.put(("HV-1", 1), entry))
  expect not is_allowed(before, "cora", :curator, state => state.ledger.remove(("HV-1", 0)))
}

fn asked() -> Request {
  Request { requester: "rui", line: "HV-1", seeds: 20, purpose: "A cross", made_at: Moment.epoch() }
}

fn save(edit state: State, request: Request) {
  state.requests.put(("DRY", 1), Private("DRY", request))
}

fn holding(request: Request) -> State {
  var state = stocked()
  save(edit state, request)
  state
}

test "a request is made in one's own name and lab, and stays there" {
  expect is_allowed(stocked(), "rui", :researcher, state => save(edit state, asked()))
  expect not is_allowed(stocked(), "hana", :lab_head, state => save(edit state, asked()))
  expect not is_allowed(stocked(), "rui", :researcher, state => {
    state.requests.put((each("DRY", "RUST"), 1), Private("RUST", asked()))
  })

  before = holding(asked())
  altered = each(
    Request { ..asked(), requester: "hana" },
    Request { ..asked(), line: "HV-2" },
    Request { ..asked(), purpose: "Beer" },
  )
  expect not is_allowed(before, "rui", :researcher, state => save(edit state, altered))
  expect not is_allowed(before, "rui", :researcher, state => state.requests.remove(("DRY", 1)))
}

test "a history is only added to" {
  var before = holding(asked())
  event = Private("DRY", Event { at: Moment.epoch(), by: "rui", what: :submitted(20) })
  before.events.put(("DRY", 1, 0), event)
  expect is_allowed(before, "rui", :researcher, state => state.events.put(("DRY", 1, 1), event))
  expect not is_allowed(before, "rui", :researcher, state => state.events.remove(("DRY", 1, 0)))
}
