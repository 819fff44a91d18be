// These tests break each rule in `State.rules` on purpose. The mutations never do, so nothing else
// would notice if a rule were weakened or removed.
import time
import ../share/packet { Count, Germination, Packet }
import ./rows { PacketChange }
import ./request { Booking, Happening, Promise }

fn bere() -> Line {
  tested_on = time.Date { year: 2027, month: 1, day: 1 }
  germination = Germination { tested_on, sown: 50, sprouted: 25 }
  packet = Packet { counted: 200, germination, reserve: 60 }
  Line { name: "Bere", origin: "Orkney", traits: "", packet }
}

pub fn stocked() -> State {
  var state = State {}
  state.lines.insert("HV-1", bere())
  for id in ["rui", "hana"] { state.memberships.put(id, "DRY") }
  state
}

// Returns the name of the first rule that someone would break by making this edit, or "".
pub fn broken_rule(
  before: State,
  user_id: Str,
  role: Role,
  make_edit: fn(edit State),
  now: Moment = Moment.epoch(),
) -> Text {
  var after = copy before, tx = saved_state.fake_tx(user_id, now, role.rank())
  make_edit(edit after)
  saved_state.run_rules(before, after, edit tx)
  if tx.broken_rule is some(broken) { "{broken.text()}" } else { "" }
}

pub fn is_allowed(before: State, user_id: Str, role: Role, make_edit: fn(edit State)) -> Bool {
  broken_rule(before, user_id, role, make_edit).is_empty()
}

// `rule` is a part of the rule's name. Without it, another rule could hide that this one had gone.
pub fn breaks(
  rule: Str,
  before: State,
  user_id: Str,
  role: Role,
  make_edit: fn(edit State),
) -> Bool {
  broken_rule(before, user_id, role, make_edit).contains(rule)
}

test "only an admin can set someone else's name" {
  expect is_allowed(stocked(), "ann", :researcher, state => state.names.put("ann", "Ann"))
  expect breaks(
    "someone else's name",
    stocked(),
    "bo",
    :curator,
    state => state.names.put("ann", "Ann"),
  )
  expect is_allowed(stocked(), "bo", :admin, state => state.names.put("ann", "Ann"))
}

test "only a curator adds a line, and none is removed" {
  expect is_allowed(stocked(), "cora", :curator, state => {
    state.lines.put("HV-2", bere())
    enter(edit state, "cora", :added(bere().packet.germination), code: "HV-2")
  })

  expect breaks(
    "only a curator changes a line",
    stocked(),
    "ann",
    :admin,
    state => state.lines.put("HV-2", bere()),
  )
  expect breaks(
    "only a curator changes a line",
    stocked(),
    "cora",
    :curator,
    state => state.lines.remove("HV-1"),
  )

  var altered = bere()
  if each(true, false) { altered.packet.counted = 900 } else { altered.packet.reserve = 10 }
  expect breaks(
    "only a curator changes a line",
    stocked(),
    "gus",
    :greenhouse,
    state => state.lines.put("HV-1", altered),
  )
}

test "only an admin changes the labs or who is in them" {
  role = each(Role.all)
  expect is_allowed(stocked(), "ann", role, state => state.labs.put("NEW", "New"))
    == (role is :admin)
  expect is_allowed(stocked(), "ann", role, state => state.memberships.put("ann", "NEW"))
    == (role is :admin)
}

pub fn enter(edit state: State, by: Str, change: PacketChange, code: Str = "HV-1") {
  counted = state.lines.get(code)?.packet.counted else panic("there's no such line")
  entry = Entry { at: Moment.epoch(), by, change, counted }
  state.ledger.put((code, state.ledger.count_under(code)), entry)
}

pub fn asked() -> Request {
  Request { requester: "rui", line: "HV-1", seeds: 20, purpose: "A cross", made_at: Moment.epoch() }
}

// Saves the request with an event, as the mutations do.
pub fn save(edit state: State, request: Request, number: Int = 1) {
  was = state.requests.get(("DRY", number)).map(stored => rule_terms.inside(stored))
  (by, what) = deed(was, request)
  state.requests.put(("DRY", number), Private("DRY", request))
  record(edit state, by, what, number: number)
}

// Who would make this change in these tests, and what the history would call it.
fn deed(earlier: Request?, now: Request) -> (Text, Happening) {
  was = earlier else return (now.requester, :submitted(now.seeds))
  if now.seeds != was.seeds {
    return (now.requester, :quantity_changed(was.seeds, now.seeds, 0))
  }

  if now.status is :shipped { return ("cora", :shipped(now.seeds)) }
  if now.status is not :open { return (now.requester, :withdrawn) }
  if now.booking is some(booking) { return (booking.by, :booked("North", 1)) }
  if was.booking is not none { return ("gus", :booking_lost("Mildew")) }
  if now.promise is some(promise) { return (promise.by, :promised(now.seeds)) }
  (now.approved_by else "", :approved(now.seeds))
}

pub fn record(edit state: State, by: Text?, what: Happening, number: Int = 1) {
  position = state.events.count_under(("DRY", number))
  state.events.put(("DRY", number, position), Private("DRY", Event {
    at: Moment.epoch(),
    by,
    what,
  }))
}

pub fn holding(request: Request) -> State {
  var state = stocked()
  settle(edit state, request)
  state
}

// The same, for a request that has been told that it needs the greenhouse.
pub fn with_step(request: Request) -> State {
  var state = holding(request)
  record(edit state, none, :step_added(:recount, 50, 60))
  state
}

test "a request is made in one's own name and lab, and stays there" {
  expect is_allowed(stocked(), "rui", :researcher, state => save(edit state, asked()))
  expect breaks(
    "own name and lab",
    stocked(),
    "hana",
    :lab_head,
    state => save(edit state, asked()),
  )
  expect breaks("own name and lab", stocked(), "rui", :researcher, state => {
    lab = each("DRY", "RUST")
    state.requests.put((lab, 1), Private("RUST", asked()))
    state.events.put((lab, 1, 0), Private("RUST", Event {
      at: Moment.epoch(),
      by: none,
      what: :withdrawn,
    }))
  })

  before = holding(asked())
  altered = each(
    Request { ..asked(), line: "HV-2" },
    Request { ..asked(), purpose: "Beer" },
    Request { ..asked(), made_at: Moment.epoch() + 1h },
  )
  expect breaks("own name and lab", before, "rui", :researcher, state => save(edit state, altered))
  expect breaks(
    "own name and lab",
    before,
    "rui",
    :researcher,
    state => state.requests.remove(("DRY", 1)),
  )
}

test "a history is only added to" {
  var before = holding(asked())
  event = Private("DRY", Event { at: Moment.epoch(), by: "rui", what: :submitted(20) })
  before.events.put(("DRY", 1, 0), event)
  expect is_allowed(before, "hana", :lab_head, state => save(edit state, approved()))
  expect breaks(
    "a history is only added to",
    before,
    "rui",
    :researcher,
    state => state.events.remove(("DRY", 1, 0)),
  )
}

pub fn approved() -> Request { Request { ..asked(), approved_by: "hana" } }

pub fn promised() -> Request {
  Request { ..approved(), promise: Promise { by: "cora", turn: 1 } }
}

pub fn set_promised(edit state: State, seeds: Count) {
  _ = state.lines.update("HV-1", line => { line.packet.promised = seeds })
}

// Saves the request, and makes its packet's total agree.
pub fn settle(edit state: State, request: Request) {
  save(edit state, request)
  set_promised(edit state, request.seeds_held())
  if request.promise is some(promise) {
    _ = state.lines.update("HV-1", line => { line.promises_made = promise.turn })
  }
}

test "only the head of its lab gives a request's first approval, and not to their own" {
  before = holding(asked())
  expect is_allowed(before, "hana", :lab_head, state => save(edit state, approved()))
  expect breaks("each approval", before, "hana", :researcher, state => save(edit state, approved()))
  expect breaks("each approval", before, "rui", :lab_head, state => save(edit state, approved()))
  expect breaks(
    "each approval",
    stocked(),
    "rui",
    :researcher,
    state => save(edit state, approved()),
  )

  head = each("rui", "omar")
  expect breaks("each approval", before, head, :lab_head, state => save(edit state, Request {
    ..asked(),
    approved_by: head,
  }))
}

test "only a curator promises seeds, after the lab head, and not to themselves" {
  expect is_allowed(holding(approved()), "cora", :curator, state => settle(edit state, promised()))
  expect breaks(
    "each approval",
    holding(approved()),
    "cora",
    :admin,
    state => settle(edit state, promised()),
  )
  expect breaks("each approval", holding(asked()), "cora", :curator, state => {
    settle(edit state, Request { ..promised(), approved_by: none })
  })

  expect breaks(
    "each approval",
    holding(Request { ..approved(), requester: "cora" }),
    "cora",
    :curator,
    state => {
      settle(edit state, Request { ..promised(), requester: "cora" })
    },
  )
}

test "a promise is counted on its packet, and leaves its last living seeds" {
  expect breaks(
    "takes its turn",
    holding(approved()),
    "cora",
    :curator,
    state => save(edit state, promised()),
  )
  expect breaks("sum of its promises", holding(promised()), "cora", :curator, state => {
    set_promised(edit state, each(0, 21))
  })

  seeds = each(180, 181)
  broken = broken_rule(with_step(Request { ..approved(), seeds }), "cora", :curator, state => {
    settle(edit state, Request { ..promised(), seeds })
  })

  expect if seeds == 180 { broken == "" } else { broken.contains("last living seeds") }
}

test "only the requester changes a quantity, which clears the approvals" {
  before = holding(promised())
  afresh = Request { ..asked(), seeds: 21 }
  expect is_allowed(before, "rui", :researcher, state => settle(edit state, afresh))
  expect breaks("changes a quantity", before, "cora", :curator, state => settle(edit state, afresh))

  still_approved = Request { ..each(approved(), promised()), seeds: 21 }
  expect breaks(
    "changes a quantity",
    before,
    "rui",
    :researcher,
    state => settle(edit state, still_approved),
  )
}

test "a closed request never changes, and no change goes unrecorded" {
  withdrawn = Request { ..asked(), status: :withdrawn }
  expect is_allowed(holding(asked()), "rui", :researcher, state => save(edit state, withdrawn))
  expect breaks(
    "a closed request",
    holding(withdrawn),
    "rui",
    :researcher,
    state => save(edit state, asked()),
  )
  expect breaks("is told in its history", holding(asked()), "rui", :researcher, state => {
    state.requests.put(("DRY", 1), Private("DRY", withdrawn))
  })
}

pub fn booked() -> Request {
  Request { ..promised(), booking: Booking { by: "gus", grow_out: 1 } }
}

pub fn commit_tray(edit state: State, committed: Size) {
  state.grow_outs.put(1, GrowOut {
    line: "HV-1",
    bench: "North",
    trays: 1,
    request: ("DRY", 1),
    since: Moment.epoch(),
  })

  state.benches.put("North", Bench { trays: 6, committed })
}

fn booking_breaks(
  before: State,
  user_id: Str,
  role: Role,
  request: Request,
  committed: Size = 1,
) -> Text {
  broken_rule(before, user_id, role, state => {
    save(edit state, request)
    commit_tray(edit state, committed)
  })
}

test "only a greenhouse manager books a request, with enough new trays that the bench counts" {
  expect booking_breaks(with_step(promised()), "gus", :greenhouse, booked()) == ""
  expect booking_breaks(with_step(promised()), "gus", :curator, booked()).contains("each approval")
  expect booking_breaks(with_step(promised()), "gus", :greenhouse, booked(), committed: 0)
    .contains("sum of its grow-outs")
  expect booking_breaks(holding(approved()), "gus", :greenhouse, Request {
    ..booked(),
    promise: none,
  }).contains("each approval")

  expect booking_breaks(holding(Request { ..promised(), seeds: 51 }), "gus", :greenhouse, Request {
    ..booked(),
    seeds: 51,
  }).contains("each approval")

  expect booking_breaks(
    holding(Request { ..promised(), requester: "gus" }),
    "gus",
    :greenhouse,
    Request { ..booked(), requester: "gus" },
  ).contains("each approval")

  var already_in_use = holding(promised())
  commit_tray(edit already_in_use, 1)
  expect booking_breaks(already_in_use, "gus", :greenhouse, booked()).contains("each approval")
}

test "nobody gives two of a request's standing approvals, but two that are saved both stand" {
  twice = Request { ..approved(), promise: Promise { by: "hana", turn: 1 } }
  expect breaks(
    "gives two",
    holding(approved()),
    "hana",
    :curator,
    state => settle(edit state, twice),
  )

  by = each("hana", "cora")
  again = Request { ..promised(), booking: Booking { by, grow_out: 1 } }
  expect booking_breaks(with_step(promised()), by, :greenhouse, again).contains("gives two")

  expect booking_breaks(with_step(twice), "gus", :greenhouse, Request {
    ..twice,
    booking: booked().booking,
  }) == ""

  expect shipping_breaks(twice) == ""
}

fn shipping_breaks(
  request: Request,
  role: Role = :curator,
  miscount: Int = 0,
  now: Moment = Moment.epoch(),
) -> Text {
  broken_rule(holding(request), "cora", role, state => {
    settle(edit state, Request { ..request, status: :shipped })
    _ = state.lines.update("HV-1", line => { line.packet.counted -= request.seeds + miscount })
    enter(edit state, "cora", :shipped(request.seeds))
  }, now: now)
}

// Half of the packet's 200 seeds are alive, and its reserve is 60.
test "seed only ships with its approvals, and from the reserve only with bench space" {
  expect shipping_breaks(Request { ..promised(), seeds: 80 }) == ""
  expect shipping_breaks(Request { ..promised(), seeds: 81 }).contains("seed only ships")
  expect shipping_breaks(Request { ..booked(), seeds: 180 }) == ""
  expect shipping_breaks(Request { ..booked(), seeds: 181 }).contains("seed only ships")
  expect shipping_breaks(approved()).contains("seed only ships")
  expect shipping_breaks(promised(), role: :greenhouse).contains("seed only ships")
  expect shipping_breaks(promised(), miscount: -1).contains("seed only ships")
}

test "nobody ships their own request" {
  own = Request { ..promised(), requester: "cora", promise: Promise { by: "cy", turn: 1 } }
  expect shipping_breaks(own) == "nobody ships their own request"
}

// Things that someone may once have done to a request, and whether each makes it their own.
pub const past_ties: List<(Happening, Bool)> = [
  (:submitted(20), true),
  (:quantity_changed(5, 20, 0), true),
  (:handed_over("bo", "rui"), false),
]

test "nobody approves or ships a request that they asked for or whose quantity they set" {
  (what, is_own) = each(past_ties)
  steps: List<(Request, Request, Text, Role)> = [
    (asked(), approved(), "hana", :lab_head),
    (approved(), promised(), "cora", :curator),
    (promised(), booked(), "gus", :greenhouse),
    (promised(), Request { ..promised(), status: :shipped }, "cora", :curator),
  ]

  for (was, now, by, role) in steps {
    var before = holding(was)
    record(edit before, by, what)
    broken = broken_rule(before, by, role, state => {
      settle(edit state, now)
      if now.booking is not none { commit_tray(edit state, 1) }
      if now.status is :shipped {
        _ = state.lines.update("HV-1", line => { line.packet.counted -= now.seeds })
      }
    })

    expect broken.contains("their own request") == is_own
  }
}

// HV-1 falls due on 1 January 2029, and that has come in every zone by the 2nd.
test "no seed ships from a line that's due for a test" {
  due_everywhere = time.Date { year: 2029, month: 1, day: 2 }.start_of_day()
  expect shipping_breaks(promised(), now: due_everywhere - 1s) == ""
  expect shipping_breaks(promised(), now: due_everywhere).contains("due for a test")
}
