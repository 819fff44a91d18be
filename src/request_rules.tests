// These break each of the requests' rules on purpose.
import server/private_rows { Private }
import ./request { Booking, Event, Promise, Status }
import ./rows { Bench }
import ./rule_kit {
  approved, asked, booked, breaks, broken_rule, commit_tray, enter, holding, is_allowed, past_ties,
  promised, record, save, set_promised, settle, stocked, with_step,
}

test "a request is made in one's own name and lab, and stays there" {
  expect is_allowed(stocked(), "rui", :researcher, state => save(edit state, asked()))
  expect breaks(
    "own name and lab",
    stocked(),
    "hana",
    :lab_head,
    state => save(edit state, asked()),
  )
  expect breaks("own name and lab", stocked(), "rui", :researcher, state => {
    lab = each("DRY", "RUST")
    state.requests.put((lab, 1), Private("RUST", asked()))
    state.events.put((lab, 1, 0), Private("RUST", Event {
      at: Moment.epoch(),
      by: none,
      what: :withdrawn,
    }))
  })

  before = holding(asked())
  altered = each(
    Request { ..asked(), line: "HV-2" },
    Request { ..asked(), purpose: "Beer" },
    Request { ..asked(), made_at: Moment.epoch() + 1h },
  )
  expect breaks("own name and lab", before, "rui", :researcher, state => save(edit state, altered))
  expect breaks(
    "own name and lab",
    before,
    "rui",
    :researcher,
    state => state.requests.remove(("DRY", 1)),
  )
}

test "only the head of its lab gives a request's first approval, and not to their own" {
  before = holding(asked())
  expect is_allowed(before, "hana", :lab_head, state => save(edit state, approved()))
  expect breaks("each approval", before, "hana", :researcher, state => save(edit state, approved()))
  expect breaks("each approval", before, "rui", :lab_head, state => save(edit state, approved()))
  expect breaks(
    "each approval",
    stocked(),
    "rui",
    :researcher,
    state => save(edit state, approved()),
  )

  head = each("rui", "omar")
  expect breaks("each approval", before, head, :lab_head, state => save(edit state, Request {
    ..asked(),
    approved_by: head,
  }))
}

test "only a curator promises seeds, after the lab head, and not to themselves" {
  expect is_allowed(holding(approved()), "cora", :curator, state => settle(edit state, promised()))
  expect breaks(
    "each approval",
    holding(approved()),
    "cora",
    :admin,
    state => settle(edit state, promised()),
  )
  expect breaks("each approval", holding(asked()), "cora", :curator, state => {
    settle(edit state, Request { ..promised(), approved_by: none })
  })

  expect breaks(
    "each approval",
    holding(Request { ..approved(), requester: "cora" }),
    "cora",
    :curator,
    state => {
      settle(edit state, Request { ..promised(), requester: "cora" })
    },
  )
}

test "a promise is counted on its packet, and leaves its last living seeds" {
  expect breaks(
    "takes its turn",
    holding(approved()),
    "cora",
    :curator,
    state => save(edit state, promised()),
  )
  expect breaks("sum of its promises", holding(promised()), "cora", :curator, state => {
    set_promised(edit state, each(0, 21))
  })

  seeds = each(180, 181)
  broken = broken_rule(with_step(Request { ..approved(), seeds }), "cora", :curator, state => {
    settle(edit state, Request { ..promised(), seeds })
  })

  expect if seeds == 180 { broken == "" } else { broken.contains("last living seeds") }
}

test "only the requester changes a quantity, which clears the approvals" {
  before = holding(promised())
  afresh = Request { ..asked(), seeds: 21 }
  expect is_allowed(before, "rui", :researcher, state => settle(edit state, afresh))
  expect breaks("changes a quantity", before, "cora", :curator, state => settle(edit state, afresh))

  still_approved = Request { ..each(approved(), promised()), seeds: 21 }
  expect breaks(
    "changes a quantity",
    before,
    "rui",
    :researcher,
    state => settle(edit state, still_approved),
  )
}

test "a closed request never changes, and no change goes unrecorded" {
  withdrawn = Request { ..asked(), status: :withdrawn }
  expect is_allowed(holding(asked()), "rui", :researcher, state => save(edit state, withdrawn))
  expect breaks(
    "a closed request",
    holding(withdrawn),
    "rui",
    :researcher,
    state => save(edit state, asked()),
  )
  expect breaks("is told in its history", holding(asked()), "rui", :researcher, state => {
    state.requests.put(("DRY", 1), Private("DRY", withdrawn))
  })
}

fn booking_breaks(
  before: State,
  user_id: Str,
  role: Role,
  request: Request,
  committed: Size = 1,
) -> Text {
  broken_rule(before, user_id, role, state => {
    save(edit state, request)
    commit_tray(edit state, committed)
  })
}

test "only a greenhouse manager books a request, with enough new trays that the bench counts" {
  expect booking_breaks(with_step(promised()), "gus", :greenhouse, booked()) == ""
  expect booking_breaks(with_step(promised()), "gus", :curator, booked()).contains("each approval")
  expect booking_breaks(with_step(promised()), "gus", :greenhouse, booked(), committed: 0)
    .contains("sum of its grow-outs")
  expect booking_breaks(holding(approved()), "gus", :greenhouse, Request {
    ..booked(),
    promise: none,
  }).contains("each approval")

  expect booking_breaks(holding(Request { ..promised(), seeds: 51 }), "gus", :greenhouse, Request {
    ..booked(),
    seeds: 51,
  }).contains("each approval")

  expect booking_breaks(
    holding(Request { ..promised(), requester: "gus" }),
    "gus",
    :greenhouse,
    Request { ..booked(), requester: "gus" },
  ).contains("each approval")

  var already_in_use = holding(promised())
  commit_tray(edit already_in_use, 1)
  expect booking_breaks(already_in_use, "gus", :greenhouse, booked()).contains("each approval")
}

test "nobody gives two of a request's standing approvals, but two that are saved both stand" {
  twice = Request { ..approved(), promise: Promise { by: "hana", turn: 1 } }
  expect breaks(
    "gives two",
    holding(approved()),
    "hana",
    :curator,
    state => settle(edit state, twice),
  )

  by = each("hana", "cora")
  again = Request { ..promised(), booking: Booking { by, grow_out: 1 } }
  expect booking_breaks(with_step(promised()), by, :greenhouse, again).contains("gives two")

  expect booking_breaks(with_step(twice), "gus", :greenhouse, Request {
    ..twice,
    booking: booked().booking,
  }) == ""

  expect shipping_breaks(twice) == ""
}

fn shipping_breaks(
  request: Request,
  role: Role = :curator,
  miscount: Int = 0,
  now: Moment = Moment.epoch(),
) -> Text {
  broken_rule(holding(request), "cora", role, state => {
    settle(edit state, Request { ..request, status: :shipped })
    _ = state.lines.update("HV-1", line => { line.packet.counted -= request.seeds + miscount })
    enter(edit state, "cora", :shipped(request.seeds))
  }, now: now)
}

// Half of the packet's 200 seeds are alive, and its reserve is 60.
test "seed only ships with its approvals, and from the reserve only with bench space" {
  expect shipping_breaks(Request { ..promised(), seeds: 80 }) == ""
  expect shipping_breaks(Request { ..promised(), seeds: 81 }).contains("seed only ships")
  expect shipping_breaks(Request { ..booked(), seeds: 180 }) == ""
  expect shipping_breaks(Request { ..booked(), seeds: 181 }).contains("seed only ships")
  expect shipping_breaks(approved()).contains("seed only ships")
  expect shipping_breaks(promised(), role: :greenhouse).contains("seed only ships")
  expect shipping_breaks(promised(), miscount: -1).contains("seed only ships")
}

test "nobody ships their own request" {
  own = Request { ..promised(), requester: "cora", promise: Promise { by: "cy", turn: 1 } }
  expect shipping_breaks(own) == "nobody ships their own request"
}

test "nobody approves or ships a request that they asked for or whose quantity they set" {
  (what, is_own) = each(past_ties)
  steps: List<(Request, Request, Text, Role)> = [
    (asked(), approved(), "hana", :lab_head),
    (approved(), promised(), "cora", :curator),
    (promised(), booked(), "gus", :greenhouse),
    (promised(), Request { ..promised(), status: :shipped }, "cora", :curator),
  ]

  for (was, now, by, role) in steps {
    var before = holding(was)
    record(edit before, by, what)
    broken = broken_rule(before, by, role, state => {
      settle(edit state, now)
      if now.booking is not none { commit_tray(edit state, 1) }
      if now.status is :shipped {
        _ = state.lines.update("HV-1", line => { line.packet.counted -= now.seeds })
      }
    })

    expect broken.contains("their own request") == is_own
  }
}

// HV-1 falls due on 1 January 2029, and that has come in every zone by the 2nd.
test "no seed ships from a line that's due for a test" {
  due_everywhere = time.Date { year: 2029, month: 1, day: 2 }.start_of_day()
  expect shipping_breaks(promised(), now: due_everywhere - 1s) == ""
  expect shipping_breaks(promised(), now: due_everywhere).contains("due for a test")
}

// DRY-2 has the line's one promise so far, and DRY-1 is waiting for the curator.
fn second_promise_breaks(turn: Int, promises_made: Int) -> Text {
  var before = holding(promised())
  save(edit before, promised(), number: 2)
  save(edit before, approved())
  broken_rule(before, "cora", :curator, state => {
    save(edit state, Request { ..approved(), promise: Promise { by: "cora", turn } })
    set_promised(edit state, 40)
    _ = state.lines.update("HV-1", line => { line.promises_made = promises_made })
  })
}

test "a new promise takes its turn behind the others, and its line counts it" {
  expect second_promise_breaks(2, 2) == ""
  expect second_promise_breaks(each(0, 1), 2).contains("takes its turn")
  expect second_promise_breaks(2, 1).contains("its turn is counted")
  expect breaks("its turn is counted", holding(promised()), "cora", :curator, state => {
    _ = state.lines.update("HV-1", line => { line.promises_made = 0 })
  })
}

test "two promises can't share a turn" {
  var before = holding(approved())
  save(edit before, approved(), number: 2)
  expect breaks("takes its turn", before, "cora", :curator, state => {
    save(edit state, promised(), number: 2)
    settle(edit state, promised())
    set_promised(edit state, 40)
  })
}

test "an approval isn't taken back while the quantity stays the same" {
  var before = holding(booked())
  commit_tray(edit before, 1)
  lessened = each(
    promised(),
    Request { ..booked(), promise: none },
    Request { ..booked(), approved_by: none },
  )
  expect breaks(
    "an approval stands",
    before,
    "cora",
    :curator,
    state => settle(edit state, lessened),
  )
}

fn may_end(request: Request, status: Status, user_id: Str, role: Role) -> Bool {
  not breaks("only its requester withdraws", holding(request), user_id, role, state => {
    settle(edit state, Request { ..request, status })
  })
}

// Rui made the request, Hana is in the same lab, and Omar isn't.
test "only its requester withdraws a request, and only an approver declines it" {
  for role in Role.all {
    expect may_end(promised(), :withdrawn, "rui", role)
    expect not may_end(promised(), :withdrawn, "hana", role)
    expect not may_end(promised(), :declined, "rui", role)
    expect may_end(asked(), :declined, "hana", role) == (role is :lab_head | :curator)
    expect may_end(promised(), :declined, "omar", role) == (role is :curator | :greenhouse)
    expect may_end(booked(), :declined, "omar", role) == (role is :curator)
  }

  expect breaks("only its requester withdraws", stocked(), "rui", :researcher, state => {
    save(edit state, Request { ..asked(), status: :declined })
  })
}

// Saves DRY-1 as handed over, with the event that tells of it.
fn hand(edit state: State, was: Request, by: Str, to: Str) {
  now = Request { ..was, requester: to, hand_overs: was.hand_overs + 1 }
  state.requests.put(("DRY", 1), Private("DRY", now))
  record(edit state, Text(by), :handed_over(was.requester, to))
}

fn hand_over_breaks(request: Request, by: Str, role: Role, to: Str) -> Text {
  var before = holding(request)
  for id in ["bo", "cora", "gus"] { before.memberships.put(id, "DRY") }
  before.memberships.put("omar", "RUST")
  broken_rule(before, by, role, state => hand(edit state, request, by, to))
}

const hand_over_rule =
  "a request is only handed over by its requester or its lab's head, and within its lab"

test "a request is only handed over by its requester or its lab's head, and within its lab" {
  for role in Role.all {
    expect hand_over_breaks(asked(), "rui", role, "bo") == ""
    expect hand_over_breaks(asked(), "hana", role, "bo")
      == if role is :lab_head { "" } else { hand_over_rule }
    expect hand_over_breaks(asked(), "omar", role, "bo") == hand_over_rule
    expect hand_over_breaks(asked(), "rui", role, "omar") == hand_over_rule
    expect hand_over_breaks(asked(), "rui", role, "nobody") == hand_over_rule
  }
}

test "a new quantity doesn't reset the count of hand-overs" {
  expect breaks(
    hand_over_rule,
    holding(Request { ..asked(), hand_overs: 1 }),
    "rui",
    :researcher,
    state => { save(edit state, Request { ..asked(), seeds: 21 }) },
  )
}

test "a request isn't handed to someone whose approval stands on it" {
  approver = each("hana", "cora", "gus")
  expect hand_over_breaks(asked(), "rui", :researcher, approver) == ""
  expect hand_over_breaks(booked(), "rui", :researcher, approver).contains("whose approval stands")
}

type Extra = nothing | approval | count | entry | bench | grow_out | other_request | other_history

test "a hand-over moves no seed and no bench space, and changes nothing but its requester" {
  var before = holding(asked())
  save(edit before, asked(), number: 2)
  commit_tray(edit before, 1)
  extra = each(Extra.all)
  broken = broken_rule(before, "rui", :curator, state => {
    hand(
      edit state,
      if extra is :approval { Request { ..asked(), approved_by: "bo" } } else { asked() },
      "rui",
      "hana",
    )
    match extra {
      :nothing | :approval => {}
      :count => _ = state.lines.update("HV-1", line => { line.packet.counted -= 1 })
      :entry => enter(edit state, "rui", :shipped(1))
      :bench => state.benches.put("North", Bench { trays: 6 })
      :grow_out => _ = state.grow_outs.update(1, grow_out => { grow_out.growth = :canceled })
      :other_request =>
        state.requests.put(("DRY", 2), Private("DRY", Request { ..asked(), seeds: 21 }))
      :other_history => record(edit state, none, :step_dropped(:other_promises), number: 2)
    }
  })

  expect if extra is :nothing { broken == "" } else { broken.contains("a hand-over moves no seed") }
}
