// These break more of the requests' rules on purpose, as state.tests does.
import server/private_rows { Private }
import ./request { Promise, Status }
import ./rows { Bench }
import ./state {
  approved, asked, booked, breaks, broken_rule, commit_tray, enter, holding, promised, record, save,
  set_promised, settle, stocked,
}

// DRY-2 has the line's one promise so far, and DRY-1 is waiting for the curator.
fn second_promise_breaks(turn: Int, promises_made: Int) -> Text {
  var before = holding(promised())
  save(edit before, promised(), number: 2)
  save(edit before, approved())
  broken_rule(before, "cora", :curator, state => {
    save(edit state, Request { ..approved(), promise: Promise { by: "cora", turn } })
    set_promised(edit state, 40)
    _ = state.lines.update("HV-1", line => { line.promises_made = promises_made })
  })
}

test "a new promise takes its turn behind the others, and its line counts it" {
  expect second_promise_breaks(2, 2) == ""
  expect second_promise_breaks(each(0, 1), 2).contains("takes its turn")
  expect second_promise_breaks(2, 1).contains("its turn is counted")
  expect breaks("its turn is counted", holding(promised()), "cora", :curator, state => {
    _ = state.lines.update("HV-1", line => { line.promises_made = 0 })
  })
}

test "two promises can't share a turn" {
  var before = holding(approved())
  save(edit before, approved(), number: 2)
  expect breaks("takes its turn", before, "cora", :curator, state => {
    save(edit state, promised(), number: 2)
    settle(edit state, promised())
    set_promised(edit state, 40)
  })
}

test "an approval isn't taken back while the quantity stays the same" {
  var before = holding(booked())
  commit_tray(edit before, 1)
  lessened = each(
    promised(),
    Request { ..booked(), promise: none },
    Request { ..booked(), approved_by: none },
  )
  expect breaks(
    "an approval stands",
    before,
    "cora",
    :curator,
    state => settle(edit state, lessened),
  )
}

fn may_end(request: Request, status: Status, user_id: Str, role: Role) -> Bool {
  not breaks("only its requester withdraws", holding(request), user_id, role, state => {
    settle(edit state, Request { ..request, status })
  })
}

// Rui made the request, Hana is in the same lab, and Omar isn't.
test "only its requester withdraws a request, and only an approver declines it" {
  for role in Role.all {
    expect may_end(promised(), :withdrawn, "rui", role)
    expect not may_end(promised(), :withdrawn, "hana", role)
    expect not may_end(promised(), :declined, "rui", role)
    expect may_end(asked(), :declined, "hana", role) == (role is :lab_head | :curator)
    expect may_end(promised(), :declined, "omar", role) == (role is :curator | :greenhouse)
    expect may_end(booked(), :declined, "omar", role) == (role is :curator)
  }

  expect breaks("only its requester withdraws", stocked(), "rui", :researcher, state => {
    save(edit state, Request { ..asked(), status: :declined })
  })
}

// Saves DRY-1 as handed over, with the event that tells of it.
fn hand(edit state: State, was: Request, by: Str, to: Str) {
  now = Request { ..was, requester: to, hand_overs: was.hand_overs + 1 }
  state.requests.put(("DRY", 1), Private("DRY", now))
  record(edit state, Text(by), :handed_over(was.requester, to))
}

fn hand_over_breaks(request: Request, by: Str, role: Role, to: Str) -> Text {
  var before = holding(request)
  for id in ["bo", "cora", "gus"] { before.memberships.put(id, "DRY") }
  before.memberships.put("omar", "RUST")
  broken_rule(before, by, role, state => hand(edit state, request, by, to))
}

const hand_over_rule =
  "a request is only handed over by its requester or its lab's head, and within its lab"

test "a request is only handed over by its requester or its lab's head, and within its lab" {
  for role in Role.all {
    expect hand_over_breaks(asked(), "rui", role, "bo") == ""
    expect hand_over_breaks(asked(), "hana", role, "bo")
      == if role is :lab_head { "" } else { hand_over_rule }
    expect hand_over_breaks(asked(), "omar", role, "bo") == hand_over_rule
    expect hand_over_breaks(asked(), "rui", role, "omar") == hand_over_rule
    expect hand_over_breaks(asked(), "rui", role, "nobody") == hand_over_rule
  }
}

test "a new quantity doesn't reset the count of hand-overs" {
  expect breaks(
    hand_over_rule,
    holding(Request { ..asked(), hand_overs: 1 }),
    "rui",
    :researcher,
    state => { save(edit state, Request { ..asked(), seeds: 21 }) },
  )
}

test "a request isn't handed to someone whose approval stands on it" {
  approver = each("hana", "cora", "gus")
  expect hand_over_breaks(asked(), "rui", :researcher, approver) == ""
  expect hand_over_breaks(booked(), "rui", :researcher, approver).contains("whose approval stands")
}

type Extra = nothing | approval | count | entry | bench | grow_out | other_request | other_history

test "a hand-over moves no seed and no bench space, and changes nothing but its requester" {
  var before = holding(asked())
  save(edit before, asked(), number: 2)
  commit_tray(edit before, 1)
  extra = each(Extra.all)
  broken = broken_rule(before, "rui", :curator, state => {
    hand(
      edit state,
      if extra is :approval { Request { ..asked(), approved_by: "bo" } } else { asked() },
      "rui",
      "hana",
    )
    match extra {
      :nothing | :approval => {}
      :count => _ = state.lines.update("HV-1", line => { line.packet.counted -= 1 })
      :entry => enter(edit state, "rui", :shipped(1))
      :bench => state.benches.put("North", Bench { trays: 6 })
      :grow_out => _ = state.grow_outs.update(1, grow_out => { grow_out.growth = :canceled })
      :other_request =>
        state.requests.put(("DRY", 2), Private("DRY", Request { ..asked(), seeds: 21 }))
      :other_history => record(edit state, none, :step_dropped(:other_promises), number: 2)
    }
  })

  expect if extra is :nothing { broken == "" } else { broken.contains("a hand-over moves no seed") }
}
