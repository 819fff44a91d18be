// These break the rules on the greenhouse step and on holds on purpose.
import time
import server/private_rows { Private }
import ../share/packet { Count, Germination }
import ./request { Promise }
import ./rows { EndedHarvest }
import ./rule_kit {
  approved, asked, booked, breaks, broken_rule, commit_tray, enter, holding, is_allowed, past_ties,
  promised, record, save, set_promised, stocked, with_step,
}

const step_rule =
  "a request has the greenhouse step just when it needs it, and its history says why"

fn result(sprouted: Count) -> Germination {
  Germination { tested_on: time.Date { year: 2027, month: 2, day: 1 }, sown: 50, sprouted }
}

// Records a test of HV-1, and adds each event to the request that has its number.
fn retest_breaks(before: State, sprouted: Count, events: List<(Int, Happening)>) -> Text {
  broken_rule(before, "cora", :curator, state => {
    _ = state.lines.update("HV-1", line => { line.packet.germination = result(sprouted) })
    enter(edit state, "cora", :tested(result(sprouted)))
    for (number, what) in events { record(edit state, none, what, number: number) }
  })
}

fn added(sprouted: Count, left: Int) -> Happening {
  :step_added(:germination(result(sprouted)), left, 60)
}

// The request leaves 180 seeds, and the reserve is 60. At 32% 57 are alive, and at 34% 61 are.
test "a poor result has to add the step, with that result and the true figures" {
  before = holding(each(asked(), promised()))
  expect retest_breaks(before, 16, [(1, added(16, 57))]) == ""
  expect retest_breaks(before, 16, []) == step_rule

  untrue: List<Happening> = [
    added(15, 57),
    added(16, 58),
    :step_added(:germination(result(16)), 57, 61),
    :step_added(:recount, 57, 60),
  ]

  for what in untrue { expect retest_breaks(before, 16, [(1, what)]) == step_rule }
}

test "a request that doesn't need the step isn't given it, and doesn't keep it" {
  expect retest_breaks(holding(promised()), 17, []) == ""
  expect retest_breaks(holding(promised()), 17, [(1, added(17, 61))]) == step_rule
  expect retest_breaks(with_step(promised()), 17, []) == step_rule
  expect retest_breaks(with_step(promised()), 17, [(1, :step_dropped(:germination(result(17))))])
    == ""
  expect retest_breaks(with_step(promised()), 16, [(1, :step_dropped(:germination(result(16))))])
    == step_rule
}

test "the step goes by the order of the promises, and not by the requests' numbers" {
  var before = holding(Request { ..approved(), promise: Promise { by: "cora", turn: 2 } })
  save(edit before, promised(), number: 2)
  for number in [3, 4] { save(edit before, asked(), number: number) }
  set_promised(edit before, 40)

  // At 34%, DRY-2 leaves 61 and DRY-1 leaves 54. The other two don't count against each other.
  expect retest_breaks(before, 17, [(1, added(17, 54)), (3, added(17, 47)), (4, added(17, 47))])
    == ""
  expect retest_breaks(before, 17, [(2, added(17, 54)), (3, added(17, 47)), (4, added(17, 47))])
    == step_rule
}

test "a new request has the step at once if it would leave less than the reserve" {
  (seeds, is_told) = (each(80, 81), each(true, false))
  broken = broken_rule(stocked(), "rui", :researcher, state => {
    save(edit state, Request { ..asked(), seeds })
    if is_told {
      record(edit state, none, :step_added(:quantity(seeds), (200 - seeds) / 2, 60))
    }
  })

  expect broken == if is_told == (seeds == 81) { "" } else { step_rule }
}

// The request leaves 100 seeds. At 50% it dips, at 58% it still does, and at 60% it doesn't.
test "a curator's test doesn't take their own request out of the reserve" {
  (requester, sprouted) = (each("rui", "cora"), each(29, 30))
  before = with_step(Request { ..asked(), requester, seeds: 100 })
  dropped: List<(Int, Happening)> = [(1, :step_dropped(:germination(result(30))))]
  broken = retest_breaks(before, sprouted, if sprouted == 30 { dropped } else { [] })
  expect if (requester, sprouted) == ("cora", 30) {
    broken.contains("their own request")
  } else {
    broken == ""
  }
}

test "a curator's test doesn't end the dip of a request that they once asked for or resized" {
  (what, is_own) = each(past_ties)
  var before = with_step(Request { ..asked(), seeds: 100 })
  record(edit before, "cora", what)
  broken = retest_breaks(before, 30, [(1, :step_dropped(:germination(result(30))))])
  expect if is_own { broken.contains("their own request") } else { broken == "" }
}

// Two promises of 50 seeds. The first leaves 75 alive, and the second leaves 50, so has the step.
fn second() -> Request {
  Request { ..approved(), seeds: 50, promise: Promise { by: "cora", turn: 2 } }
}

fn queue_of_two() -> State {
  var state = with_step(second())
  save(edit state, Request { ..promised(), seeds: 50 }, number: 2)
  set_promised(edit state, 100)
  state
}

fn ship(edit state: State, request: Request, number: Int) {
  save(edit state, Request { ..request, status: :shipped }, number: number)
  set_promised(edit state, 50)
  _ = state.lines.update("HV-1", line => { line.packet.counted = 150 })
  enter(edit state, "cora", :shipped(50))
}

test "a request that has the step can't get around it by shipping ahead of its turn" {
  expect is_allowed(queue_of_two(), "cora", :curator, state => {
    ship(edit state, Request { ..promised(), seeds: 50 }, 2)
  })

  expect breaks("step is obeyed", queue_of_two(), "cora", :curator, state => {
    ship(edit state, second(), 1)
    record(edit state, none, :step_added(:other_promises, 50, 60), number: 2)
  })

  // Here the first dips already, so nothing else changes.
  var both_dip = with_step(second())
  save(edit both_dip, Request { ..promised(), seeds: 90 }, number: 2)
  record(edit both_dip, none, :step_added(:recount, 55, 60), number: 2)
  set_promised(edit both_dip, 140)
  expect breaks("step is obeyed", both_dip, "cora", :curator, state => {
    ship(edit state, second(), 1)
    set_promised(edit state, 90)
  })
}

test "even with bench space, a shipment doesn't push an earlier promise into the reserve" {
  var before = queue_of_two()
  with_space = Request { ..second(), booking: booked().booking }
  save(edit before, with_space)
  commit_tray(edit before, 1)
  expect breaks("step is obeyed", before, "cora", :curator, state => {
    ship(edit state, with_space, 1)
    record(edit state, none, :step_added(:other_promises, 50, 60), number: 2)
  })
}

test "a greenhouse manager only declines a request that has the step" {
  has_step = each(true, false)
  before = if has_step { with_step(promised()) } else { holding(promised()) }
  broken = broken_rule(before, "gus", :greenhouse, state => {
    state.requests.put(("DRY", 1), Private("DRY", Request { ..promised(), status: :declined }))
    record(edit state, "gus", :declined("No room"))
    set_promised(edit state, 0)
  })

  expect if has_step { broken == "" } else { broken.contains("step is obeyed") }
}

test "a greenhouse manager can't book an ordinary request by giving it the step" {
  expect breaks("step is obeyed", holding(promised()), "gus", :greenhouse, state => {
    save(edit state, booked())
    commit_tray(edit state, 1)
    record(edit state, none, :step_added(:other_promises, 90, 60))
  })
}

// The request leaves 180 seeds. At 4% 7 are alive, and at 6% 10 are.
test "what a history says of a hold is true" {
  var before = with_step(booked())
  commit_tray(edit before, 1)
  held: Happening = :held(:germination(result(2)), 7)
  expect retest_breaks(before, 2, [(1, held)]) == ""

  var on_hold = copy before
  _ = on_hold.lines.update("HV-1", line => { line.packet.germination = result(2) })
  record(edit on_hold, none, held)
  expect retest_breaks(on_hold, 3, [(1, :hold_lifted(:germination(result(3))))]) == ""

  for broken in [
    retest_breaks(before, 3, [(1, :held(:germination(result(3)), 10))]),
    retest_breaks(before, 2, [(1, :held(:germination(result(2)), 8))]),
    retest_breaks(before, 2, [(1, :held(:germination(result(1)), 7))]),
    retest_breaks(before, 2, [(1, held), (1, held)]),
    retest_breaks(with_step(promised()), 2, [(1, held)]),
    retest_breaks(before, 3, [(1, :hold_lifted(:germination(result(3))))]),
    retest_breaks(on_hold, 1, [(1, :hold_lifted(:germination(result(1))))]),
    retest_breaks(on_hold, 3, [(1, :hold_lifted(:recount))]),
  ] {
    expect broken.contains("says of a hold")
  }
}

test "a history tells of each hold by a test" {
  var before = with_step(booked())
  commit_tray(edit before, 1)
  expect retest_breaks(before, 3, []) == ""
  expect retest_breaks(before, 2, []) == "a history tells of each hold by a test"
}

// The request had stopped dipping. Its own harvest of 20 is stocked, so it then leaves 200 seeds.
fn harvest_breaks(sprouted: Count, events: List<Happening>) -> Text {
  var before = with_step(booked())
  commit_tray(edit before, 0)
  _ = before.grow_outs.update(1, grow_out => { grow_out.growth = :harvested(20) })
  broken_rule(before, "cora", :curator, state => {
    _ = state.lines.update("HV-1", line => {
      (line.packet.counted, line.packet.germination) = (220, result(sprouted))
    })

    _ = state.grow_outs.update(1, grow_out => {
      (grow_out.growth, grow_out.ended_harvest) =
        (:stocked(20), EndedHarvest { seeds: 20, by: "cora" })
    })

    enter(edit state, "cora", :harvest_stocked(20, result(sprouted), 20))
    state.requests.put(("DRY", 1), Private("DRY", promised()))
    record(edit state, "cora", :booking_fulfilled)
    for what in events { record(edit state, none, what) }
  })
}

test "a step that only bench space was keeping ends with it, and a harvest's test adds it afresh" {
  lapsed: Happening = :step_dropped(:grow_out_ended)
  expect harvest_breaks(20, [lapsed]) == ""
  expect harvest_breaks(20, [:step_dropped(:harvest(result(20)))]) == step_rule
  expect harvest_breaks(10, [lapsed, :step_added(:harvest(result(10)), 40, 60)]) == ""
  expect harvest_breaks(10, []) == step_rule

  poor = [lapsed, :step_added(:harvest(result(2)), 8, 60)]
  expect harvest_breaks(2, poor + [:held(:harvest(result(2)), 8)]) == ""
  expect harvest_breaks(2, poor).contains("each hold by a test")
}
