// These break each of the ledger's rules on purpose.
import time
import ../share/packet { Count, Packet, Seeds }
import ./request { Request }
import ./rows { EndedHarvest, Entry, GrowOut }
import ./rule_kit {
  breaks, broken_rule, enter, growing, holding, is_allowed, plant, promised, rescue, save,
  set_promised, settle, stocked,
}

// HV-1 starts with 200 seeds, a reserve of 60, and a test from 2027.
fn alter(edit state: State, make_edit: fn(edit Packet)) {
  _ = state.lines.update("HV-1", line => make_edit(edit line.packet))
}

fn set_count(edit state: State, counted: Count) {
  alter(edit state, packet => { packet.counted = counted })
}

fn result_from(year: Int) -> Germination {
  Germination { tested_on: time.Date { year, month: 2, day: 1 }, sown: 50, sprouted: 45 }
}

test "a ledger is only added to" {
  var before = stocked()
  enter(edit before, "cora", :recounted(210, "Spilled"))
  expect is_allowed(
    before,
    "cora",
    :curator,
    state => enter(edit state, "cora", :recounted(200, "Yearly")),
  )
  expect broken_rule(before, "cora", :curator, state => state.ledger.remove(("HV-1", 0)))
    == "a ledger is only added to"
}

test "a packet's count, test and reserve don't change without an entry" {
  expect breaks(
    "each change to a packet",
    stocked(),
    "gus",
    :greenhouse,
    state => set_count(edit state, 150),
  )
  expect breaks(
    "each change to a packet",
    stocked(),
    "cora",
    :curator,
    state => alter(edit state, packet => {
      match each(0..3) {
        0 => packet.counted = 900
        1 => packet.germination = result_from(2028)
        else => packet.reserve = 70
      }
    }),
  )
}

test "a recount's entry has the old count, the new one and the curator's own name" {
  honest = Entry { at: Moment.epoch(), by: "cora", change: :recounted(200, "Mice"), counted: 150 }
  (position, entry) = each(
    (0, honest),
    (1, honest),
    (0, Entry { ..honest, by: "gus" }),
    (0, Entry { ..honest, counted: 200 }),
    (0, Entry { ..honest, change: :recounted(160, "Mice") }),
    (0, Entry { ..honest, change: :reserve_changed(60, 60) }),
    (0, Entry { ..honest, change: :added(result_from(2027)) }),
  )

  broken = broken_rule(stocked(), "cora", :curator, state => {
    set_count(edit state, 150)
    state.ledger.put(("HV-1", 0), honest)
    state.ledger.put(("HV-1", position), entry)
  })

  expect if (position, entry) == (0, honest) {
    broken == ""
  } else {
    broken.contains("says just what")
  }
}

test "a test replaces the packet's unless it's older" {
  (year, is_applied) = (each(2026, 2028), each(true, false))
  broken = broken_rule(stocked(), "cora", :curator, state => {
    if is_applied {
      alter(edit state, packet => { packet.germination = result_from(year) })
    }

    enter(edit state, "cora", :tested(result_from(year)))
  })

  expect if is_applied == (year == 2028) { broken == "" } else { broken.contains("says just what") }
}

fn sowing_breaks(left: Count, entry: PacketChange, growth: Growth) -> Text {
  broken_rule(growing(:booked), "gus", :greenhouse, state => {
    set_count(edit state, left)
    plant(edit state, rescue(growth))
    enter(edit state, "gus", entry)
  })
}

test "a greenhouse manager takes just the seeds that are sown" {
  expect sowing_breaks(180, :sown(20), :sown(20)) == ""
  expect sowing_breaks(180, :sown(20), :booked).contains("didn't happen")
  expect sowing_breaks(180, :sown(20), :sown(5)).contains("each shipment, sowing")
  expect sowing_breaks(each(179, 200), :sown(20), :sown(20)).contains("says just what")
  expect sowing_breaks(180, :recounted(200, "Mice"), :booked).contains("says just what")
}

test "a greenhouse manager sows no more than half of the unpromised seeds" {
  expect sowing_breaks(100, :sown(100), :sown(100)) == ""
  expect sowing_breaks(99, :sown(101), :sown(101)).contains("at most half")
}

fn ended(growth: Growth, seeds: Seeds, by: Text) -> GrowOut {
  GrowOut { ..rescue(growth), ended_harvest: EndedHarvest { seeds, by } }
}

fn stocking_breaks(counted: Count, growth: Growth, year: Int = 2028) -> Text {
  broken_rule(growing(:harvested(90)), "cora", :curator, state => {
    set_count(edit state, counted)
    alter(edit state, packet => { packet.germination = result_from(year) })
    if growth is not :harvested(_) { plant(edit state, ended(growth, 90, "cora")) }
    enter(edit state, "cora", :harvest_stocked(90, result_from(year), 90))
  })
}

test "a harvest adds just its own seeds, with a new test, as it's taken into stock" {
  expect stocking_breaks(290, :stocked(90)) == ""
  expect stocking_breaks(290, :harvested(90)).contains("didn't happen")
  expect stocking_breaks(290, :stocked(80)).contains("each shipment, sowing")
  expect stocking_breaks(291, :stocked(90)).contains("says just what")
  expect stocking_breaks(290, :stocked(90), year: 2026).contains("says just what")
}

test "a harvest that's stocked keeps its size, in its grow-out and in the ledger" {
  (kept, by, entered) = each((90, "cora", 90), (9, "cora", 90), (90, "gus", 90), (90, "cora", 9))
  broken = broken_rule(growing(:harvested(90)), "cora", :curator, state => {
    set_count(edit state, 209)
    alter(edit state, packet => { packet.germination = result_from(2028) })
    plant(edit state, ended(:stocked(9), kept, by))
    enter(edit state, "cora", :harvest_stocked(9, result_from(2028), entered))
  })

  is_true = (kept, by, entered) == (90, "cora", 90)
  expect if is_true { broken == "" } else { broken.contains("a harvest's size") }
}

fn giving_up_breaks(was: Growth, now: GrowOut, entry: PacketChange?) -> Text {
  broken_rule(growing(was), "gus", :greenhouse, state => {
    plant(edit state, now)
    if entry is some(change) { enter(edit state, "gus", change) }
  })
}

test "a harvest that's given up keeps its size, and nothing else is said to be a harvest" {
  (lost, entry) = (ended(:given_up("Mold"), 90, "gus"), PacketChange.harvest_given_up(90, "Mold"))
  expect giving_up_breaks(:harvested(90), lost, entry) == ""
  for broken in [
    giving_up_breaks(:harvested(90), lost, none),
    giving_up_breaks(:harvested(90), lost, :harvest_given_up(9, "Mold")),
    giving_up_breaks(:harvested(90), lost, :harvest_given_up(90, "Mice")),
    giving_up_breaks(:harvested(90), rescue(:given_up("Mold")), entry),
    giving_up_breaks(:sown(5), lost, entry),
  ] {
    expect broken.contains("a harvest's size")
  }

  expect giving_up_breaks(:sown(5), rescue(:given_up("Mold")), entry).contains("didn't happen")
}

test "a shipment is entered as one, and has a request" {
  expect breaks("each shipment, sowing", holding(promised()), "cora", :curator, state => {
    settle(edit state, Request { ..promised(), status: :shipped })
    set_count(edit state, 180)
    enter(edit state, "cora", :recounted(200, "Mice"))
  })

  expect breaks("didn't happen", stocked(), "cora", :curator, state => {
    set_count(edit state, 180)
    enter(edit state, "cora", :shipped(20))
  })
}

test "two requests can't be sent the same seeds" {
  var before = holding(promised())
  save(edit before, promised(), number: 2)
  set_promised(edit before, 40)
  expect breaks("didn't happen", before, "cora", :curator, state => {
    save(edit state, Request { ..promised(), status: :shipped }, number: 2)
    settle(edit state, Request { ..promised(), status: :shipped })
    set_count(edit state, 180)
    enter(edit state, "cora", :shipped(20))
  })
}

// ## A test under way

fn running(seeds: Seeds) -> RunningTest {
  RunningTest { id: "first", seeds, started_on: time.Date { year: 2028, month: 2, day: 1 } }
}

fn set_test(edit state: State, running_test: RunningTest?) {
  _ = state.lines.update("HV-1", line => { line.running_test = running_test })
}

fn under_test(take state: State) -> State {
  var testing = state
  set_test(edit testing, running(50))
  testing
}

// What a curator would break by leaving this count and this test, with this entry.
fn testing_breaks(before: State, counted: Count, now: RunningTest?, entry: PacketChange) -> Text {
  broken_rule(before, "cora", :curator, state => {
    set_count(edit state, counted)
    set_test(edit state, now)
    if entry is :test_finished(result) {
      alter(edit state, packet => { packet.germination = result })
    }

    enter(edit state, "cora", entry)
  })
}

test "a test's start takes just its seeds, from 10 to half of the unpromised ones" {
  for seeds in [9, 10, 100, 101] {
    broken = testing_breaks(stocked(), 200 - seeds, running(seeds), :test_started(seeds))
    expect if seeds is 10 | 100 { broken == "" } else { broken.contains("a test takes from 10") }
  }

  expect testing_breaks(holding(promised()), 109, running(91), :test_started(91))
    .contains("a test takes from 10")
  for broken in [
    testing_breaks(stocked(), 200, running(50), :test_started(50)),
    testing_breaks(stocked(), 150, running(40), :test_started(50)),
    testing_breaks(stocked(), 150, none, :test_started(50)),
    testing_breaks(stocked(), 150, running(50), :recounted(200, "A test")),
    testing_breaks(under_test(stocked()), 150, running(50), :test_started(50)),
  ] {
    expect broken.contains("says just what")
  }
}

test "a test ends once, with an entry, and no seed comes or goes" {
  ending: PacketChange = each(:test_finished(result_from(2028)), :test_abandoned("Mold"))
  before = under_test(stocked())
  expect testing_breaks(before, 200, none, ending) == ""
  expect breaks(
    "each change to a packet",
    before,
    "cora",
    :curator,
    state => set_test(edit state, none),
  )
  for broken in [
    testing_breaks(before, 250, none, ending),
    testing_breaks(before, 150, none, ending),
    testing_breaks(before, 200, running(50), ending),
    testing_breaks(stocked(), 200, none, ending),
    testing_breaks(before, 200, none, :tested(result_from(2026))),
    testing_breaks(before, 200, none, :test_finished(result_from(2029))),
    testing_breaks(before, 200, none, :test_finished(Germination {
      ..result_from(2028),
      sown: 45,
    })),
  ] {
    expect broken.contains("says just what")
  }
}

test "nothing is shipped or stocked while a test is under way" {
  expect breaks(
    "has a test under way",
    under_test(holding(promised())),
    "cora",
    :curator,
    state => {
      settle(edit state, Request { ..promised(), status: :shipped })
      set_count(edit state, 180)
      enter(edit state, "cora", :shipped(20))
    },
  )

  expect breaks("says just what", under_test(growing(:harvested(90))), "cora", :curator, state => {
    set_count(edit state, 290)
    alter(edit state, packet => { packet.germination = result_from(2028) })
    plant(edit state, ended(:stocked(90), 90, "cora"))
    enter(edit state, "cora", :harvest_stocked(90, result_from(2028), 90))
  })
}

// ## Striking out a test

// In the order that they were entered. The last two share a date, so the last is the latest.
fn three_results() -> List<Germination> {
  [result_from(2025), Germination { ..result_from(2026), sprouted: 30 }, result_from(2026)]
}

fn thrice_tested() -> State {
  var state = stocked()
  for result in three_results() { enter(edit state, "cora", :tested(result)) }
  alter(edit state, packet => { packet.germination = result_from(2026) })
  state
}

// `entry` and `successor` are positions among the three results.
fn strike_out(edit state: State, entry: Int, successor: Int) {
  struck = state.lines.get("HV-1")?.packet.germination else panic("there's no such line")
  alter(edit state, packet => { packet.germination = three_results()[successor] })
  enter(edit state, "cora", :test_struck_out(entry, struck, "Misdated"))
}

test "only a line's latest test is struck out, and the latest of the rest takes over" {
  var before = thrice_tested()
  for latest in reverse 0..3 {
    for entry in 0..3 {
      for successor in 0..3 {
        broken =
          broken_rule(before, "cora", :curator, state => strike_out(edit state, entry, successor))
        expect if (entry, successor) == (latest, latest - 1) {
          broken == ""
        } else {
          broken.contains("the latest of the rest")
        }
      }
    }

    if latest > 0 { strike_out(edit before, latest, latest - 1) }
  }
}

test "a strike-out moves no seed, and doesn't end a test under way" {
  expect breaks("says just what", under_test(thrice_tested()), "cora", :curator, state => {
    if each(true, false) { set_count(edit state, 250) } else { set_test(edit state, none) }
    strike_out(edit state, 2, 1)
  })
}
