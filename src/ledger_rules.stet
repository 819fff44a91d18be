// Ties each packet to its ledger, and its ledger to the shipments and the grow-outs. So no seed
// comes or goes without an entry that says how. `State.rules` holds every change to these.
import ../share/packet { Germination }
import ./roles { Role }
import ./rows { Growth, Line, PacketChange, Reason, RunningTest }
import ./rule_terms { inside, seeds_shipped }
import ./state { State }

// What the ledger keeps track of. The promised seeds have an invariant of their own.
data Figures { counted: Int, germination: Germination, reserve: Int, running_test: RunningTest? }

fn figures(line: Line) -> Figures {
  Line { packet, running_test, .. } = line
  Figures {
    counted: packet.counted,
    germination: packet.germination,
    reserve: packet.reserve,
    running_test,
  }
}

// What this change has added to a line's ledger. `entries_are_true` allows just one entry.
pub fn new_entry(before: State, after: State, code: Str) -> PacketChange? {
  position = before.ledger.count_under(code)
  if before.ledger.has((code, position)) { return none }
  after.ledger.get((code, position))?.change
}

pub fn packet_changes_are_entered(before: State, after: State) -> Bool {
  after.lines.all_changes(before.lines, (code, old_line, new_line) => {
    now = new_line else return false
    (old_line is some(was) and figures(was) == figures(now))
      or new_entry(before, after, code) is not none
  })
}

pub fn movements_are_entered(before: State, after: State) -> Bool {
  shipments_are_entered = after.requests.all_changes(before.requests, (_, _, new_row) => {
    request = inside(new_row else return false)
    request.status is not :shipped or new_entry(before, after, request.line) is some(:shipped(_))
  })

  shipments_are_entered and after.grow_outs.all_changes(before.grow_outs, (_, _, new_row) => {
    grow_out = new_row else return false
    entry = new_entry(before, after, grow_out.line)
    match grow_out.growth {
      :sown(seeds) => entry is some(:sown(entered)) and entered == seeds
      :stocked(seeds) => entry is some(:harvest_stocked(entered, _, _)) and entered == seeds
      else => true
    }
  })
}

// Once a harvest is stocked or given up, its grow-out and the ledger both keep how large it was.
pub fn harvests_are_accounted_for(before: State, after: State, user_id: Str) -> Bool {
  after.grow_outs.all_changes(before.grow_outs, (_, old_row, new_row) => {
    now = new_row else return false
    some(:harvested(harvested)) =
      old_row?.growth else return now.ended_harvest == old_row?.ended_harvest
    is_entered = match (now.growth, new_entry(before, after, now.line)) {
      (:stocked(_), some(:harvest_stocked(_, _, entered))) => entered == harvested
      (:given_up(why), some(:harvest_given_up(entered, said))) =>
        entered == harvested and said == why
      else => false
    }

    is_entered
      and now.ended_harvest is some(ended)
      and ended.seeds == harvested
      and ended.by == user_id
  })
}

pub fn entries_are_true(before: State, after: State, user_id: Str, role: Role) -> Bool {
  after.ledger.all_changes(before.ledger, ((code, position), _, new_entry) => {
    entry = new_entry else return false
    now = figures(after.lines.get(code) else return false)
    was = before.lines.get(code).map(line => figures(line))
    position == before.ledger.count_under(code)
      and entry.by == user_id
      and role
        == (if entry.change is :sown(_) | :harvest_given_up(_, _) {
          Role.greenhouse
        } else {
          Role.curator
        })
      and entry.counted == now.counted
      and explains(entry.change, was, now)
  })
}

// Whether the entry accounts for the whole difference in the packet.
fn explains(change: PacketChange, earlier: Figures?, now: Figures) -> Bool {
  was = earlier
    else return change is :added(result) and result == now.germination and now.running_test is none
  match change {
    :added(_) | :restocked(_, _) => false
    :tested(result) => now == with_result(was, result)
    :test_started(seeds) => was.running_test is none
      and now.running_test?.seeds == seeds
      and now == Figures { ..was, counted: was.counted - seeds, running_test: now.running_test }
    :test_finished(result) => was.running_test is some(running)
      and (result.sown, result.tested_on) == (running.seeds, running.started_on)
      and now == Figures { ..with_result(was, result), running_test: none }
    :test_abandoned(_) => was.running_test is not none
      and now == Figures { ..was, running_test: none }
    :test_struck_out(_, struck, _) => was == Figures { ..now, germination: struck }
    :harvest_given_up(_, _) => now == was
    :recounted(counted, _) => was == Figures { ..now, counted }
    :reserve_changed(from, to) => from == was.reserve and now == Figures { ..was, reserve: to }
    :shipped(seeds) | :sown(seeds) => now == Figures { ..was, counted: was.counted - seeds }
    :harvest_stocked(seeds, result, _) => result.tested_on >= was.germination.tested_on
      and was.running_test is none
      and now == Figures { ..was, counted: was.counted + seeds, germination: result }
  }
}

fn with_result(was: Figures, result: Germination) -> Figures {
  if result.tested_on < was.germination.tested_on {
    was
  } else {
    Figures { ..was, germination: result }
  }
}

// `explains` keeps a line at its latest test as new ones are entered, and this as they're struck
// out.
pub fn strike_outs_leave_the_latest(before: State, after: State) -> Bool {
  after.ledger.all_changes(before.ledger, ((code, _), _, new_entry) => {
    :test_struck_out(entry, struck, _) = (new_entry else return false).change else return true
    (_, successor) = latest_test(after, code) else return false
    latest_test(before, code) == (entry, struck)
      and after.lines.get(code)?.packet.germination == successor
  })
}

// A line's latest test that isn't struck out, with the position of its entry.
fn latest_test(state: State, code: Str) -> (Int, Germination)? {
  var struck = Set<Int>(), latest: (Int, Germination)? = none
  for row in state.ledger.all().under(code).reversed() {
    position = row.key().1
    match row.value().change {
      :test_struck_out(entry, _, _) => _ = struck.add(entry)
      :added(result)
          | :tested(result)
          | :test_finished(result)
          | :restocked(_, result)
          | :harvest_stocked(_, result, _) => {
        is_outranked = latest is some((_, other)) and other.tested_on >= result.tested_on
        if not is_outranked and not struck.has(position) { latest = (position, result) }
      }
      else => {}
    }
  }

  latest
}

// This goes by totals, so that two shipments or two sowings can't share one entry.
pub fn entered_movements_happened(before: State, after: State) -> Bool {
  after.ledger.all_changes(before.ledger, ((code, _), _, new_entry) => {
    match (new_entry else return false).change {
      :shipped(seeds) => has_shipped_just(before, after, code, seeds)
      :sown(seeds) => one_more_has_reached(before, after, code, :sown(seeds))
      :harvest_stocked(seeds, _, _) => one_more_has_reached(before, after, code, :stocked(seeds))
      :harvest_given_up(seeds, why) => one_more_is_given_up(before, after, code, seeds, why)
      :restocked(_, _) => false
      :added(_) | :tested(_) | :recounted(_, _) | :reserve_changed(_, _) => true
      :test_started(_) | :test_finished(_) | :test_abandoned(_) | :test_struck_out(_, _, _) => true
    }
  })
}

fn has_shipped_just(before: State, after: State, code: Str, seeds: Int) -> Bool {
  after.requests.total_change(before.requests, stored => seeds_shipped(stored)) == seeds
    and after.requests.all_changes(before.requests, (_, _, new_row) => {
      request = inside(new_row else return false)
      request.status is not :shipped or request.line == code
    })
}

fn one_more_has_reached(before: State, after: State, code: Str, growth: Growth) -> Bool {
  gained = after.grow_outs.total_change(before.grow_outs, grow_out => {
    if grow_out.line == code and grow_out.growth == growth { 1 } else { 0 }
  })

  gained == 1
}

fn one_more_is_given_up(before: State, after: State, code: Str, seeds: Int, why: Reason) -> Bool {
  gained = after.grow_outs.total_change(before.grow_outs, grow_out => {
    is_that_harvest = grow_out.line == code and grow_out.ended_harvest?.seeds == seeds
    if is_that_harvest and grow_out.growth == :given_up(why) { 1 } else { 0 }
  })

  gained == 1
}
