// The rules on the greenhouse step and on holds. A request's history has the step just when it
// needs it, tells of each hold by a test, and gives the true cause of both. The step is obeyed, and
// no curator takes it off their own request. These work out the queue in their own way, and share
// nothing with reserve.stet or access.stet.
import ../share/packet { Packet }
import ./ledger_rules
import ./request { Cause, Happening, Key, Request }
import ./roles { Role }
import ./rule_terms { happening, inside, is_own, line_of }
import ./state { State }

pub fn steps_are_explained(before: State, after: State) -> Bool {
  touched_lines(before, after).all(code => line_is_explained(before, after, code))
}

fn touched_lines(before: State, after: State) -> Set<Text> {
  var codes = Set<Text>()
  _ = after.lines.all_changes(before.lines, (code, _, _) => {
    _ = codes.add(code)
    true
  })

  // Every change to a request adds to its history, so this finds those too.
  _ = after.events.all_changes(before.events, ((lab, number, _), _, _) => {
    if after.requests.get((lab, number)) is some(stored) { _ = codes.add(line_of(stored)) }
    true
  })

  codes
}

// Each open request on the line, with how many seeds it and the promises ahead of it would take.
fn takings(state: State, code: Str) -> List<(Key, Int)> {
  places = state.requests.all_with_key(it => it.open_on, code).map(row => {
    request = inside(row.value())
    (row.key(), request.promise?.turn, request.seeds)
  })

  var taken = List<(Key, Int)>(), ahead = 0
  for (key, turn, seeds) in places.sorted_by(it => it.1 else Int.max_value()) {
    taken.push((key, ahead + seeds))
    if turn is not none { ahead += seeds }
  }

  taken
}

fn living_after(packet: Packet, taken: Int) -> Int {
  max(packet.counted - taken, 0) * packet.germination.sprouted / packet.germination.sown
}

fn line_is_explained(before: State, after: State, code: Str) -> Bool {
  packet = after.lines.get(code)?.packet else return false
  takings(after, code).all(((key, taken)) => {
    request = inside(after.requests.get(key) else return false)
    request_is_explained(before, after, key, request, packet, taken)
  })
}

// `taken` is how many seeds the request and the promises ahead of it would take.
fn request_is_explained(
  before: State,
  after: State,
  key: Key,
  request: Request,
  packet: Packet,
  taken: Int,
) -> Bool {
  left = living_after(packet, taken)
  needs_step = left < packet.reserve or request.booking is not none
  (position, word) = last_word_on_step(after, key) else return not needs_step
  is_old = before.events.has((key.0, key.1, position))
  has_lapsed = step_has_lapsed(before, key, request, taken)
  match word {
    :step_added(_, _, _) if is_old => needs_step and not has_lapsed
    :step_added(cause, said_left, reserve) => needs_step
      and (said_left, reserve) == (left, packet.reserve)
      and is_cause(before, after, key, request, cause)
    :step_dropped(cause) if has_lapsed => not needs_step and cause is :grow_out_ended
    :step_dropped(cause) =>
      not needs_step and (is_old or is_cause(before, after, key, request, cause))
    else => false
  }
}

// Whether this change has ended the grow-out of a request that no longer dipped. That was all that
// kept its step, so whatever first added the step is no reason for it now.
fn step_has_lapsed(before: State, key: Key, request: Request, taken: Int) -> Bool {
  if request.promise is none or request.booking is not none { return false }
  had_bench_space(before, key)
    and before.lines.get(request.line)?.packet is some(was)
    and living_after(was, taken) >= was.reserve
}

fn had_bench_space(before: State, key: Key) -> Bool {
  before.requests.get(key) is some(stored) and inside(stored).booking is not none
}

// A request with the step only ships with bench space, no shipment gives another request the step,
// and a greenhouse manager only decides on a request that has it.
pub fn steps_are_obeyed(before: State, after: State, role: Role) -> Bool {
  after.requests.all_changes(before.requests, (key, old_row, new_row) => {
    was = inside(old_row else return true)
    now = inside(new_row else return false)
    had_step = last_word_on_step(before, key) is some((_, :step_added(_, _, _)))
    match now.status {
      :shipped => (was.booking is not none or not had_step) and adds_no_step(before, after)
      :declined => had_step or role is not :greenhouse
      :open => had_step or now.booking is none
      :withdrawn => true
    }
  })
}

fn adds_no_step(before: State, after: State) -> Bool {
  after.events.all_changes(before.events, (_, _, new_row) => {
    happening(new_row else return false) is not some(:step_added(_, _, _))
  })
}

// After a test, a strike-out, a recount, a new reserve or a harvest, the caller's own dips are all
// still dips.
pub fn own_dips_remain(before: State, after: State, user_id: Str) -> Bool {
  after.ledger.all_changes(before.ledger, ((code, _), _, new_entry) => {
    if new_entry?.change is some(:added(_) | :shipped(_) | :sown(_) | :test_started(_)) {
      return true
    }

    was = before.lines.get(code)?.packet else return false
    now = after.lines.get(code)?.packet else return false
    takings(after, code).all(((key, taken)) => {
      living_after(was, taken) >= was.reserve
        or living_after(now, taken) < now.reserve
        or not is_own(
          before.events,
          key,
          inside(after.requests.get(key) else return false),
          user_id,
        )
    })
  })
}

// A new hold is of a request that had bench space, which this change's test has brought into the
// last seeds. A hold is only lifted from a request that has one, once it's clear of them.
pub fn holds_are_true(before: State, after: State) -> Bool {
  var taken_by = Map<Key, Int>()
  after.events.all_changes(before.events, ((lab, number, _), _, new_row) => {
    what = happening(new_row else return false) else return false
    if what is not :held(_, _) | :hold_lifted(_) { return true }

    key: Key = (lab, number)
    request = inside(after.requests.get(key) else return false)
    if not taken_by.has(key) {
      for (other, seeds) in takings(after, request.line) { taken_by[other] = seeds }
    }

    taken = taken_by.get(key) else return false
    left_before = living_after(before.lines.get(request.line)?.packet else return false, taken)
    left = living_after(after.lines.get(request.line)?.packet else return false, taken)
    holds = holds_shown(after, key)
    match what {
      :held(cause, said_left) => holds == 1
        and had_bench_space(before, key)
        and said_left == left
        and left < 10 <= left_before
        and cause is :test_started(_, _) | :germination(_) | :harvest(_) | :strike_out(_)
        and is_cause(before, after, key, request, cause)
      :hold_lifted(cause) =>
        holds == 0 and left >= 10 and is_cause(before, after, key, request, cause)
      else => false
    }
  })
}

// Each request that had bench space is told of a test that brings it into the last seeds.
pub fn holds_are_told(before: State, after: State) -> Bool {
  after.ledger.all_changes(before.ledger, ((code, _), _, _) => {
    was = before.lines.get(code) else return true
    now = after.lines.get(code) else return false
    is_test =
      now.packet.germination != was.packet.germination or now.running_test != was.running_test
    not is_test or takings(after, code).all(((key, taken)) => {
      is_stopped = living_after(now.packet, taken) < 10 <= living_after(was.packet, taken)
      not is_stopped or not had_bench_space(before, key) or holds_shown(after, key) == 1
    })
  })
}

fn holds_shown(state: State, key: Key) -> Int {
  state.events.count_by(it => it.held, key) - state.events.count_by(it => it.hold_lifted, key)
}

// The latest event that added or dropped a request's step, with its position in the history.
fn last_word_on_step(state: State, key: Key) -> (Int, Happening)? {
  for row in state.events.all().under(key).reversed() {
    what = try happening(row.value())
    if what is :step_added(_, _, _) | :step_dropped(_) { return (row.key().2, what) }
  }

  none
}

// Whether this is what the change has done.
fn is_cause(before: State, after: State, key: Key, request: Request, cause: Cause) -> Bool {
  earlier = before.requests.get(key).map(stored => inside(stored))
  match ledger_rules.new_entry(before, after, request.line) {
    some(:tested(result) | :test_finished(result)) => cause == :germination(result)
    some(:test_started(seeds)) => after.lines.get(request.line)?.running_test is some(running)
      and cause == :test_started(seeds, running.started_on)
    some(:test_struck_out(_, _, _)) =>
      after.lines.get(request.line) is some(line) and cause == :strike_out(line.packet.germination)
    some(:harvest_stocked(_, result, _)) => cause == :harvest(result)
    some(:recounted(_, _)) => cause is :recount
    some(:reserve_changed(_, _)) => cause is :reserve
    some(:sown(_)) => cause is :sowing
    _ if earlier?.seeds != request.seeds => cause == :quantity(request.seeds)
    else => cause is :other_promises
  }
}
