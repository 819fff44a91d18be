// What's true of the saved rows between any two changes. It's checked when a new release starts,
// and it's proved that each mutation keeps it true, so the other proofs may rest on it.
import server/private_rows { Private }
import ./greenhouse_rules
import ./request { Key, Request }
import ./rule_terms { opened }
import ./state { State }

pub spec fn is_valid(state: State) -> Bool {
  every key: Key {
    if state.requests.row(key) is some(stored) { fits(state, key, stored) }
  }
}

fn fits(state: State, key: Key, stored: Private<Request>) -> Bool {
  stored.owner == key.0
    and turn_is_counted(state, stored)
    and greenhouse_rules.booking_is_backed(state, key, stored)
}

fn turn_is_counted(state: State, stored: Private<Request>) -> Bool {
  request = opened(stored) else return false
  promise = request.promise else return true
  state.lines.get(request.line) is some(line) and promise.turn <= line.promises_made
}

pub proof fn new_state_is_valid() { claim is_valid(State {}) }

// A request can stop fitting by a change to itself, to its line or to its grow-out.
pub fn changed_rows_fit(before: State, after: State) -> Bool {
  requests_fit = after.requests.all_changes(before.requests, (key, _, new_row) => {
    fits(after, key, new_row else return true)
  })

  counters_rise = after.lines.all_changes(before.lines, (_, old_line, new_line) => {
    was = old_line else return true
    new_line is some(now) and now.promises_made >= was.promises_made
  })

  requests_fit and counters_rise and after.grow_outs.all_old_rows(before.grow_outs, grow_out => {
    key = grow_out.request else return true
    fits(after, key, after.requests.get(key) else return true)
  })
}

pub fn every_row_fits(state: State) -> Bool {
  claim if result { is_valid(state) }

  state.requests.all()
    .keys()
    .all(key => fits(state, key, state.requests.get(key) else return false))
}
