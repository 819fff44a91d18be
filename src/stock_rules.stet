// How the stock may change. `State.rules` holds every change to these.
import ../share/packet { Germination }
import ./roles { Role }
import ./rows { Line }
import ./state { State }

// Anyone may free the seeds that were promised to them, and an invariant keeps that total right.
pub fn lines_are_curated(before: State, after: State, role: Role) -> Bool {
  after.lines.all_changes(before.lines, (_, old_line, new_line) => {
    now = new_line else return false
    was = old_line else return role is :curator
    is_sowing = role is :greenhouse and now.packet.counted < was.packet.counted
    role is :curator
      or (description(now) == description(was)
        and (now.packet.counted == was.packet.counted or is_sowing))
  })
}

fn description(line: Line) -> (Text, Text, Text, Germination, Int) {
  (line.name, line.origin, line.traits, line.packet.germination, line.packet.reserve)
}

// The 10 is written out, so that this doesn't follow a change to the limit that it judges.
pub fn promises_leave_seed(before: State, after: State) -> Bool {
  after.lines.all_changes(before.lines, (_, old_line, new_line) => {
    now = new_line?.packet else return true
    now.promised <= (old_line?.packet.promised else 0) or now.left_after(now.promised) >= 10
  })
}

// A manager's only way to take seed is to sow it. That spares every promised seed, and leaves at
// least half of the others, rounded down.
pub fn sowings_hold_seed_back(before: State, after: State, role: Role) -> Bool {
  role is not :greenhouse or after.lines.all_changes(before.lines, (_, old_line, new_line) => {
    was = old_line?.packet else return true
    now = new_line?.packet else return false
    now.counted >= was.promised + (was.counted - was.promised) / 2
  })
}

// This goes by the count itself, and not by what the ledger says of it.
pub fn tests_spare_promised_seeds(before: State, after: State) -> Bool {
  after.lines.all_changes(before.lines, (_, old_line, new_line) => {
    was = old_line else return true
    now = new_line else return false
    (taken, unpromised) =
      (was.packet.counted - now.packet.counted, was.packet.counted - was.packet.promised)
    if now.running_test == was.running_test { return true }
    started = now.running_test else return taken == 0
    taken == started.seeds
      and taken >= 10
      and 2 * taken <= unpromised + 1
      and now.packet.promised == was.packet.promised
  })
}
