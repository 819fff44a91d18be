// How the stock may change. `State.rules` holds every change to these.
import ../share/packet { Germination }
import ./roles { Role }
import ./rows { Line }
import ./state { State }

// Anyone may free the seeds that were promised to them, and an invariant keeps that total right.
pub fn lines_are_curated(before: State, after: State, role: Role) -> Bool {
  after.lines.all_changes(before.lines, (_, old_line, new_line) => {
    now = new_line else return false
    was = old_line else return role is :curator
    is_sowing = role is :greenhouse and now.packet.counted < was.packet.counted
    role is :curator
      or (description(now) == description(was)
        and (now.packet.counted == was.packet.counted or is_sowing))
  })
}

fn description(line: Line) -> (Text, Text, Text, Germination, Int) {
  (line.name, line.origin, line.traits, line.packet.germination, line.packet.reserve)
}

// The 10 is written out, so that this doesn't follow a change to the limit that it judges.
pub fn promises_leave_seed(before: State, after: State) -> Bool {
  after.lines.all_changes(before.lines, (_, old_line, new_line) => {
    now = new_line?.packet else return true
    now.promised <= (old_line?.packet.promised else 0) or now.left_after(now.promised) >= 10
  })
}
