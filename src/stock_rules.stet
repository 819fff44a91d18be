// How the stock may change. `State.rules` holds every change to these.
import ./roles { Role }
import ./state { State }

pub fn lines_are_curated(before: State, after: State, role: Role) -> Bool {
  after.lines.all_changes(before.lines, (_, _, line) => line is not none and role is :curator)
}

// The 10 is written out, so that this doesn't follow a change to the limit that it judges.
pub fn promises_leave_seed(before: State, after: State) -> Bool {
  after.lines.all_changes(before.lines, (_, old_line, new_line) => {
    now = new_line?.packet else return true
    now.promised <= (old_line?.packet.promised else 0) or now.left_after(now.promised) >= 10
  })
}
