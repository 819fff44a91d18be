// How the stock may change. `State.rules` holds every change to these.
import ../share/packet { Germination }
import ./roles { Role }
import ./rows { Line }
import ./rule_terms { is_under_way, trays_held }
import ./state { State }

// Anyone may free the seeds that were promised to them, and an invariant keeps that total right.
pub fn lines_are_curated(before: State, after: State, role: Role) -> Bool {
  after.lines.all_changes(before.lines, (_, old_line, new_line) => {
    now = new_line else return false
    was = old_line else return role is :curator
    is_sowing = role is :greenhouse and now.packet.counted < was.packet.counted
    role is :curator
      or (description(now) == description(was)
        and (now.packet.counted == was.packet.counted or is_sowing))
  })
}

fn description(line: Line) -> (Text, Text, Text, Germination, Int) {
  (line.name, line.origin, line.traits, line.packet.germination, line.packet.reserve)
}

// The 10 is written out, so that this doesn't follow a change to the limit that it judges.
pub fn promises_leave_seed(before: State, after: State) -> Bool {
  after.lines.all_changes(before.lines, (_, old_line, new_line) => {
    now = new_line?.packet else return true
    now.promised <= (old_line?.packet.promised else 0) or now.left_after(now.promised) >= 10
  })
}

// This keeps a harvest from being stocked twice.
pub fn finished_grow_outs_stay_so(before: State, after: State) -> Bool {
  after.grow_outs.all_old_rows(before.grow_outs, grow_out => is_under_way(grow_out))
}

pub fn trays_add_up(before: State, after: State) -> Bool {
  after.grow_outs.totals_match(
    before.grow_outs,
    key: grow_out => grow_out.bench,
    amount: grow_out => trays_held(grow_out),
    totals: after.benches,
    totals_before: before.benches,
    total: bench => bench.committed,
  )
}
