// How the benches and the grow-outs may change. `State.rules` holds every change to these.
import server/private_rows { Private }
import ./request { Key, Request }
import ./roles { Role }
import ./rule_terms { inside, is_own, is_under_way, opened, trays_held }
import ./state { State }

// Anyone may free the trays that were committed to them, and an invariant keeps that total right.
pub fn benches_are_managed(before: State, after: State, role: Role) -> Bool {
  after.benches.all_changes(before.benches, (_, old_bench, new_bench) => {
    now = new_bench else return false
    role is :greenhouse or old_bench?.trays == now.trays
  })
}

pub fn trays_add_up(before: State, after: State) -> Bool {
  after.grow_outs.totals_match(
    before.grow_outs,
    key: grow_out => grow_out.bench,
    amount: grow_out => trays_held(grow_out),
    totals: after.benches,
    totals_before: before.benches,
    total: bench => bench.committed,
  )
}

pub fn grow_outs_stay_as_booked(before: State, after: State) -> Bool {
  after.grow_outs.all_changes(before.grow_outs, (_, old_row, new_row) => {
    now = new_row else return false
    was = old_row else return true
    (now.line, now.bench, now.trays, now.request) == (was.line, was.bench, was.trays, was.request)
  })
}

// No step leads out of a grow-out that's over, so a harvest can't be stocked twice.
pub fn grow_outs_move_in_order(before: State, after: State, role: Role) -> Bool {
  after.grow_outs.all_changes(before.grow_outs, (number, old_row, new_row) => {
    now = new_row else return false
    was = old_row else return role is :greenhouse and now.growth is :booked
    match (was.growth, now.growth) {
      (:booked, :sown(_)) | (:sown(_), :harvested(_)) => role is :greenhouse
      (:harvested(harvested), :stocked(stocked)) => role is :curator and stocked <= harvested
      (:booked, :given_up(_)) if was.request is some(key) and has_shipped(after, key) =>
        role is :curator
      (_, :given_up(_)) => role is :greenhouse and is_under_way(was)
      (:booked, :canceled) => was.request is some(key)
        and open_booking(before, key) == number
        and not has_shipped(after, key)
      else => false
    }
  })
}

// Trays that a shipment relied on are sown, unless a curator frees them.
pub fn shipments_keep_their_trays(before: State, after: State, role: Role) -> Bool {
  after.grow_outs.all_changes(before.grow_outs, (_, old_row, new_row) => {
    was = old_row else return true
    if was.growth is not :booked or new_row?.growth is some(:booked | :sown(_)) { return true }
    request = inside(after.requests.get(was.request else return true) else return true)
    request.status is not :shipped or role is :curator
  })
}

pub fn nobody_gives_up_their_own(before: State, after: State, user_id: Str) -> Bool {
  after.grow_outs.all_changes(before.grow_outs, (_, old_row, new_row) => {
    was = old_row else return true
    if was.growth is not :booked or new_row?.growth is not some(:given_up(_)) { return true }
    key = was.request else return true
    not is_own(before.events, key, inside(before.requests.get(key) else return true), user_id)
  })
}

// The number of the grow-out that an open request's greenhouse approval rests on.
fn open_booking(state: State, key: Key) -> Int? {
  request = try opened(try state.requests.get(key))
  if request.status is :open { request.booking?.grow_out } else { none }
}

fn has_shipped(state: State, key: Key) -> Bool {
  state.requests.get(key) is some(stored) and inside(stored).status is :shipped
}

// A grow-out names just one request, so no two can rest on the same trays.
pub fn booking_is_backed(state: State, key: Key, stored: Private<Request>) -> Bool {
  request = opened(stored) else return false
  if request.status is not :open { return true }
  booking = request.booking else return true
  grow_out = state.grow_outs.get(booking.grow_out) else return false
  is_under_way(grow_out)
    and grow_out.request == key
    and grow_out.line == request.line
    and grow_out.trays * 50 >= request.seeds
}
