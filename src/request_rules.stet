// How a request may change. `State.rules` holds every change to these. They're written apart from
// the mutations and from access.stet, so that one slip can't change both.
import time
import ./request { Request }
import ./roles { Role }
import ./rule_terms { inside, is_due, is_own, is_under_way, line_of, seeds_held, trays_held }
import ./state { State }

pub fn keep_their_origins(before: State, after: State, user_id: Str) -> Bool {
  after.requests.all_changes(before.requests, (key, old_row, new_row) => {
    stored = new_row else return false
    now = inside(stored)
    if stored.owner != key.0 { return false }
    if old_row is some(earlier) {
      was = inside(earlier)
      (now.line, now.purpose, now.made_at) == (was.line, was.purpose, was.made_at)
    } else {
      now.requester == user_id and before.memberships.get(user_id) == key.0
    }
  })
}

// The count only moves with the requester, since it's what shows that a page is out of date.
pub fn hand_overs_are_permitted(before: State, after: State, user_id: Str, role: Role) -> Bool {
  after.requests.all_changes(before.requests, (key, old_row, new_row) => {
    was = inside(old_row else return true)
    now = inside(new_row else return false)
    if now.requester == was.requester { return now.hand_overs == was.hand_overs }
    is_head = role is :lab_head and before.memberships.get(user_id) == key.0
    (user_id == was.requester or is_head) and after.memberships.get(now.requester) == key.0
  })
}

// `approvals_are_genuine` stops a requester from approving, and this stops an approver from
// becoming the requester.
pub fn no_approver_takes_over(before: State, after: State) -> Bool {
  after.requests.all_changes(before.requests, (_, old_row, new_row) => {
    was = inside(old_row else return true)
    now = inside(new_row else return false)
    now.requester == was.requester
      or (now.approved_by != now.requester
        and now.promise?.by != now.requester
        and now.booking?.by != now.requester)
  })
}

pub fn hand_overs_move_nothing(before: State, after: State) -> Bool {
  after.requests.all_changes(before.requests, (key, old_row, new_row) => {
    was = inside(old_row else return true)
    now = inside(new_row else return false)
    if now.requester == was.requester { return true }
    now == Request { ..was, requester: now.requester, hand_overs: now.hand_overs }
      and after.lines.all_changes(before.lines, (_, _, _) => false)
      and after.ledger.all_changes(before.ledger, (_, _, _) => false)
      and after.benches.all_changes(before.benches, (_, _, _) => false)
      and after.grow_outs.all_changes(before.grow_outs, (_, _, _) => false)
      and after.requests.all_changes(before.requests, (changed, _, _) => changed == key)
      and after.events.all_changes(before.events, ((lab, number, _), _, _) => (lab, number) == key)
  })
}

pub fn approvals_are_genuine(before: State, after: State, user_id: Str, role: Role) -> Bool {
  after.requests.all_changes(before.requests, (key, old_row, new_row) => {
    now = inside(new_row else return false)
    was = inside(old_row else return has_no_approvals(now))
    is_not_own = not is_own(before.events, key, now, user_id)
    is_head = role is :lab_head and before.memberships.get(user_id) == key.0

    heads_is_genuine = now.approved_by is none
      or now.approved_by == was.approved_by
      or (now.approved_by == user_id and is_not_own and is_head)

    curators_is_genuine = now.promise is none
      or now.promise == was.promise
      or (now.promise?.by == user_id
        and is_not_own
        and role is :curator
        and was.approved_by is not none)

    managers_is_genuine = now.booking is none
      or now.booking == was.booking
      or (now.booking?.by == user_id
        and is_not_own
        and role is :greenhouse
        and was.promise is not none
        and has_own_trays(before, after, now))

    heads_is_genuine and curators_is_genuine and managers_is_genuine
  })
}

// This only judges a new approval, since an earlier release let one person give two.
pub fn approvers_differ(before: State, after: State) -> Bool {
  after.requests.all_changes(before.requests, (_, old_row, new_row) => {
    was = inside(old_row else return true)
    now = inside(new_row else return false)
    (head, curator, manager) = (now.approved_by, now.promise?.by, now.booking?.by)
    (now.approved_by == was.approved_by or is_alone(head, curator, manager))
      and (now.promise == was.promise or is_alone(curator, head, manager))
      and (now.booking == was.booking or is_alone(manager, head, curator))
  })
}

fn is_alone(approver: Text?, second: Text?, third: Text?) -> Bool {
  approver is none or (approver != second and approver != third)
}

// The grow-out has to be new, so that two requests can't share its trays.
fn has_own_trays(before: State, after: State, request: Request) -> Bool {
  number = request.booking?.grow_out else return false
  grow_out = after.grow_outs.get(number) else return false
  not before.grow_outs.has(number)
    and grow_out.line == request.line
    and trays_held(grow_out) * 50 >= request.seeds
}

fn has_no_approvals(request: Request) -> Bool {
  request.approved_by is none and request.promise is none and request.booking is none
}

// Every earlier turn is at most the line's `promises_made` (validity.stet), so this one is the
// last. The packet's total shows that no other promise has come in the same change, with the same
// turn.
pub fn promises_join_the_back(before: State, after: State) -> Bool {
  after.requests.all_changes(before.requests, (_, old_row, new_row) => {
    request = inside(new_row else return false)
    promise = request.promise else return true
    if old_row is some(earlier) and inside(earlier).promise == promise { return true }
    was = before.lines.get(request.line) else return false
    now = after.lines.get(request.line) else return false
    promise.turn > was.promises_made and now.packet.promised == was.packet.promised + request.seeds
  })
}

// The greenhouse's approval also ends with its grow-out.
pub fn approvals_stand(before: State, after: State) -> Bool {
  after.requests.all_changes(before.requests, (_, old_row, new_row) => {
    was = inside(old_row else return true)
    now = inside(new_row else return false)
    if now.seeds != was.seeds { return true }
    booking_stands = was.booking is none
      or now.booking == was.booking
      or (after.grow_outs.get(was.booking?.grow_out else 0) is some(ended)
        and not is_under_way(ended))

    (was.approved_by is none or now.approved_by == was.approved_by)
      and (was.promise is none or now.promise == was.promise)
      and booking_stands
  })
}

pub fn endings_are_permitted(before: State, after: State, user_id: Str, role: Role) -> Bool {
  after.requests.all_changes(before.requests, (key, old_row, new_row) => {
    status = inside(new_row else return false).status
    was = inside(old_row else return status is :open)
    may_decline = match role {
      :lab_head => before.memberships.get(user_id) == key.0
      :curator => true
      :greenhouse => was.promise is not none and was.booking is none
      :researcher | :admin => false
    }

    match status {
      :withdrawn => user_id == was.requester
      :declined => user_id != was.requester and may_decline
      :open | :shipped => true
    }
  })
}

pub fn new_quantities_start_over(before: State, after: State, user_id: Str) -> Bool {
  after.requests.all_changes(before.requests, (_, old_row, new_row) => {
    was = inside(old_row else return true)
    now = inside(new_row else return false)
    now.seeds == was.seeds or (user_id == was.requester and has_no_approvals(now))
  })
}

// This looks at what's really left in the packet, and not at what the request was told it needed.
pub fn shipments_are_cleared(before: State, after: State, role: Role) -> Bool {
  after.requests.all_changes(before.requests, (_, old_row, new_row) => {
    if inside(new_row else return false).status is not :shipped { return true }
    request = inside(old_row else return false)
    was = before.lines.get(request.line)?.packet else return false
    now = after.lines.get(request.line)?.packet else return false
    role is :curator
      and request.approved_by is not none
      and request.promise is not none
      and now.counted == was.counted - request.seeds
      and now.alive() >= 10
      and (now.alive() >= now.reserve or request.booking is not none)
  })
}

// A rule isn't told the vault's zone, so this goes by a date that every zone has reached. `ship`
// claims the same of the vault's own today.
pub fn shipments_have_current_tests(before: State, after: State, now: Moment) -> Bool {
  after.requests.all_changes(before.requests, (_, _, new_row) => {
    request = inside(new_row else return false)
    if request.status is not :shipped { return true }
    line = before.lines.get(request.line) else return false
    not is_due(line.packet.germination, time.date(now - 24h))
  })
}

pub fn shipments_wait_for_results(before: State, after: State) -> Bool {
  after.requests.all_changes(before.requests, (_, _, new_row) => {
    request = inside(new_row else return false)
    request.status is not :shipped
      or (before.lines.get(request.line) is some(line) and line.running_test is none)
  })
}

pub fn nobody_ships_their_own(before: State, after: State, user_id: Str) -> Bool {
  after.requests.all_changes(before.requests, (key, _, new_row) => {
    now = inside(new_row else return false)
    now.status is not :shipped or not is_own(before.events, key, now, user_id)
  })
}

pub fn closed_ones_stay_closed(before: State, after: State) -> Bool {
  after.requests.all_old_rows(before.requests, stored => inside(stored).status is :open)
}

pub fn promises_add_up(before: State, after: State) -> Bool {
  after.requests.totals_match(
    before.requests,
    key: stored => line_of(stored),
    amount: stored => seeds_held(stored),
    totals: after.lines,
    totals_before: before.lines,
    total: line => line.packet.promised,
  )
}
