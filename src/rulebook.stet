// The rules that `State.rules` holds every change to, by subject. Their conditions are in the files
// named *_rules.stet. Each is checked as a change is saved, and its form says if it's proved too:
// - `keeps_rule`, and then `proved require`: it's proved that no mutation breaks it.
// - `guard_rule`, and then `proved require if validity.is_valid(before)`: the same, so long as the
//   saved rows were valid.
// - `guard_rule` alone: it's only checked. These come last in their group.
// Nothing is proved of a change that skips proof, which main.stet only allows for the sample.
import server/saved_state { Tx }
import ./greenhouse_rules
import ./history_rules
import ./ledger_rules
import ./queue_spec
import ./request_rules
import ./roles { Role }
import ./state { State }
import ./step_rules
import ./stock_rules
import ./validity

pub fn for_people(before: State, after: State, edit tx: Tx, role: Role) {
  // Only checked.
  only_own_name = after.names.all_changes(before.names, (id, _, _) => id == tx.user_id)
  tx.guard_rule("only an admin can set someone else's name", only_own_name or role is :admin)

  labs_unchanged = after.labs.all_changes(before.labs, (_, _, _) => false)
    and after.memberships.all_changes(before.memberships, (_, _, _) => false)
  tx.guard_rule(
    "only an admin changes the labs or who is in them",
    labs_unchanged or role is :admin,
  )
}

pub fn for_lines(before: State, after: State, edit tx: Tx, role: Role) {
  lines_are_curated = tx.keeps_rule(
    "only a curator changes a line, other than by sowing, and none is removed",
    stock_rules.lines_are_curated(before, after, role),
  )
  proved require lines_are_curated
}

pub fn for_requesters(before: State, after: State, edit tx: Tx, role: Role) {
  requests_keep_their_origins = tx.keeps_rule(
    "a request is made in one's own name and lab, and stays there",
    request_rules.keep_their_origins(before, after, tx.user_id),
  )
  proved require requests_keep_their_origins

  hand_overs_are_permitted = tx.keeps_rule(
    "a request is only handed over by its requester or its lab's head, and within its lab",
    request_rules.hand_overs_are_permitted(before, after, tx.user_id, role),
  )
  proved require hand_overs_are_permitted

  no_approver_takes_over = tx.keeps_rule(
    "a request isn't handed to someone whose approval stands on it",
    request_rules.no_approver_takes_over(before, after),
  )
  proved require no_approver_takes_over

  hand_overs_move_nothing = tx.keeps_rule(
    "a hand-over moves no seed and no bench space, and changes nothing but its requester",
    request_rules.hand_overs_move_nothing(before, after),
  )
  proved require hand_overs_move_nothing
}

pub fn for_approvals(before: State, after: State, edit tx: Tx, role: Role) {
  approvals_are_genuine = tx.keeps_rule(
    "each approval is given in turn, by the right person, and never on their own request",
    request_rules.approvals_are_genuine(before, after, tx.user_id, role),
  )
  proved require approvals_are_genuine

  approvers_differ = tx.keeps_rule(
    "nobody gives two of a request's standing approvals",
    request_rules.approvers_differ(before, after),
  )
  proved require approvers_differ

  promises_join_the_back = tx.keeps_rule(
    "a new promise takes its turn behind the others",
    request_rules.promises_join_the_back(before, after),
  )
  proved require promises_join_the_back

  approvals_stand = tx.keeps_rule(
    "an approval stands until the quantity changes, or its grow-out ends",
    request_rules.approvals_stand(before, after),
  )
  proved require approvals_stand

  new_quantities_start_over = tx.keeps_rule(
    "only the requester changes a quantity, which clears the approvals",
    request_rules.new_quantities_start_over(before, after, tx.user_id),
  )
  proved require new_quantities_start_over
}

pub fn for_closing_requests(before: State, after: State, edit tx: Tx, role: Role) {
  endings_are_permitted = tx.keeps_rule(
    "only its requester withdraws a request, and only an approver declines it",
    request_rules.endings_are_permitted(before, after, tx.user_id, role),
  )
  proved require endings_are_permitted

  shipments_are_cleared = tx.keeps_rule(
    "seed only ships with its approvals, and from the reserve only with bench space",
    request_rules.shipments_are_cleared(before, after, role),
  )
  proved require shipments_are_cleared

  shipments_wait_for_results = tx.keeps_rule(
    "no seed ships from a line that has a test under way",
    request_rules.shipments_wait_for_results(before, after),
  )
  proved require shipments_wait_for_results

  nobody_ships_their_own = tx.keeps_rule(
    "nobody ships their own request",
    request_rules.nobody_ships_their_own(before, after, tx.user_id),
  )
  proved require nobody_ships_their_own

  closed_ones_stay_closed = tx.keeps_rule(
    "a closed request never changes",
    request_rules.closed_ones_stay_closed(before, after),
  )
  proved require closed_ones_stay_closed

  // Only checked.
  tx.guard_rule(
    "no seed ships from a line that's due for a test",
    request_rules.shipments_have_current_tests(before, after, tx.now),
  )
}

pub fn for_the_greenhouse(before: State, after: State, edit tx: Tx, role: Role) {
  benches_are_managed = tx.keeps_rule(
    "only a greenhouse manager adds or resizes a bench, and none is removed",
    greenhouse_rules.benches_are_managed(before, after, role),
  )
  proved require benches_are_managed

  grow_outs_stay_as_booked = tx.keeps_rule(
    "a grow-out keeps its line, bench, trays and request, and none is removed",
    greenhouse_rules.grow_outs_stay_as_booked(before, after),
  )
  proved require grow_outs_stay_as_booked

  // These two are proved of a change that starts from valid rows.
  moves_in_order = greenhouse_rules.grow_outs_move_in_order(before, after, role)
  tx.guard_rule("a grow-out takes its steps in order, each by the right person", moves_in_order)
  trays_are_kept = greenhouse_rules.shipments_keep_their_trays(before, after, role)
  tx.guard_rule("a shipment's trays are only freed unsown by a curator", trays_are_kept)
  if not tx.skips_proof {
    proved require if validity.is_valid(before) { moves_in_order }
    proved require if validity.is_valid(before) { trays_are_kept }
  }

  nobody_gives_up_their_own = tx.keeps_rule(
    "nobody gives up the unsown grow-out of their own request",
    greenhouse_rules.nobody_gives_up_their_own(before, after, tx.user_id),
  )
  proved require nobody_gives_up_their_own
}

pub fn for_ledgers(before: State, after: State, edit tx: Tx, role: Role) {
  ledgers_only_grow =
    tx.keeps_rule("a ledger is only added to", after.ledger.all_old_rows(before.ledger, _ => false))
  proved require ledgers_only_grow

  packet_changes_are_entered = tx.keeps_rule(
    "each change to a packet's count, test or reserve is in its ledger",
    ledger_rules.packet_changes_are_entered(before, after),
  )
  proved require packet_changes_are_entered

  movements_are_entered = tx.keeps_rule(
    "each shipment, sowing and stocked harvest is in its line's ledger",
    ledger_rules.movements_are_entered(before, after),
  )
  proved require movements_are_entered

  harvests_are_accounted_for = tx.keeps_rule(
    "a harvest's size is kept by its grow-out and the ledger, with who ended it",
    ledger_rules.harvests_are_accounted_for(before, after, tx.user_id),
  )
  proved require harvests_are_accounted_for

  entries_are_true = tx.keeps_rule(
    "a ledger's entry says just what happened to the packet, and who did it",
    ledger_rules.entries_are_true(before, after, tx.user_id, role),
  )
  proved require entries_are_true

  entered_movements_happened = tx.keeps_rule(
    "a ledger has no shipment, sowing or harvest that didn't happen",
    ledger_rules.entered_movements_happened(before, after),
  )
  proved require entered_movements_happened

  // Only checked.
  tx.guard_rule(
    "only a line's latest test is struck out, and the latest of the rest takes over",
    ledger_rules.strike_outs_leave_the_latest(before, after),
  )
}

pub fn for_taking_seed(before: State, after: State, edit tx: Tx, role: Role) {
  promises_leave_seed = tx.keeps_rule(
    "no promise takes a line's last living seeds",
    stock_rules.promises_leave_seed(before, after),
  )
  proved require promises_leave_seed

  sowings_hold_seed_back = tx.keeps_rule(
    "a sowing takes at most half of the unpromised seeds, rounded up",
    stock_rules.sowings_hold_seed_back(before, after, role),
  )
  proved require sowings_hold_seed_back

  tests_spare_promised_seeds = tx.keeps_rule(
    "a test takes from 10 seeds to half of the unpromised ones, and its end moves none",
    stock_rules.tests_spare_promised_seeds(before, after),
  )
  proved require tests_spare_promised_seeds
}

pub fn for_histories(before: State, after: State, edit tx: Tx) {
  histories_only_grow = tx.keeps_rule(
    "a history is only added to",
    after.events.all_old_rows(before.events, _ => false),
  )
  proved require histories_only_grow

  changes_are_recorded = tx.keeps_rule(
    "each change to a request is told in its history, in the caller's name",
    history_rules.changes_are_recorded(before, after, tx.user_id),
  )
  proved require changes_are_recorded

  // Only checked.
  tx.guard_rule(
    "a history is its lab's, and tells of nothing that didn't happen",
    history_rules.events_are_genuine(before, after),
  )
}

pub fn for_steps_and_holds(before: State, after: State, edit tx: Tx, role: Role) {
  // The part of the next rule that's proved: no request comes to dip with no reason to show.
  if not tx.skips_proof {
    proved require if validity.is_valid(before) { queue_spec.new_dips_have_reasons(before, after) }
  }

  // Only checked.
  tx.guard_rule(
    "a request has the greenhouse step just when it needs it, and its history says why",
    step_rules.steps_are_explained(before, after),
  )

  tx.guard_rule("what a history says of a hold is true", step_rules.holds_are_true(before, after))

  tx.guard_rule("a history tells of each hold by a test", step_rules.holds_are_told(before, after))

  tx.guard_rule("the greenhouse step is obeyed", step_rules.steps_are_obeyed(before, after, role))

  tx.guard_rule(
    "a curator's change to a packet doesn't take their own request out of the reserve",
    step_rules.own_dips_remain(before, after, tx.user_id),
  )
}
