// What the server saves, and the rules that every change has to follow. Rows are held in memory,
// and each change is synced to a log on disk before the reply is sent.
import server/members
import server/private_rows { Private }
import server/saved_state
import server/store
import ./greenhouse_rules
import ./history_rules
import ./ledger_rules
import ./queue_spec
import ./request { Event, Key, Request }
import ./request_rules
import ./roles { Role }
import ./rows { Bench, Cue, Entry, GrowOut, Line, Name }
import ./rule_terms
import ./step_rules
import ./stock_rules
import ./validity

pub type Requests = store.Table<Key, Private<Request>, store.InMemory, RequestIndexes>
pub type Events = store.Table<(Text, Int, Int), Private<Event>, store.InMemory, EventIndexes>

pub type State {
  pub names: store.Table<Text, Name> = store.Table(),  // by account id
  pub labs: store.Table<Text, Name> = store.Table(),  // each lab's name, by its code
  pub memberships: store.Table<Text, Text> = store.Table(),  // a lab's code, by account id
  pub lines: store.Table<Text, Line> = store.Table(),  // by code
  pub ledger: store.Table<(Text, Int), Entry> = store.Table(),  // by line and position
  pub benches: store.Table<Text, Bench> = store.Table(),  // by name
  pub grow_outs: store.Table<Int, GrowOut> = store.Table(),  // by number
  pub cues: store.Table<Int, Cue, store.InMemory, CueIndexes> = store.Table(),  // by position

  // These reveal unpublished work, so each row is private to its lab. An event's key is its
  // request's, followed by its position.
  pub requests: Requests = store.Table(),
  pub events: Events = store.Table(),
}

pub State is store.Tables

// `open_on` finds the open requests on a line.
pub data RequestIndexes { open_on: store.Index<Text> }

pub RequestIndexes is store.Indexes<Key, Private<Request>> {
  fn add_keys(edit self, _key: Key, stored: Private<Request>) {
    row = stored.read_for_index(@open_on)
    if row.status is :open { @open_on.add(row.line) }
  }
}

// These count how often each request has gained and lost the greenhouse step, and a test's hold.
// `chosen_by` has a request's key and an account's id, each time that they've chosen its quantity.
pub data EventIndexes {
  step_added: store.Index<Key>,
  step_dropped: store.Index<Key>,
  held: store.Index<Key>,
  hold_lifted: store.Index<Key>,
  chosen_by: store.Index<(Text, Int, Text)>,
}

pub EventIndexes is store.Indexes<(Text, Int, Int), Private<Event>> {
  fn add_keys(edit self, key: (Text, Int, Int), stored: Private<Event>) {
    event = stored.read_for_index(@step_added)
    match event.what {
      :step_added(_, _, _) => @step_added.add((key.0, key.1))
      :step_dropped(_) => @step_dropped.add((key.0, key.1))
      :held(_, _) => @held.add((key.0, key.1))
      :hold_lifted(_) => @hold_lifted.add((key.0, key.1))
      :submitted(_) | :quantity_changed(_, _, _) if event.by is some(id) =>
        @chosen_by.add((key.0, key.1, id))
      else => {}
    }
  }
}

pub data CueIndexes { due: store.Due }

pub CueIndexes is store.Indexes<Int, Cue> {
  fn add_keys(edit self, _position: Int, cue: Cue) { @due.add(cue.due) }
}

// The invariants below only keep the totals right. These limits are what stop a double promise.
pub proof fn nothing_is_overdrawn(line: Line, bench: Bench) {
  claim line.packet.promised <= line.packet.counted
  claim bench.committed <= bench.trays
}

pub const database = saved_state.Database<State>.new()

// Users sign in with an email address that they've shown is theirs. Their session is in a cookie.
pub const store_options: saved_state.Options = saved_state.Options {
  members: members.Options {
    token_transport: :cookie,
    names: :confirmed_emails,
    top_role: Role.admin.rank(),  // So that an admin who leaves can be removed by another.
  },
}

pub State is saved_state.Stored {
  keeps_members = true
  keeps_jobs = true
  staff_role = Role.admin.rank()  // An export that takes `Staff` is only for admins.

  // This runs after every change. If a rule is broken, nothing is saved.
  fn rules(before: State, after: State, edit tx: saved_state.Tx) {
    State {
      names,
      labs,
      memberships,
      lines: _,
      ledger,
      benches: _,
      grow_outs: _,
      cues: _,
      requests: _,
      events,
    } = after

    role = rule_terms.role_of(tx)

    only_own_name = names.all_changes(before.names, (id, _, _) => id == tx.user_id)
    tx.guard_rule("only an admin can set someone else's name", only_own_name or role is :admin)

    labs_unchanged = labs.all_changes(before.labs, (_, _, _) => false)
      and memberships.all_changes(before.memberships, (_, _, _) => false)
    tx.guard_rule(
      "only an admin changes the labs or who is in them",
      labs_unchanged or role is :admin,
    )

    kept_lines = tx.keeps_rule(
      "only a curator changes a line, other than by sowing, and none is removed",
      stock_rules.lines_are_curated(before, after, role),
    )
    proved require kept_lines

    kept_history =
      tx.keeps_rule("a history is only added to", events.all_old_rows(before.events, _ => false))
    proved require kept_history

    kept_origins = tx.keeps_rule(
      "a request is made in one's own name and lab, and stays there",
      request_rules.keep_their_origins(before, after, tx.user_id),
    )
    proved require kept_origins

    kept_hands = tx.keeps_rule(
      "a request is only handed over by its requester or its lab's head, and within its lab",
      request_rules.hand_overs_are_permitted(before, after, tx.user_id, role),
    )
    proved require kept_hands

    kept_apart = tx.keeps_rule(
      "a request isn't handed to someone whose approval stands on it",
      request_rules.no_approver_takes_over(before, after),
    )
    proved require kept_apart

    kept_in_place = tx.keeps_rule(
      "a hand-over moves no seed and no bench space, and changes nothing but its requester",
      request_rules.hand_overs_move_nothing(before, after),
    )
    proved require kept_in_place

    kept_approvals = tx.keeps_rule(
      "each approval is given in turn, by the right person, and never on their own request",
      request_rules.approvals_are_genuine(before, after, tx.user_id, role),
    )
    proved require kept_approvals

    kept_approvers = tx.keeps_rule(
      "nobody gives two of a request's standing approvals",
      request_rules.approvers_differ(before, after),
    )
    proved require kept_approvers

    kept_turns = tx.keeps_rule(
      "a new promise takes its turn behind the others",
      request_rules.promises_join_the_back(before, after),
    )
    proved require kept_turns

    kept_endings = tx.keeps_rule(
      "only its requester withdraws a request, and only an approver declines it",
      request_rules.endings_are_permitted(before, after, tx.user_id, role),
    )
    proved require kept_endings

    kept_standing = tx.keeps_rule(
      "an approval stands until the quantity changes, or its grow-out ends",
      request_rules.approvals_stand(before, after),
    )
    proved require kept_standing

    kept_quantities = tx.keeps_rule(
      "only the requester changes a quantity, which clears the approvals",
      request_rules.new_quantities_start_over(before, after, tx.user_id),
    )
    proved require kept_quantities

    kept_shipments = tx.keeps_rule(
      "seed only ships with its approvals, and from the reserve only with bench space",
      request_rules.shipments_are_cleared(before, after, role),
    )
    proved require kept_shipments

    tx.guard_rule(
      "no seed ships from a line that's due for a test",
      request_rules.shipments_have_current_tests(before, after, tx.now),
    )

    kept_waits = tx.keeps_rule(
      "no seed ships from a line that has a test under way",
      request_rules.shipments_wait_for_results(before, after),
    )
    proved require kept_waits

    kept_shippers = tx.keeps_rule(
      "nobody ships their own request",
      request_rules.nobody_ships_their_own(before, after, tx.user_id),
    )
    proved require kept_shippers

    kept_closed = tx.keeps_rule(
      "a closed request never changes",
      request_rules.closed_ones_stay_closed(before, after),
    )
    proved require kept_closed

    kept_benches = tx.keeps_rule(
      "only a greenhouse manager adds or resizes a bench, and none is removed",
      greenhouse_rules.benches_are_managed(before, after, role),
    )
    proved require kept_benches

    kept_grow_outs = tx.keeps_rule(
      "a grow-out keeps its line, bench, trays and request, and none is removed",
      greenhouse_rules.grow_outs_stay_as_booked(before, after),
    )
    proved require kept_grow_outs

    moves_in_order = greenhouse_rules.grow_outs_move_in_order(before, after, role)
    tx.guard_rule("a grow-out takes its steps in order, each by the right person", moves_in_order)
    if not tx.skips_proof {
      proved require if validity.is_valid(before) { moves_in_order }
    }

    trays_are_kept = greenhouse_rules.shipments_keep_their_trays(before, after, role)
    tx.guard_rule("a shipment's trays are only freed unsown by a curator", trays_are_kept)
    if not tx.skips_proof {
      proved require if validity.is_valid(before) { trays_are_kept }
    }

    kept_own_trays = tx.keeps_rule(
      "nobody gives up the unsown grow-out of their own request",
      greenhouse_rules.nobody_gives_up_their_own(before, after, tx.user_id),
    )
    proved require kept_own_trays

    kept_ledgers =
      tx.keeps_rule("a ledger is only added to", ledger.all_old_rows(before.ledger, _ => false))
    proved require kept_ledgers

    kept_packets = tx.keeps_rule(
      "each change to a packet's count, test or reserve is in its ledger",
      ledger_rules.packet_changes_are_entered(before, after),
    )
    proved require kept_packets

    kept_movements = tx.keeps_rule(
      "each shipment, sowing and stocked harvest is in its line's ledger",
      ledger_rules.movements_are_entered(before, after),
    )
    proved require kept_movements

    kept_harvests = tx.keeps_rule(
      "a harvest's size is kept by its grow-out and the ledger, with who ended it",
      ledger_rules.harvests_are_accounted_for(before, after, tx.user_id),
    )
    proved require kept_harvests

    kept_entries = tx.keeps_rule(
      "a ledger's entry says just what happened to the packet, and who did it",
      ledger_rules.entries_are_true(before, after, tx.user_id, role),
    )
    proved require kept_entries

    tx.guard_rule(
      "only a line's latest test is struck out, and the latest of the rest takes over",
      ledger_rules.strike_outs_leave_the_latest(before, after),
    )

    kept_causes = tx.keeps_rule(
      "a ledger has no shipment, sowing or harvest that didn't happen",
      ledger_rules.entered_movements_happened(before, after),
    )
    proved require kept_causes

    kept_last_seeds = tx.keeps_rule(
      "no promise takes a line's last living seeds",
      stock_rules.promises_leave_seed(before, after),
    )
    proved require kept_last_seeds

    kept_halves = tx.keeps_rule(
      "a sowing takes at most half of the unpromised seeds, rounded up",
      stock_rules.sowings_hold_seed_back(before, after, role),
    )
    proved require kept_halves

    kept_tests = tx.keeps_rule(
      "a test takes from 10 seeds to half of the unpromised ones, and its end moves none",
      stock_rules.tests_spare_promised_seeds(before, after),
    )
    proved require kept_tests

    kept_records = tx.keeps_rule(
      "each change to a request is told in its history, in the caller's name",
      history_rules.changes_are_recorded(before, after, tx.user_id),
    )
    proved require kept_records

    tx.guard_rule(
      "a history is its lab's, and tells of nothing that didn't happen",
      history_rules.events_are_genuine(before, after),
    )

    if not tx.skips_proof {
      // So no mutation is ever stopped by the invariants that guard this.
      proved require if validity.is_valid(before) { validity.is_valid(after) }

      // The part of the next rule that's proved: no request comes to dip with no reason to show.
      proved require if validity.is_valid(before) {
        queue_spec.new_dips_have_reasons(before, after)
      }
    }

    tx.guard_rule(
      "a request has the greenhouse step just when it needs it, and its history says why",
      step_rules.steps_are_explained(before, after),
    )

    tx.guard_rule("what a history says of a hold is true", step_rules.holds_are_true(before, after))
    tx.guard_rule(
      "a history tells of each hold by a test",
      step_rules.holds_are_told(before, after),
    )
    tx.guard_rule("the greenhouse step is obeyed", step_rules.steps_are_obeyed(before, after, role))

    tx.guard_rule(
      "a curator's change to a packet doesn't take their own request out of the reserve",
      step_rules.own_dips_remain(before, after, tx.user_id),
    )
  }

  // These are true of all the rows, and a release tests them on the rows that it starts with.
  fn invariants(before: State, after: State, edit checks: saved_state.Checks) {
    // A Packet can't have more promised than counted, so with this no seed is promised twice.
    kept_promises = checks.keeps_rule(
      "a packet's promised seeds are the sum of its promises",
      request_rules.promises_add_up(before, after),
    )
    proved require kept_promises

    // Nor can a Bench have more trays committed than it holds.
    kept_trays = checks.keeps_rule(
      "a bench's committed trays are the sum of its grow-outs",
      greenhouse_rules.trays_add_up(before, after),
    )
    proved require kept_trays

    checks.guard_rule(
      "a request is its lab's, its turn is counted, and its booking has a grow-out of its own",
      validity.changed_rows_fit(before, after),
    )

    // A start has an empty `before`. Passing this is proved to make its rows `is_valid`.
    checks.guard_rule(
      "the saved requests are valid",
      before.requests.size() > 0 or validity.every_row_fits(after),
    )
  }
}
