// What the server saves, and the rules that every change has to follow. Rows are held in memory,
// and each change is synced to a log on disk before the reply is sent.
import server/members
import server/private_rows { Private }
import server/saved_state
import server/store
import ./greenhouse_rules
import ./request { Event, Key, Request }
import ./request_rules
import ./roles { Role }
import ./rows { Bench, Cue, Entry, GrowOut, Line, Name }
import ./rule_terms
import ./rulebook
import ./validity

pub type Requests = store.Table<Key, Private<Request>, store.InMemory, RequestIndexes>
pub type Events = store.Table<(Text, Int, Int), Private<Event>, store.InMemory, EventIndexes>

pub type State {
  pub names: store.Table<Text, Name> = store.Table(),  // by account id
  pub labs: store.Table<Text, Name> = store.Table(),  // each lab's name, by its code
  pub memberships: store.Table<Text, Text> = store.Table(),  // a lab's code, by account id
  pub lines: store.Table<Text, Line> = store.Table(),  // by code
  pub ledger: store.Table<(Text, Int), Entry> = store.Table(),  // by line and position
  pub benches: store.Table<Text, Bench> = store.Table(),  // by name
  pub grow_outs: store.Table<Int, GrowOut> = store.Table(),  // by number
  pub cues: store.Table<Int, Cue, store.InMemory, CueIndexes> = store.Table(),  // by position

  // These reveal unpublished work, so each row is private to its lab. An event's key is its
  // request's, followed by its position.
  pub requests: Requests = store.Table(),
  pub events: Events = store.Table(),
}

pub State is store.Tables

// `open_on` finds the open requests on a line.
pub data RequestIndexes { open_on: store.Index<Text> }

pub RequestIndexes is store.Indexes<Key, Private<Request>> {
  fn add_keys(edit self, _key: Key, stored: Private<Request>) {
    row = stored.read_for_index(@open_on)
    if row.status is :open { @open_on.add(row.line) }
  }
}

// These count how often each request has gained and lost the greenhouse step, and a test's hold.
// `chosen_by` has a request's key and an account's id, each time that they've chosen its quantity.
pub data EventIndexes {
  step_added: store.Index<Key>,
  step_dropped: store.Index<Key>,
  held: store.Index<Key>,
  hold_lifted: store.Index<Key>,
  chosen_by: store.Index<(Text, Int, Text)>,
}

pub EventIndexes is store.Indexes<(Text, Int, Int), Private<Event>> {
  fn add_keys(edit self, key: (Text, Int, Int), stored: Private<Event>) {
    event = stored.read_for_index(@step_added)
    match event.what {
      :step_added(_, _, _) => @step_added.add((key.0, key.1))
      :step_dropped(_) => @step_dropped.add((key.0, key.1))
      :held(_, _) => @held.add((key.0, key.1))
      :hold_lifted(_) => @hold_lifted.add((key.0, key.1))
      :submitted(_) | :quantity_changed(_, _, _) if event.by is some(id) =>
        @chosen_by.add((key.0, key.1, id))
      else => {}
    }
  }
}

pub data CueIndexes { due: store.Due }

pub CueIndexes is store.Indexes<Int, Cue> {
  fn add_keys(edit self, _position: Int, cue: Cue) { @due.add(cue.due) }
}

// The invariants below only keep the totals right. These limits are what stop a double promise.
pub proof fn nothing_is_overdrawn(line: Line, bench: Bench) {
  claim line.packet.promised <= line.packet.counted
  claim bench.committed <= bench.trays
}

pub const database = saved_state.Database<State>.new()

// Users sign in with an email address that they've shown is theirs. Their session is in a cookie.
pub const store_options: saved_state.Options = saved_state.Options {
  members: members.Options {
    token_transport: :cookie,
    names: :confirmed_emails,
    top_role: Role.admin.rank(),  // So that an admin who leaves can be removed by another.
  },
}

pub State is saved_state.Stored {
  keeps_members = true
  keeps_jobs = true
  staff_role = Role.admin.rank()  // An export that takes `Staff` is only for admins.

  // This runs after every change. If a rule is broken, nothing is saved. rulebook.stet lists them,
  // and says which are proved.
  fn rules(before: State, after: State, edit tx: saved_state.Tx) {
    // A new table won't compile until it's listed here, so think about its rules then.
    State {
      names: _,
      labs: _,
      memberships: _,
      lines: _,
      ledger: _,
      benches: _,
      grow_outs: _,
      cues: _,
      requests: _,
      events: _,
    } = after

    role = rule_terms.role_of(tx)
    rulebook.for_people(before, after, edit tx, role)
    rulebook.for_lines(before, after, edit tx, role)
    rulebook.for_requesters(before, after, edit tx, role)
    rulebook.for_approvals(before, after, edit tx, role)
    rulebook.for_closing_requests(before, after, edit tx, role)
    rulebook.for_the_greenhouse(before, after, edit tx, role)
    rulebook.for_ledgers(before, after, edit tx, role)
    rulebook.for_taking_seed(before, after, edit tx, role)
    rulebook.for_histories(before, after, edit tx)
    rulebook.for_steps_and_holds(before, after, edit tx, role)

    // So no mutation is ever stopped by the invariants that guard this. It has to stay here, since
    // only a function with a `proved require` of its own passes the rulebook's on to each mutation.
    if not tx.skips_proof {
      proved require if validity.is_valid(before) { validity.is_valid(after) }
    }
  }

  // These are true of all the rows, and a release tests them on the rows that it starts with.
  fn invariants(before: State, after: State, edit checks: saved_state.Checks) {
    // A Packet can't have more promised than counted, so with this no seed is promised twice.
    promises_add_up = checks.keeps_rule(
      "a packet's promised seeds are the sum of its promises",
      request_rules.promises_add_up(before, after),
    )
    proved require promises_add_up

    // Nor can a Bench have more trays committed than it holds.
    trays_add_up = checks.keeps_rule(
      "a bench's committed trays are the sum of its grow-outs",
      greenhouse_rules.trays_add_up(before, after),
    )
    proved require trays_add_up

    // These two are what `validity.is_valid` rests on.
    checks.guard_rule(
      "a request is its lab's, its turn is counted, and its booking has a grow-out of its own",
      validity.changed_rows_fit(before, after),
    )

    // A start has an empty `before`. Passing this is proved to make its rows `is_valid`.
    checks.guard_rule(
      "the saved requests are valid",
      before.requests.size() > 0 or validity.every_row_fits(after),
    )
  }
}
