// Who may see a request, as NOTES.md has it. This is only for proofs, and shares nothing with
// access.stet, so a slip there can't change it.
import calls { CallError, Seen }
import time
import server/backend { Now, ServerZone, Tx, User }
import server/members { Member }
import ./access { Action }
import ./queue_spec { has_reason }
import ./reading
import ./request { Key }
import ./standing { Terms }
import ./state { State }
import ./validity { is_valid }

// A curator's rank is 3, and a greenhouse manager's is 2.
pub spec fn may_see(db: State, user_id: Str, rank: Int, key: Key) -> Bool {
  db.memberships.row(user_id) == key.0 or rank == 3 or (rank == 2 and has_reason(db.events, key))
}

pub spec fn may_know_purpose(db: State, user_id: Str, rank: Int, lab: Str) -> Bool {
  db.memberships.row(user_id) == lab or rank == 3
}

fn is_no_such_request(refusal: CallError) -> Bool {
  refusal == calls.not_found("There's no such request, or it isn't yours to see.")
}

// Asking for a hidden request gets a fixed refusal, so it doesn't even show whether there is one.
pub fn reading_reveals_nothing(db: State, user: User, now: Now, zone: ServerZone, key: Key) -> Bool
    fails nothing {
  claim if is_valid(db) and not may_see(db, user.id, user.role, key) { result }

  _ = reading.one(user, db, now, zone, key.0, key.1) catch failure {
    return failure is CallError(refusal) and is_no_such_request(refusal)
  }

  false
}

// Nor does asking who it's waiting for.
pub fn waiting_reveals_nothing(
  db: State,
  user: User,
  key: Key,
  everyone: [Member],
  today: time.Date,
) -> Bool fails nothing {
  claim if is_valid(db) and not may_see(db, user.id, user.role, key) { result }

  _ = reading.next_among(everyone, user, db, key, today) catch refusal {
    return is_no_such_request(refusal)
  }

  false
}

// Nor does asking whom it could be handed to.
pub fn recipients_reveal_nothing(
  db: State,
  user: User,
  key: Key,
  everyone: [Member],
  today: time.Date,
) -> Bool fails nothing {
  claim if is_valid(db) and not may_see(db, user.id, user.role, key) { result }

  _ = reading.recipients_among(everyone, user, db, key, today) catch refusal {
    return is_no_such_request(refusal)
  }

  false
}

// Nor does trying to act on one. Each mutation that names a request begins with this call.
pub fn acting_reveals_nothing(
  db: State,
  tx: Tx,
  zone: ServerZone,
  seen: Seen<Terms>,
  action: Action,
) -> Bool fails nothing {
  spec rank = tx.members.get(tx.user_id)?.role else tx.role
  claim if is_valid(db) and not may_see(db, tx.user_id, rank, (seen.value.lab, seen.value.number)) {
    result
  }

  _ = access.case_to_act_on(db, tx, zone, seen, action) catch refusal {
    return is_no_such_request(refusal)
  }

  false
}
