// How a request may change. `State.rules` holds every change to these. They're written apart from
// the mutations and from access.stet, so that one slip can't change both.
import server/private_rows { Private }
import ./request { Request }
import ./state { State }

// The claim in main.stet keeps any export from calling this.
fn inside(stored: Private<Request>) -> Request {
  stored.read(private_rows.read_as(stored.owner)) else panic("that's its owner")
}

pub fn keep_their_origins(before: State, after: State, user_id: Str) -> Bool {
  after.requests.all_changes(before.requests, (key, old_row, new_row) => {
    stored = new_row else return false
    now = inside(stored)
    if stored.owner != key.0 { return false }
    if old_row is some(earlier) {
      was = inside(earlier)
      (now.requester, now.line, now.purpose) == (was.requester, was.line, was.purpose)
    } else {
      now.requester == user_id and before.memberships.get(user_id) == key.0
    }
  })
}
