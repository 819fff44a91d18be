// The terms that `State.rules` is written in. The mutations have their own versions of these, and
// the proofs show that the two agree. Don't merge them, or one slip would change both.
import time
import server/private_rows { Private }
import server/saved_state { Tx }
import ../share/packet { Germination }
import ./request { Event, Happening, Key, Request }
import ./roles { Role }
import ./rows { GrowOut }
import ./state { Events }

// The ranks are written out, since a saved rank mustn't change its meaning.
pub fn role_of(tx: Tx) -> Role {
  rank = if tx.members.get(tx.user_id) is some(account) { account.role } else { tx.role }
  match rank {
    1 => :lab_head
    2 => :greenhouse
    3 => :curator
    5 => :admin
    else => :researcher
  }
}

// The claim in main.stet keeps any export from calling the functions here that open a row.
pub fn opened(stored: Private<Request>) -> Request? {
  stored.read(private_rows.read_as(stored.owner))
}

pub fn inside(stored: Private<Request>) -> Request { opened(stored) else panic("that's its owner") }

pub fn happening(stored: Private<Event>) -> Happening? {
  stored.read(private_rows.read_as(stored.owner))?.what
}

pub fn author(stored: Private<Event>) -> Text? {
  stored.read(private_rows.read_as(stored.owner))?.by
}

// A request is the own of its requester and, for good, of whoever has chosen its quantity.
pub fn is_own(events: Events, key: Key, request: Request, user_id: Str) -> Bool {
  claim result == (request.requester == user_id or has_chosen_quantity(events, key, user_id))

  request.requester == user_id or events.all().under(key).keys().any(id => {
    events.get(id) is some(stored) and is_choice_by(stored, user_id)
  })
}

// They asked for the request, or have changed its quantity. Every history is proved to say so.
pub spec fn has_chosen_quantity(events: Events, key: Key, user_id: Str) -> Bool {
  any position: Int {
    events.row((key.0, key.1, position)) is some(stored) and is_choice_by(stored, user_id)
  }
}

pub fn is_choice_by(stored: Private<Event>, user_id: Str) -> Bool {
  happening(stored) is some(:submitted(_) | :quantity_changed(_, _, _))
    and author(stored) == user_id
}

// These don't use `inside`, since a total's proof can't use a function that might panic.
pub fn line_of(stored: Private<Request>) -> Text { opened(stored)?.line else "" }

pub fn seeds_held(stored: Private<Request>) -> Int {
  request = opened(stored) else return 0
  match request.status {
    :open => if request.promise is none { 0 } else { request.seeds }
    :shipped | :declined | :withdrawn => 0
  }
}

pub fn seeds_shipped(stored: Private<Request>) -> Int {
  request = opened(stored) else return 0
  if request.status is :shipped { request.seeds } else { 0 }
}

pub fn trays_held(grow_out: GrowOut) -> Int {
  match grow_out.growth {
    :booked | :sown(_) => grow_out.trays
    :harvested(_) | :stocked(_) | :canceled | :given_up(_) => 0
  }
}

pub fn is_under_way(grow_out: GrowOut) -> Bool {
  grow_out.growth is :booked | :sown(_) | :harvested(_)
}

// This compares dates part by part, so 29 February's anniversary has come by 1 March.
pub fn is_due(latest: Germination, today: time.Date) -> Bool {
  years = if latest.sprouted * 100 < latest.sown * 85 { 2 } else { 5 }
  tested_on = latest.tested_on
  (today.year - years, today.month, today.day) >= (tested_on.year, tested_on.month, tested_on.day)
}
