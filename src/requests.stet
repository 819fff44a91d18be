// Making, changing and ending a request.
import calls { Seen }
import server/backend { ServerZone, Tx }
import server/private_rows { Private }
import ../share/packet { Packet, Seeds, last_seeds }
import ./access
import ./benches
import ./history
import ./lines
import ./packets
import ./request { Key, Request }
import ./reserve
import ./rows { Reason }
import ./rule_terms
import ./standing { Case, Terms }
import ./state { State }

export mutation submit(
  edit db: State,
  edit tx: Tx,
  code: Text,
  seeds: Seeds,
  purpose: Reason,
) -> Key {
  lab = access.actor(db, tx).lab
    else fail calls.forbidden("You need to be in a lab to request seed.")
  check_can_spare(packets.find(db, code), seeds)

  key: Key = (lab, db.requests.count_under(lab) + 1)
  request = Request { requester: tx.user_id, line: code, seeds, purpose, made_at: tx.now }
  db.requests.insert(key, Private(lab, request))
  history.record(edit db, tx, key, :submitted(seeds))
  reserve.review(edit db, tx.now, code, :quantity_chosen(key))
  key
}

// The request starts again from its lab head, and gives up its place among the promises.
export mutation change_quantity(
  edit db: State,
  edit tx: Tx,
  zone: ServerZone,
  seen: Seen<Terms>,
  seeds: Seeds,
) {
  case = access.case_to_act_on(db, tx, zone, seen, :change_quantity)
  was = case.request
  if seeds == was.seeds {
    fail calls.invalid("That's the quantity already.", field: "seeds")
  }

  release(edit db, tx, case)
  check_can_spare(packets.find(db, was.line), seeds)
  save(edit db, case.key, Request { ..was, seeds, approved_by: none, promise: none, booking: none })
  history.record(edit db, tx, case.key, :quantity_changed(was.seeds, seeds, was.approvers().size))
  reserve.review(edit db, tx.now, was.line, :quantity_chosen(case.key))
}

export mutation withdraw(edit db: State, edit tx: Tx, zone: ServerZone, seen: Seen<Terms>) {
  case = access.case_to_act_on(db, tx, zone, seen, :withdraw)
  release(edit db, tx, case)
  save(edit db, case.key, Request { ..case.request, status: :withdrawn })
  history.record(edit db, tx, case.key, :withdrawn)
  reserve.review(edit db, tx.now, case.request.line, :promises_changed)
}

export mutation decline(
  edit db: State,
  edit tx: Tx,
  zone: ServerZone,
  seen: Seen<Terms>,
  why: Reason,
) {
  case = access.case_to_act_on(db, tx, zone, seen, :decline)
  release(edit db, tx, case)
  save(edit db, case.key, Request { ..case.request, status: :declined })
  history.record(edit db, tx, case.key, :declined(why))
  reserve.review(edit db, tx.now, case.request.line, :promises_changed)
}

// Gives back whatever was set aside for a request. A grow-out that has been sown goes on growing.
fn release(edit db: State, tx: Tx, case: Case) {
  var line = lines.find(db, case.request.line)
  line.packet.promised -= case.request.seeds_held()
  db.lines.put(case.request.line, line)

  if case.request.booking is some(booking)
      and db.grow_outs.get(booking.grow_out)?.growth == :booked {
    benches.advance(edit db, tx, booking.grow_out, :canceled)
  }
}

fn check_can_spare(packet: Packet, seeds: Seeds) {
  most = packet.spare(last_seeds)
  if seeds > most {
    fail calls.invalid(
      "A line keeps its last {last_seeds} living seeds, so this one can spare {most}.",
      field: "seeds",
    )
  }
}

pub fn save(edit db: State, key: Key, request: Request) {
  // The proofs of `State.rules` need to know that they read back just what was saved.
  prove identical(rule_terms.opened(Private(key.0, request)), some(request))
  prove identical(rule_terms.line_of(Private(key.0, request)), request.line)
  prove rule_terms.seeds_held(Private(key.0, request)) == request.seeds_held()
  prove rule_terms.seeds_shipped(Private(key.0, request))
    == if request.status is :shipped { request.seeds } else { 0 }

  db.requests.put(key, Private(key.0, request))
}
