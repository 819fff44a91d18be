// Sending seed out of the vault.
import calls { Seen }
import time
import server/backend { ServerZone, Tx }
import ../share/wording { reference }
import ./access { Viewer }
import ./history
import ./ledger
import ./lines
import ./queue
import ./queue_spec { may_leave }
import ./request { Key, Request }
import ./requests
import ./reserve
import ./rule_terms { is_due, opened }
import ./standing { Case, Terms }
import ./state { State }
import ./vault_clock { vault_date }

export mutation ship(edit db: State, edit tx: Tx, zone: ServerZone, seen: Seen<Terms>) {
  spec key = (seen.value.lab, seen.value.number)
  claim if succeeds { may_leave(old db, key) }
  claim if succeeds { has_current_test(old db, key, vault_date(tx.now, zone)) }

  case = access.case_to_act_on(db, tx, zone, seen, :ship)
  if reason_to_wait(db, access.actor(db, tx), case) is some(reason) { fail calls.invalid(reason) }

  (code, seeds) = (case.request.line, case.request.seeds)
  var line = lines.find(db, code)
  line.packet.promised -= seeds
  line.packet.counted -= seeds

  // What the rule on shipments asks of the packet that's left.
  prove line.packet.alive() >= 10
  prove line.packet.alive() >= line.packet.reserve or case.request.booking is not none
  db.lines.put(code, line)
  ledger.record(edit db, tx, code, :shipped(seeds))
  requests.save(edit db, case.key, Request { ..case.request, status: :shipped })
  history.record(edit db, tx, case.key, :shipped(seeds))
  reserve.review(edit db, tx.now, code, :promises_changed)
}

spec fn has_current_test(state: State, key: Key, today: time.Date) -> Bool {
  stored = state.requests.row(key) else return false
  request = opened(stored) else return false
  state.lines.row(request.line) is some(line) and not is_due(line.packet.germination, today)
}

// Why a request that's ready can't ship yet. This may name another lab's request.
pub fn reason_to_wait(db: State, viewer: Viewer, case: Case) -> Text? {
  claim if result is not none { viewer.role is :curator }

  if not viewer.may(:curate) or case.stage() is not :ready { return none }
  earlier = try must_wait_for(db, case)
  "Ship {reference(earlier)} first. It was promised earlier, and this one would push it into the reserve."
}

// Finds an ordinary request that would come to need the greenhouse if this one left before it.
// Since this one waits for those, a shipment never changes which steps the others need.
fn must_wait_for(db: State, case: Case) -> Key? {
  own_turn = try case.request.promise?.turn
  places = queue.on_line(db.requests, case.request.line)
  pushed_in = places.first_where(place => {
    turn = place.turn else return false
    taken = queue.seeds_through(places, case.packet, place)
    turn < own_turn
      and not place.is_booked
      and case.packet.depth(taken) is :ordinary
      and case.packet.depth(taken + case.request.seeds) is not :ordinary
  })

  pushed_in?.key
}
