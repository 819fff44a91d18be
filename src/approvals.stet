// The steps that take a request forward.
import calls { Seen }
import server/backend { ServerZone, Tx }
import ../share/packet { last_seeds, trays_for }
import ./access
import ./benches
import ./history
import ./lines
import ./request { Booking, Promise, Request }
import ./requests
import ./reserve
import ./rows { Trays }
import ./standing { Terms }
import ./state { State }

// The lab head's step.
export mutation approve(edit db: State, edit tx: Tx, zone: ServerZone, seen: Seen<Terms>) {
  case = access.case_to_act_on(db, tx, zone, seen, :approve)
  requests.save(edit db, case.key, Request { ..case.request, approved_by: tx.user_id })
  history.record(edit db, tx, case.key, :approved(case.request.seeds))
}

// The curator's step, which sets the seeds aside.
export mutation promise(edit db: State, edit tx: Tx, zone: ServerZone, seen: Seen<Terms>) {
  case = access.case_to_act_on(db, tx, zone, seen, :promise)
  (code, seeds) = (case.request.line, case.request.seeds)
  var line = lines.find(db, code)
  if line.packet.left_after(line.packet.promised + seeds) < last_seeds {
    fail calls.invalid(
      "That would take the line's last {last_seeds} living seeds. It can spare {line.packet.spare(last_seeds)}."
    )
  }

  line.packet.promised += seeds
  line.promises_made += 1
  db.lines.put(code, line)
  made = Promise { by: tx.user_id, turn: line.promises_made }
  requests.save(edit db, case.key, Request { ..case.request, promise: made })
  history.record(edit db, tx, case.key, :promised(seeds))
  reserve.review(edit db, tx.now, code, :promises_changed)
}

// The greenhouse manager's step, which commits bench space for growing replacements.
export mutation book(
  edit db: State,
  edit tx: Tx,
  zone: ServerZone,
  seen: Seen<Terms>,
  bench: Text,
) {
  case = access.case_to_act_on(db, tx, zone, seen, :book)
  trays = Trays.of(trays_for(case.request.seeds))
    else fail calls.invalid("No bench is large enough for that many seeds.")
  grow_out = benches.commit(edit db, tx.now, case.request.line, bench, trays, case.key)
  requests.save(edit db, case.key, Request {
    ..case.request,
    booking: Booking { by: tx.user_id, grow_out },
  })

  history.record(edit db, tx, case.key, :booked(bench, trays))
}
