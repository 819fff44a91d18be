// Finding a line's packet, and saving a curator's change to it.
import server/backend { Tx }
import ../share/packet { Packet }
import ./access
import ./lines
import ./reserve { Change }
import ./rows { Line }
import ./state { State }

pub fn find(db: State, code: Str) -> Packet { lines.find(db, code).packet }

// For a result, a recount, a new reserve or a harvest, any of which could favor the curator's own
// request. The caller then enters the change in the ledger.
pub fn save_for_curator(edit db: State, tx: Tx, code: Str, packet: Packet, change: Change) {
  access.permit_packet(db, access.actor(db, tx), code, packet)
  db.lines.put(code, Line { ..lines.find(db, code), packet })
  reserve.review(edit db, tx.now, code, change)
}
