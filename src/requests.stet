// What a requester does.
import calls
import server/backend { Tx }
import server/private_rows { Private }
import ../share/packet { Packet, Seeds, last_seeds }
import ./access
import ./history
import ./lines
import ./request { Key, Request }
import ./rows { Reason }
import ./state { State }

export mutation submit(
  edit db: State,
  edit tx: Tx,
  code: Text,
  seeds: Seeds,
  purpose: Reason,
) -> Key {
  lab = access.actor(db, tx).lab
    else fail calls.forbidden("You need to be in a lab to request seed.")
  check_can_spare(lines.find(db, code).packet, seeds)

  key: Key = (lab, db.requests.count_under(lab) + 1)
  request = Request { requester: tx.user_id, line: code, seeds, purpose, made_at: tx.now }
  db.requests.insert(key, Private(lab, request))
  history.record(edit db, tx, key, :submitted(seeds))
  key
}

fn check_can_spare(packet: Packet, seeds: Seeds) {
  most = packet.spare(last_seeds)
  if seeds > most {
    fail calls.invalid(
      "A line keeps its last {last_seeds} living seeds, so this one can spare {most}.",
      field: "seeds",
    )
  }
}

pub fn save(edit db: State, key: Key, request: Request) {
  db.requests.put(key, Private(key.0, request))
}
