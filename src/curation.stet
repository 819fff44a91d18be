// How a curator looks after a line.
import calls { Edit }
import server/backend { ServerZone, Tx }
import ../share/packet { Count, Packet, Reserve }
import ./access
import ./ledger
import ./lines
import ./packets
import ./rows { Name, Reason, Remark }
import ./state { State }
import ./test_results { TestResult }
import ./vault_clock { vault_date }

// For a test that was done elsewhere. Returns whether it's now the line's latest. An older one only
// goes in the records.
export mutation record_test(
  edit db: State,
  edit tx: Tx,
  zone: ServerZone,
  code: Text,
  result: TestResult,
) -> Bool {
  access.actor(db, tx).permit(:curate)
  germination = result.checked(vault_date(tx.now, zone))
  is_latest = test_results.apply(edit db, tx, code, germination)
  ledger.record(edit db, tx, code, :tested(germination))
  is_latest
}

// `entry` says which test the curator means, which has to be the latest that isn't struck out.
export mutation strike_out(edit db: State, edit tx: Tx, code: Text, entry: Int, why: Reason) {
  access.actor(db, tx).permit(:curate)
  struck = test_results.strike_out_latest(edit db, tx, code, entry)
  ledger.record(edit db, tx, code, :test_struck_out(entry, struck, why))
}

// This takes an Edit so that a count from before a shipment can't put its seeds back.
export mutation recount(
  edit db: State,
  edit tx: Tx,
  code: Text,
  count: Edit<Count>,
  why: Reason,
) -> Count {
  access.actor(db, tx).permit(:curate)
  was = packets.find(db, code)
  counted = count.over(was.counted)
  if counted < was.promised {
    fail calls.invalid(
      "{was.promised} seeds are promised. Decline a request before you count fewer."
    )
  }

  packets.save_for_curator(edit db, tx, code, Packet { ..was, counted }, :recounted)
  ledger.record(edit db, tx, code, :recounted(was.counted, why))
  counted
}

pub data Details { name: Name, origin: Name, traits: Remark, reserve: Reserve }

export mutation edit_line(
  edit db: State,
  edit tx: Tx,
  code: Text,
  change: Edit<Details>,
) -> Details {
  access.actor(db, tx).permit(:curate)
  var line = lines.find(db, code)
  was = Details {
    name: line.name,
    origin: line.origin,
    traits: line.traits,
    reserve: line.packet.reserve,
  }

  details = change.over(was)
  (line.name, line.origin, line.traits) = (details.name, details.origin, details.traits)
  db.lines.put(code, line)
  if details.reserve != was.reserve {
    packet = Packet { ..line.packet, reserve: details.reserve }
    packets.save_for_curator(edit db, tx, code, packet, :reserve_changed)
    ledger.record(edit db, tx, code, :reserve_changed(was.reserve, details.reserve))
  }

  details
}
