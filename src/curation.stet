// How a curator looks after a line.
import calls { Edit }
import server/backend { ServerZone, Tx }
import ../share/packet { Count, Germination, Packet, Reserve }
import ./access { Viewer }
import ./ledger { ListedTest }
import ./lines { TestResult, vault_date }
import ./packets
import ./rows { Name, Reason, Remark }
import ./state { State }

// For a test that was done elsewhere. Returns whether it's now the line's latest. An older one only
// goes in the records.
export mutation record_test(
  edit db: State,
  edit tx: Tx,
  zone: ServerZone,
  code: Text,
  result: TestResult,
) -> Bool {
  access.actor(db, tx).permit(:curate)
  germination = result.checked(vault_date(tx.now, zone))
  is_latest = apply_result(edit db, tx, code, germination)
  ledger.record(edit db, tx, code, :tested(germination))
  is_latest
}

// Makes this the line's latest test unless it has a later one, and returns whether it did.
pub fn apply_result(edit db: State, tx: Tx, code: Str, germination: Germination) -> Bool {
  was = packets.find(db, code)
  if germination.tested_on < was.germination.tested_on { return false }
  packets.save_for_curator(edit db, tx, code, Packet { ..was, germination }, :result_entered(was))
  true
}

// `entry` says which test the curator means, which has to be the latest that isn't struck out.
export mutation strike_out(edit db: State, edit tx: Tx, code: Text, entry: Int, why: Reason) {
  access.actor(db, tx).permit(:curate)
  was = packets.find(db, code)
  standing = ledger.standing_tests(db, code)
  if standing.first()?.entry != entry {
    fail calls.invalid("That test is no longer the line's latest.")
  }

  germination = successor_among(standing)
  packets.save_for_curator(edit db, tx, code, Packet { ..was, germination }, :test_struck_out(was))
  ledger.record(edit db, tx, code, :test_struck_out(entry, was.germination, why))
}

fn successor_among(standing: [ListedTest]) -> Germination {
  standing.get(1)?.germination else fail calls.invalid(
    "A line's only remaining test can't be struck out. If it's wrong, record the right one first."
  )
}

// Why the viewer would be refused striking out the line's latest test, whatever their reason.
pub fn refusal_to_strike_out(db: State, viewer: Viewer, code: Str) -> Text? {
  {
    viewer.permit(:curate)
    germination = successor_among(ledger.standing_tests(db, code))
    access.permit_packet(db, viewer, code, Packet { ..packets.find(db, code), germination })
  } catch refusal {
    return refusal.message
  }

  none
}

// This takes an Edit so that a count from before a shipment can't put its seeds back.
export mutation recount(
  edit db: State,
  edit tx: Tx,
  code: Text,
  count: Edit<Count>,
  why: Reason,
) -> Count {
  access.actor(db, tx).permit(:curate)
  was = packets.find(db, code)
  counted = count.over(was.counted)
  if counted < was.promised {
    fail calls.invalid(
      "{was.promised} seeds are promised. Decline a request before you count fewer."
    )
  }

  packets.save_for_curator(edit db, tx, code, Packet { ..was, counted }, :recounted)
  ledger.record(edit db, tx, code, :recounted(was.counted, why))
  counted
}

pub data Details { name: Name, origin: Name, traits: Remark, reserve: Reserve }

export mutation edit_line(
  edit db: State,
  edit tx: Tx,
  code: Text,
  change: Edit<Details>,
) -> Details {
  access.actor(db, tx).permit(:curate)
  var line = lines.find(db, code)
  was = Details {
    name: line.name,
    origin: line.origin,
    traits: line.traits,
    reserve: line.packet.reserve,
  }

  details = change.over(was)
  (line.name, line.origin, line.traits) = (details.name, details.origin, details.traits)
  db.lines.put(code, line)
  if details.reserve != was.reserve {
    packet = Packet { ..line.packet, reserve: details.reserve }
    packets.save_for_curator(edit db, tx, code, packet, :reserve_changed)
    ledger.record(edit db, tx, code, :reserve_changed(was.reserve, details.reserve))
  }

  details
}
