// The germination tests that the vault runs itself, on seeds from the packet.
import calls
import server/backend { ServerZone, Tx }
import ../share/packet { Count, fewest_to_test }
import ../share/wording { test_range }
import ./access
import ./curation
import ./ledger
import ./lines { TestResult, vault_date }
import ./reserve
import ./rows { Reason, RunningTest }
import ./state { State }

// `seeds` is any number, so that each wrong one is told this line's range.
export mutation start(edit db: State, edit tx: Tx, zone: ServerZone, code: Text, seeds: Int) {
  access.actor(db, tx).permit(:curate)
  var line = lines.find(db, code)
  if line.running_test is not none {
    fail calls.invalid("This line already has a test under way.")
  }

  if not (fewest_to_test <= seeds <= line.packet.most_to_test()) {
    fail calls.invalid(test_range(line.packet), field: "seeds")
  }

  (was, started_on) = (line.packet, vault_date(tx.now, zone))
  line.packet.counted -= seeds
  line.running_test = RunningTest { id: tx.new_id(), seeds, started_on }
  db.lines.put(code, line)
  ledger.record(edit db, tx, code, :test_started(seeds))
  reserve.review(edit db, tx.now, code, :test_started(seeds, started_on), before_test: was)
}

// Returns whether the result is now the line's latest.
export mutation finish(
  edit db: State,
  edit tx: Tx,
  zone: ServerZone,
  code: Text,
  id: Text,
  sprouted: Count,
) -> Bool {
  access.actor(db, tx).permit(:curate)
  ended = end(edit db, code, id)
  entered = TestResult { tested_on: ended.started_on, sown: ended.seeds, sprouted }
  germination = entered.checked(vault_date(tx.now, zone))
  is_latest = curation.apply_result(edit db, tx, code, germination)
  ledger.record(edit db, tx, code, :test_finished(germination))
  is_latest
}

export mutation abandon(edit db: State, edit tx: Tx, code: Text, id: Text, why: Reason) {
  access.actor(db, tx).permit(:curate)
  _ = end(edit db, code, id)
  ledger.record(edit db, tx, code, :test_abandoned(why))
}

fn end(edit db: State, code: Str, id: Str) -> RunningTest {
  var line = lines.find(db, code)
  if line.running_test.take() is some(running) and running.id == id {
    db.lines.put(code, line)
    return running
  }

  fail calls.invalid("That test has already ended.")
}
