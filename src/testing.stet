// The germination tests that the vault runs itself, on seeds from the packet.
import calls
import time
import server/backend { Now, ServerZone, Tx, User }
import ../share/packet { Count, days_of_notice, fewest_to_test }
import ../share/wording { test_range }
import ./access
import ./ledger
import ./lines { ListedLine }
import ./reserve
import ./rows { Line, Reason, RunningTest }
import ./state { State }
import ./test_results { TestResult }
import ./vault_clock { vault_date }

pub type Positive = Int where it >= 1

// One page's lines, and how many there are on all the pages.
pub data Agenda { rows: List<ListedLine>, total: Int }

// The tests under way, and then the lines that are due or soon will be. A page that's past the end
// gives the last one, since the list shrinks as tests are done.
export query agenda(
  user: User,
  db: State,
  now: Now,
  zone: ServerZone,
  page: Positive,
  page_size: Positive,
) -> Agenda {
  access.viewer(db, user).permit(:curate)
  agenda_page(db, vault_date(now, zone), page, page_size)
}

pub fn agenda_page(db: State, today: time.Date, page: Positive, page_size: Positive) -> Agenda {
  var ranked = List<(Int, time.Date, Text)>()
  for row in db.lines.all() {
    (group, date) = rank(row.value(), today) else continue
    ranked.push((group, date, row.key()))
  }

  if ranked.is_empty() { return Agenda { rows: [], total: 0 } }
  ranked.sort()
  skipped = min(page - 1, (ranked.size - 1) / page_size) * page_size
  shown = ranked[skipped..][..min(page_size, ranked.size - skipped)]
  rows = shown.map(((_, _, code)) => lines.listed(code, lines.find(db, code)))
  Agenda { rows, total: ranked.size }
}

// A line's group on the agenda, and the date that orders it there. It's none if it isn't listed.
fn rank(line: Line, today: time.Date) -> (Int, time.Date)? {
  if line.running_test is some(running) { return (0, running.started_on) }
  due_on = line.packet.germination.due_on()
  if due_on.day_number() - today.day_number() > days_of_notice { return none }
  (if line.packet.promised > 0 { 1 } else { 2 }, due_on)
}

// `seeds` is any number, so that each wrong one is told this line's range.
export mutation start(edit db: State, edit tx: Tx, zone: ServerZone, code: Text, seeds: Int) {
  access.actor(db, tx).permit(:curate)
  var line = lines.find(db, code)
  if line.running_test is not none {
    fail calls.invalid("This line already has a test under way.")
  }

  if not (fewest_to_test <= seeds <= line.packet.most_to_test()) {
    fail calls.invalid(test_range(line.packet), field: "seeds")
  }

  was = line.packet
  running = RunningTest { id: tx.new_id(), seeds, started_on: vault_date(tx.now, zone) }
  line.packet.counted -= seeds
  line.running_test = running
  db.lines.put(code, line)
  ledger.record(edit db, tx, code, :test_started(seeds))
  reserve.review(edit db, tx.now, code, :test_started(running, was))
}

// Returns whether the result is now the line's latest.
export mutation finish(
  edit db: State,
  edit tx: Tx,
  zone: ServerZone,
  code: Text,
  id: Text,
  sprouted: Count,
) -> Bool {
  access.actor(db, tx).permit(:curate)
  ended = end(edit db, code, id)
  entered = TestResult { tested_on: ended.started_on, sown: ended.seeds, sprouted }
  germination = entered.checked(vault_date(tx.now, zone))
  is_latest = test_results.apply(edit db, tx, code, germination)
  ledger.record(edit db, tx, code, :test_finished(germination))
  is_latest
}

export mutation abandon(edit db: State, edit tx: Tx, code: Text, id: Text, why: Reason) {
  access.actor(db, tx).permit(:curate)
  _ = end(edit db, code, id)
  ledger.record(edit db, tx, code, :test_abandoned(why))
}

fn end(edit db: State, code: Str, id: Str) -> RunningTest {
  var line = lines.find(db, code)
  if line.running_test.take() is some(running) and running.id == id {
    db.lines.put(code, line)
    return running
  }

  fail calls.invalid("That test has already ended.")
}
