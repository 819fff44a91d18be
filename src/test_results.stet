// A line's germination results, wherever they come from: which can be entered, which count, and how
// one takes over from another. The ledger is their only record, so whoever applies or strikes out
// a result then enters that there. testing.stet runs the vault's own tests.
import calls
import time
import server/backend { Tx }
import ../share/packet { Count, Germination, Packet, Seeds }
import ../share/wording { day }
import ./access { Viewer }
import ./packets
import ./rows { PacketChange }
import ./state { State }

// ## Entering a result

// A germination test as it's typed, which may not make sense.
pub data TestResult { tested_on: time.Date, sown: Seeds, sprouted: Count }

pub fn TestResult.checked(self, today: time.Date) -> Germination {
  claim succeeds == (@sprouted <= @sown and @tested_on <= today)
  claim if succeeds { result.tested_on == @tested_on }

  if @sprouted > @sown {
    fail calls.invalid("More seeds can't sprout than were sown.", field: "sprouted")
  }

  if @tested_on > today {
    fail calls.invalid(
      "A test can't be dated after today, which is {day(today)} in the vault.",
      field: "tested_on",
    )
  }

  Germination { tested_on: @tested_on, sown: @sown, sprouted: @sprouted }
}

// Makes this the line's latest test unless it has a later one, and returns whether it did.
pub fn apply(edit db: State, tx: Tx, code: Str, germination: Germination) -> Bool {
  was = packets.find(db, code)
  if germination.tested_on < was.germination.tested_on { return false }
  packets.save_for_curator(edit db, tx, code, Packet { ..was, germination }, :result_entered(was))
  true
}

// ## Which results count

// `entry` is the test's position in the ledger, which tells it from another with the same figures.
pub data ListedTest { key entry: Int, germination: Germination, is_struck_out: Bool }

// The latest comes first.
pub fn of_line(db: State, code: Str) -> List<ListedTest> {
  var tests = List<(Int, Germination)>(), struck = Set<Int>()
  for row in db.ledger.all().under(code) {
    change = row.value().change
    if change is :test_struck_out(entry, _, _) { _ = struck.add(entry) }
    if test_in(change) is some(germination) { tests.push((row.key().1, germination)) }
  }

  tests.sorted_by(it => it.1.tested_on).reversed().map(((entry, germination)) => ListedTest {
    entry,
    germination,
    is_struck_out: struck.has(entry),
  })
}

// Those that aren't struck out, with the latest first.
pub fn standing(db: State, code: Str) -> List<ListedTest> {
  of_line(db, code).filter(it => not it.is_struck_out)
}

fn test_in(change: PacketChange) -> Germination? {
  match change {
    :added(germination)
      | :tested(germination)
      | :test_finished(germination)
      | :restocked(_, germination)
      | :harvest_stocked(_, germination, _) => germination
    else => none
  }
}

// ## Striking one out

// Makes the line go by the latest of its other tests, and returns the one that it went by. `entry`
// says which the curator takes that to be.
pub fn strike_out_latest(edit db: State, tx: Tx, code: Str, entry: Int) -> Germination {
  was = packets.find(db, code)
  tests = standing(db, code)
  if tests.first()?.entry != entry {
    fail calls.invalid("That test is no longer the line's latest.")
  }

  germination = successor_among(tests)
  packets.save_for_curator(edit db, tx, code, Packet { ..was, germination }, :test_struck_out(was))
  was.germination
}

fn successor_among(tests: [ListedTest]) -> Germination {
  tests.get(1)?.germination else fail calls.invalid(
    "A line's only remaining test can't be struck out. If it's wrong, record the right one first."
  )
}

// Why the viewer would be refused striking out the line's latest test, whatever their reason.
pub fn refusal_to_strike_out(db: State, viewer: Viewer, code: Str) -> Text? {
  {
    viewer.permit(:curate)
    germination = successor_among(standing(db, code))
    access.permit_packet(db, viewer, code, Packet { ..packets.find(db, code), germination })
  } catch refusal {
    return refusal.message
  }

  none
}
