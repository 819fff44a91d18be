// Each packet's ledger, which records everything that has changed its count, test or reserve,
// and each harvest that was given up.
import server/backend { Tx, User }
import ../share/wording { day, seed_count }
import ./access
import ./account
import ./rows { Entry, PacketChange }
import ./state { State }
import ./test_results { ListedTest }

// Call this once the line has been saved, since the entry keeps its new count.
pub fn record(edit db: State, tx: Tx, code: Str, change: PacketChange) {
  claim identical(db, State { ..old db, ledger: db.ledger })

  line = db.lines.get(code) else panic("the line has just been saved")
  entry = Entry { at: tx.now, by: tx.user_id, change, counted: line.packet.counted }
  db.ledger.insert((code, db.ledger.count_under(code)), entry)
}

pub data ShownEntry { at: Moment, by: Text, text: Text, counted: Int }

// Both lists have the newest first. `entries` is none for someone who may not read the ledger.
pub data Records {
  tests: List<ListedTest>,
  entries: List<ShownEntry>?,
  refusal_to_strike_out: Text?,
}

export query of_line(user: User, db: State, code: Text) -> Records {
  viewer = access.viewer(db, user)
  Records {
    tests: test_results.of_line(db, code),
    entries: if viewer.may(:see_stock_work) { shown_entries(db, code) } else { none },
    refusal_to_strike_out: test_results.refusal_to_strike_out(db, viewer, code),
  }
}

fn shown_entries(db: State, code: Str) -> List<ShownEntry> {
  db.ledger.all().under(code).reversed().values().map(entry => ShownEntry {
    at: entry.at,
    by: account.name_of(db, entry.by),
    text: describe(entry.change),
    counted: entry.counted,
  })
}

fn describe(change: PacketChange) -> Text {
  match change {
    :added(_) => "Added to the vault"
    :tested(germination) => "Tested at {germination.percent()}%"
    :recounted(was, why) => "Recounted from {was}: {why}"
    :reserve_changed(was, now) => "Reserve changed from {was} to {now}"
    :shipped(seeds) => "Shipped {seed_count(seeds)}"
    :sown(seeds) => "Sowed {seed_count(seeds)} in the greenhouse"
    :harvest_stocked(seeds, germination, harvested) =>
      "Mixed in {seeds} from a harvest of {harvested}, and tested at {germination.percent()}%"
    :restocked(seeds, germination) =>
      "Mixed in a harvest of {seeds}, and tested at {germination.percent()}%"
    :harvest_given_up(harvested, why) => "Gave up a harvest of {harvested}: {why}"
    :test_started(seeds) => "Took {seed_count(seeds)} for a test"
    :test_finished(germination) => "Finished the test at {germination.percent()}%"
    :test_abandoned(why) => "Abandoned the test: {why}"
    :test_struck_out(_, struck, why) => "Struck out the test of {day(struck.tested_on)}, in which {struck.sprouted} of {struck.sown} sprouted: {why}"
  }
}
