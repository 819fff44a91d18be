// Each packet's ledger, which records everything that has changed its count, test or reserve.
import server/backend { Tx, User }
import ../share/packet { Germination }
import ../share/wording { day, seed_count }
import ./access
import ./account
import ./rows { Entry, PacketChange }
import ./state { State }

// Call this once the line has been saved, since the entry keeps its new count.
pub fn record(edit db: State, tx: Tx, code: Str, change: PacketChange) {
  claim identical(db, State { ..old db, ledger: db.ledger })

  line = db.lines.get(code) else panic("the line has just been saved")
  entry = Entry { at: tx.now, by: tx.user_id, change, counted: line.packet.counted }
  db.ledger.insert((code, db.ledger.count_under(code)), entry)
}

pub data ShownEntry { at: Moment, by: Text, text: Text, counted: Int }

// Both lists have the newest first. `entries` is none for someone who may not read the ledger.
pub data Records { tests: List<Germination>, entries: List<ShownEntry>? }

export query of_line(user: User, db: State, code: Text) -> Records {
  entries = db.ledger.all().under(code).values()
  tests =
    entries.filter_map(entry => test_in(entry.change)).sorted_by(it => it.tested_on).reversed()
  if not access.viewer(db, user).may(:see_stock_work) { return Records { tests, entries: none } }

  shown = entries.reversed().map(entry => ShownEntry {
    at: entry.at,
    by: account.name_of(db, entry.by),
    text: describe(entry.change),
    counted: entry.counted,
  })

  Records { tests, entries: shown }
}

fn test_in(change: PacketChange) -> Germination? {
  match change {
    :added(germination)
      | :tested(germination)
      | :test_finished(germination)
      | :restocked(_, germination) => germination
    else => none
  }
}

fn describe(change: PacketChange) -> Text {
  match change {
    :added(_) => "Added to the vault"
    :tested(germination) => "Tested at {germination.percent()}%"
    :recounted(was, why) => "Recounted from {was}: {why}"
    :reserve_changed(was, now) => "Reserve changed from {was} to {now}"
    :shipped(seeds) => "Shipped {seed_count(seeds)}"
    :sown(seeds) => "Sowed {seed_count(seeds)} in the greenhouse"
    :restocked(seeds, germination) =>
      "Mixed in a harvest of {seeds}, and tested at {germination.percent()}%"
    :test_started(seeds) => "Took {seed_count(seeds)} for a test"
    :test_finished(germination) => "Finished the test at {germination.percent()}%"
    :test_abandoned(why) => "Abandoned the test: {why}"
    :test_struck_out(_, struck, why) =>
      "Struck out the test of {day(struck.tested_on)}, in which {struck.sprouted} of {struck.sown} sprouted: {why}"
  }
}
