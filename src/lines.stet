// The catalog of lines, which everyone who is signed in may read.
import calls
import time
import server/backend { Tx, User }
import ../share/packet { Count, Germination, Packet, Reserve, Seeds }
import ./access
import ./ledger
import ./rows { Code, Line, Name, Remark }
import ./state { State }

pub data ListedLine { key code: Text, name: Name, origin: Name, traits: Remark, packet: Packet }

fn listed(code: Str, line: Line) -> ListedLine {
  ListedLine {
    code,
    name: line.name,
    origin: line.origin,
    traits: line.traits,
    packet: line.packet,
  }
}

export query list(_user: User, db: State) -> List<ListedLine> {
  db.lines.all().map(row => listed(row.key(), row.value()))
}

pub fn find(db: State, code: Str) -> Line {
  db.lines.get(code) else fail calls.not_found("There's no such line in the vault.")
}

export query one(_user: User, db: State, code: Text) -> ListedLine { listed(code, find(db, code)) }

// A germination test as it's typed, which may not make sense.
pub data TestResult { tested_on: time.Date, sown: Seeds, sprouted: Count }

pub fn TestResult.checked(self, now: Moment) -> Germination {
  if @sprouted > @sown {
    fail calls.invalid("More seeds can't sprout than were sown.", field: "sprouted")
  }

  // The earliest time zone is 14 hours ahead of UTC, and the vault may be in it.
  if @tested_on > time.date(now + 14h) {
    fail calls.invalid("A test can't be dated in the future.", field: "tested_on")
  }

  Germination { tested_on: @tested_on, sown: @sown, sprouted: @sprouted }
}

pub data NewLine {
  code: Code,
  name: Name,
  origin: Name,
  traits: Remark,
  counted: Count,
  reserve: Reserve,
}

export mutation add(edit db: State, edit tx: Tx, line: NewLine, result: TestResult) -> Text {
  access.actor(db, tx).permit(:curate)
  NewLine { code, name, origin, traits, counted, reserve } = line
  if db.lines.has(code) {
    fail calls.invalid("There's already a line {code}.", field: "code")
  }

  packet = Packet { counted, germination: result.checked(tx.now), reserve }
  db.lines.insert(code, Line { name, origin, traits, packet })
  ledger.record(edit db, tx, code, :added(packet.germination))
  code
}
