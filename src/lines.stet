// The catalog of lines, which everyone who is signed in may read.
import calls
import time
import server/backend { Now, ServerZone, Tx, User }
import ../share/packet { Count, Packet, Reserve }
import ./access
import ./ledger
import ./rows { Code, Line, Name, Remark, RunningTest }
import ./state { State }
import ./test_results { TestResult }
import ./vault_clock { vault_date }

pub data ListedLine {
  key code: Text,
  name: Name,
  origin: Name,
  traits: Remark,
  packet: Packet,
  running_test: RunningTest?,
}

pub fn listed(code: Str, line: Line) -> ListedLine {
  ListedLine {
    code,
    name: line.name,
    origin: line.origin,
    traits: line.traits,
    packet: line.packet,
    running_test: line.running_test,
  }
}

export query list(_user: User, db: State) -> List<ListedLine> {
  db.lines.all().map(row => listed(row.key(), row.value()))
}

pub fn find(db: State, code: Str) -> Line {
  db.lines.get(code) else fail calls.not_found("There's no such line in the vault.")
}

export query one(_user: User, db: State, code: Text) -> ListedLine { listed(code, find(db, code)) }

// The page marks the lines that are due by this date, which may not be the browser's.
export query today(_user: User, now: Now, zone: ServerZone) -> time.Date { vault_date(now, zone) }

pub data NewLine {
  code: Code,
  name: Name,
  origin: Name,
  traits: Remark,
  counted: Count,
  reserve: Reserve,
}

export mutation add(
  edit db: State,
  edit tx: Tx,
  zone: ServerZone,
  line: NewLine,
  result: TestResult,
) -> Text {
  access.actor(db, tx).permit(:curate)
  NewLine { code, name, origin, traits, counted, reserve } = line
  if db.lines.has(code) {
    fail calls.invalid("There's already a line {code}.", field: "code")
  }

  packet = Packet { counted, germination: result.checked(vault_date(tx.now, zone)), reserve }
  db.lines.insert(code, Line { name, origin, traits, packet })
  ledger.record(edit db, tx, code, :added(packet.germination))
  code
}
