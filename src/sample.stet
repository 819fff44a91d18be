// Loads the sample. The admin's change adds its labs and accounts. Those people then act out its
// story in the background, one change at a time, so the sample obeys every rule that real data
// does.
import calls { Seen }
import error
import time
import server/backend { After, Password, ServerZone, Staff, Tx }
import server/jobs
import server/members
import server/saved_state { Operator }
import ../share/packet { Count }
import ./access
import ./approvals
import ./benches
import ./curation
import ./grow_outs
import ./labs
import ./lines { NewLine }
import ./queue
import ./request { Key }
import ./requests
import ./rows { Cue }
import ./sample_data { Character, Deed, SampleLab, SampleLine, story }
import ./shipping
import ./standing { Terms }
import ./state { database, State }
import ./test_results { TestResult }
import ./testing
import ./vault_clock { vault_date }

export query can_load(_staff: Staff, db: State) -> Bool { is_empty(db) }

fn is_empty(db: State) -> Bool { db.labs.size() + db.lines.size() + db.benches.size() == 0 }

// All the sample's accounts get this password.
export mutation load(_staff: Staff, password: Password) -> After<Loading, ()> {
  After(Loading { hash: backend.hash_password(password, database) })
}

data Loading { hash: members.PasswordHash }

Loading is backend.Change {
  fn save(self, staff: Staff, edit db: State, edit tx: Tx) {
    if not is_empty(db) {
      fail calls.invalid("The sample only goes into an empty vault.")
    }

    for lab in SampleLab.all { db.labs.insert(lab.code, lab.title) }
    for person in Character.all {
      id = members.add_account(edit tx, person.email(), @hash, database).id
      members.confirm_address(edit tx, id, person.email(), members.as_staff(staff), database)
      members.set_role(edit tx, id, person.role.rank(), members.as_staff(staff), database)
      db.names.put(id, person.full_name)
      labs.place(edit db, id, person.lab?.code)
    }

    db.cues.put(0, Cue { due: tx.now })
  }
}

pub fn act_out(operator: Operator) {
  zone = backend.server_zone()
  jobs.when_due(
    database,
    db => db.cues.times(it => it.due),
    (db, tx, position) => {
      db.cues.remove(position)
      (person, deed) = story().get(position) else return
      member = tx.members.by_name(person.email()) else return
      tx.act_for(operator, member.id)

      // Each deed is a mutation that's proved by itself, and the rules still guard this change.
      tx.skip_proof()
      perform(edit db, edit tx, zone, deed) catch calls.CallError(_) {
        fail error.new(500, "deed {position} of the sample was refused")
      }

      db.cues.put(position + 1, Cue { due: tx.now })
    },
  )
}

fn perform(edit db: State, edit tx: Tx, zone: ServerZone, deed: Deed) {
  today = vault_date(tx.now, zone)
  match deed {
    :add_line(line) => _ =
      lines.add(edit db, edit tx, zone, new_line(line), tested(today, line.days_ago, line.sprouted))
    :add_bench(name, trays) => benches.add(edit db, edit tx, name, trays)
    :ask(line, seeds, purpose) => _ = requests.submit(edit db, edit tx, line.code, seeds, purpose)
    :change_quantity(key, seeds) =>
      requests.change_quantity(edit db, edit tx, zone, seen(db, tx, key, today), seeds)
    :approve(key) => approvals.approve(edit db, edit tx, zone, seen(db, tx, key, today))
    :promise(key) => approvals.promise(edit db, edit tx, zone, seen(db, tx, key, today))
    :book(key, bench) => approvals.book(edit db, edit tx, zone, seen(db, tx, key, today), bench)
    :ship(key) => shipping.ship(edit db, edit tx, zone, seen(db, tx, key, today))
    :decline(key, why) => requests.decline(edit db, edit tx, zone, seen(db, tx, key, today), why)
    :record_test(line, sprouted) =>
      _ = curation.record_test(edit db, edit tx, zone, line.code, tested(today, 1, sprouted))
    :rescue(line, bench, trays) => grow_outs.rescue(edit db, edit tx, line.code, bench, trays)
    :sow(number, seeds) => grow_outs.sow(edit db, edit tx, number, seeds)
    :harvest(number, seeds) => grow_outs.harvest(edit db, edit tx, number, seeds)
    :start_test(line, seeds) => testing.start(edit db, edit tx, zone, line.code, seeds)
  }
}

fn seen(db: State, tx: Tx, key: Key, today: time.Date) -> Seen<Terms> {
  Seen.of(queue.case_of(db, key, access.request(db, access.actor(db, tx), key), today).terms())
}

fn new_line(line: SampleLine) -> NewLine {
  NewLine {
    code: line.code,
    name: line.title,
    origin: line.origin,
    traits: line.traits,
    counted: line.counted,
    reserve: line.reserve,
  }
}

fn tested(today: time.Date, days_ago: Int, sprouted: Count) -> TestResult {
  tested_on = today.plus_days(-days_ago) else panic("that's only a few decades ago")
  TestResult { tested_on, sown: 50, sprouted }
}
