// The labs, and who belongs to each.
import calls
import server/backend { Staff }
import ./rows { Code, Name }
import ./state { State }

pub data Lab { key code: Text, name: Text }

export query list(_staff: Staff, db: State) -> List<Lab> {
  db.labs.all().map(row => Lab { code: row.key(), name: row.value() })
}

export mutation add(_staff: Staff, edit db: State, code: Code, name: Name) {
  if db.labs.has(code) {
    fail calls.invalid("There's already a lab {code}.", field: "code")
  }

  db.labs.insert(code, name)
}

pub fn place(edit db: State, person_id: Str, lab: Text?) {
  code = lab else return db.memberships.remove(person_id)
  if not db.labs.has(code) { fail calls.invalid("There's no such lab.", field: "lab") }
  db.memberships.put(person_id, code)
}
