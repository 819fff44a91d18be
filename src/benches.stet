// The greenhouse's benches, and the trays that are committed on them.
import calls { Edit }
import unicode
import server/backend { Tx, User }
import ../share/wording { tray_count }
import ./access
import ./request { Key }
import ./rows { Bench, EndedHarvest, GrowOut, Growth, Name, Trays }
import ./state { State }

pub data ListedBench { key name: Text, trays: Trays, committed: Int }

export query list(user: User, db: State) -> List<ListedBench> {
  access.viewer(db, user).permit(:see_stock_work)
  db.benches.all()
    .to_list()
    .map(((name, bench)) => ListedBench { name, trays: bench.trays, committed: bench.committed })
}

export mutation add(edit db: State, edit tx: Tx, name: Name, trays: Trays) {
  access.actor(db, tx).permit(:run_greenhouse)
  if db.benches.all().keys().any(other => name_key(other) == name_key(name)) {
    fail calls.invalid("There's already a bench with that name.", field: "name")
  }

  db.benches.insert(name, Bench { trays })
}

// A page shows any run of white space as one space, so names that differ only there look the same.
fn name_key(name: Str) -> Text { unicode.name_key(unicode.words(name).join(" ")) }

export mutation resize(edit db: State, edit tx: Tx, name: Text, change: Edit<Trays>) -> Trays {
  access.actor(db, tx).permit(:run_greenhouse)
  bench = find(db, name)
  trays = change.over(bench.trays)
  if trays < bench.committed {
    fail calls.invalid("It has {tray_count(bench.committed)} committed, so it can't hold fewer.")
  }

  db.benches.put(name, Bench { ..bench, trays })
  trays
}

fn find(db: State, name: Str) -> Bench {
  db.benches.get(name) else fail calls.not_found("There's no such bench.")
}

pub fn have_room(db: State, trays: Int) -> Bool {
  db.benches.all().values().any(bench => bench.trays - bench.committed >= trays)
}

// Books a grow-out, and returns its number.
pub fn commit(
  edit db: State,
  now: Moment,
  line: Str,
  bench_name: Str,
  trays: Trays,
  request: Key?,
) -> Int {
  var bench = find(db, bench_name)
  free = bench.trays - bench.committed
  if trays > free {
    fail calls.invalid(
      "{bench_name} has {tray_count(free)} free, and this needs {trays}.",
      field: "bench",
    )
  }

  bench.committed += trays
  db.benches.put(bench_name, bench)
  number = db.grow_outs.size() + 1
  db.grow_outs.insert(number, GrowOut { line, bench: bench_name, trays, request, since: now })
  number
}

// Moves a grow-out on, and frees its trays if it no longer needs them. A harvest keeps its size.
pub fn advance(edit db: State, tx: Tx, number: Int, growth: Growth) {
  claim identical(db, State { ..old db, benches: db.benches, grow_outs: db.grow_outs })

  was = db.grow_outs.get(number) else panic("grow-outs aren't removed")
  var advanced = GrowOut { ..was, growth, since: tx.now }
  if was.growth is :harvested(seeds) {
    advanced.ended_harvest = EndedHarvest { seeds, by: tx.user_id }
  }

  var bench = find(db, was.bench)
  bench.committed += advanced.trays_held() - was.trays_held()
  db.benches.put(was.bench, bench)
  db.grow_outs.put(number, advanced)
}
