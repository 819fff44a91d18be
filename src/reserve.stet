// Keeps each request's history in step with whether it needs the greenhouse, and says why it does.
import ./history
import ./lines
import ./queue
import ./request { Cause, Happening, Key }
import ./state { State }

// Call this after any change to a packet or to a request for it. `cause` is what's said to each
// request that gains or loses the step, apart from `changed`, whose own quantity is the cause.
pub fn review(edit db: State, now: Moment, code: Str, cause: Cause, changed: Key? = none) {
  claim identical(db, State { ..old db, events: db.events })
  claim every id: (Text, Int, Int) {
    if (old db).events.has(id) { identical(db.events.row(id), (old db).events.row(id)) }
  }

  history.record_unprompted(edit db.events, now, findings(db, code, cause, changed))
}

fn findings(db: State, code: Str, cause: Cause, changed: Key?) -> List<(Key, Happening)> {
  packet = lines.find(db, code).packet
  places = queue.on_line(db, code)
  places.filter_map(place => {
    taken = queue.seeds_ahead(places, packet, place.turn) + place.seeds
    dips = packet.depth(taken) is not :ordinary
    if place.is_booked or dips == has_step(db, place.key) { return none }

    why: Cause = if changed == place.key { :quantity(place.seeds) } else { cause }
    what: Happening = if dips {
      :step_added(why, packet.left_after(taken), packet.reserve)
    } else {
      :step_dropped(why)
    }

    (place.key, what)
  })
}

// The step is added and dropped by turns.
fn has_step(db: State, key: Key) -> Bool {
  db.events.count_by(it => it.step_added, key) > db.events.count_by(it => it.step_dropped, key)
}
