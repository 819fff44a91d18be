// Each request's history, and the words that it's shown in.
import server/backend { Tx }
import server/private_rows { Private }
import ./access { Viewer }
import ./account
import ./request { Event, Happening, Key }
import ./state { State }

// Records something that the caller has done.
pub fn record(edit db: State, tx: Tx, key: Key, what: Happening) {
  append(edit db, key, Event { at: tx.now, by: tx.user_id, what })
}

pub fn append(edit db: State, key: Key, event: Event) {
  position = db.events.count_under(key)
  db.events.insert((key.0, key.1, position), Private(key.0, event))
}

pub data ShownEvent { at: Moment, by: Text?, text: Text }

// The oldest event comes first.
pub fn shown(db: State, viewer: Viewer, key: Key) -> List<ShownEvent> {
  access.events(db, viewer, key).map(event => ShownEvent {
    at: event.at,
    by: event.by.map(id => account.name_of(db, id)),
    text: describe(event.what),
  })
}

fn describe(what: Happening) -> Text {
  match what {
    :submitted(seeds) => "Asked for {count(seeds)}."
    :approved(seeds) => "Approved {count(seeds)}, as lab head."
    :promised(seeds) => "Promised {count(seeds)}, as curator."
    :quantity_changed(was, now, 0) => "Changed the quantity from {was} to {now}."
    :quantity_changed(was, now, cleared) => "Changed the quantity from {was} to {now}, which cleared {cleared.with_noun("approval", "approvals")}."
    :declined(why) => "Declined: {why}"
    :withdrawn => "Withdrew the request."
  }
}

fn count(seeds: Int) -> Text { seeds.with_noun("seed", "seeds") }
