// Adds events to each request's history. history_words.stet has the words that they're shown in.
import server/backend { Tx }
import server/private_rows { Private }
import ./queue_spec { old_events_stay, other_steps_stay, steps_shown }
import ./request { Event, Happening, Key }
import ./rule_terms { author, happening }
import ./state { Events, State }

// Records something that the caller has done.
pub fn record(edit db: State, tx: Tx, key: Key, what: Happening) {
  claim identical(db, State { ..old db, events: db.events })
  spec id = (key.0, key.1, old db.events.count_under(key))
  claim not (old db).events.has(id)
  claim db.events.differs_only_at((old db).events, id)
  claim db.events.row(id) is some(added)
    and identical(happening(added), some(what))
    and identical(author(added), some(tx.user_id))

  append(edit db.events, key, Event { at: tx.now, by: tx.user_id, what })
}

// Adds or drops a request's greenhouse step, unless its history says so already. Nobody is named,
// since whoever set it off may be in another lab.
pub fn show_step(edit events: Events, now: Moment, key: Key, what: Happening) {
  proved require what is :step_added(_, _, _) | :step_dropped(_)
  claim steps_shown(events, key) == if what is :step_dropped(_) { 0 } else { 1 }
  claim other_steps_stay(old events, events, key)
  claim old_events_stay(old events, events)

  if has_step(events, key) != (what is :step_dropped(_)) { return }
  append(edit events, key, Event { at: now, by: none, what })
  _ = has_step(events, key)  // The proof only follows the index's counts where they're read.
}

fn has_step(events: Events, key: Key) -> Bool {
  claim steps_shown(events, key) == if result { 1 } else { 0 }

  added = events.count_by(it => it.step_added, key)
  dropped = events.count_by(it => it.step_dropped, key)
  if added >= 1 << 50 { panic("that's as far as an index counts") }
  if added != dropped and added != dropped + 1 { panic("the step is added and dropped by turns") }
  added > dropped
}

// Whether a request's history last said that a test has put it on hold.
pub fn has_hold(events: Events, key: Key) -> Bool {
  events.count_by(it => it.held, key) > events.count_by(it => it.hold_lifted, key)
}

// Says that a test has put a request on hold, or that its hold is over.
pub fn show_hold(edit events: Events, now: Moment, key: Key, what: Happening) {
  claim other_steps_stay(old events, events, key)
  claim old_events_stay(old events, events)

  append(edit events, key, Event { at: now, by: none, what })
}

fn append(edit events: Events, key: Key, event: Event) {
  position = events.count_under(key)
  events.insert((key.0, key.1, position), Private(key.0, event))
}
