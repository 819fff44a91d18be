// Keeps each request's history in step with whether it needs the greenhouse or is held by a test,
// and says why.
import ../share/packet { Packet }
import ./history
import ./lines
import ./queue { Place }
import ./queue_spec {
  a_shown_step_has_a_reason, dips_have_reasons, has_reason, is_reviewed, old_events_stay,
  shows_its_step, steps_shown,
}
import ./request { Cause, Happening, Key }
import ./state { Events, State }

// Call this after any change to a packet or to a request for it. `cause` is what's said to each
// request that gains or loses the step, apart from `changed`, whose own quantity is the cause.
// After a test's start or a result, `before_test` is the packet as it was. If that's a harvest's
// test, `harvested_for` is the request whose bench space it has ended.
pub fn review(
  edit db: State,
  now: Moment,
  code: Str,
  cause: Cause,
  changed: Key? = none,
  before_test: Packet? = none,
  harvested_for: Key? = none,
) {
  claim identical(db, State { ..old db, events: db.events })
  claim old_events_stay((old db).events, db.events)

  claim if succeeds { is_reviewed(db, code) and dips_have_reasons(db, code) }

  packet = lines.find(db, code).packet
  places = queue.on_line(db.requests, code)
  if before_test is some(was) and places.first_where(it => harvested_for == it.key) is some(place) {
    drop_lapsed_step(edit db.events, now, places, was, place)
  }

  review_holds(edit db.events, now, places, packet, cause, changed, before_test, harvested_for)
  review_queue(edit db.events, now, places, packet, cause, changed)
  prove every place in places {
    if steps_shown(db.events, place.key) == 1 { has_reason(db.events, place.key) }
  } by {
    a_shown_step_has_a_reason(db.events, place.key)
  }
}

// If bench space was all that kept a request's step, that ends before its harvest is judged. So the
// harvest gets no credit for ending a dip that was over, and is named if it starts a new one.
fn drop_lapsed_step(edit events: Events, now: Moment, places: [Place], was: Packet, place: Place) {
  claim old_events_stay(old events, events)

  if was.depth(queue.seeds_through(places, was, place)) is :ordinary {
    history.show_step(edit events, now, place.key, :step_dropped(:grow_out_ended))
  }
}

// Only a test's hold is told, but whatever ends one is, so that no test is blamed for a later hold.
fn review_holds(
  edit events: Events,
  now: Moment,
  places: [Place],
  packet: Packet,
  cause: Cause,
  changed: Key?,
  before_test: Packet?,
  harvested_for: Key?,
) {
  claim old_events_stay(old events, events)

  for place in places {
    // A request that's held has a promise, until its quantity is changed.
    if place.turn is none and changed != place.key { continue }
    has_hold = history.has_hold(events, place.key)
    if not has_hold and not place.is_booked and harvested_for != place.key { continue }

    taken = queue.seeds_through(places, packet, place)
    is_too_deep = packet.depth(taken) is :into_last_seeds
    why: Cause = if changed == place.key { :quantity(place.seeds) } else { cause }
    if has_hold and not is_too_deep {
      history.show_hold(edit events, now, place.key, :hold_lifted(why))
    } else if is_too_deep
        and before_test is some(was)
        and was.depth(taken) is not :into_last_seeds {
      history.show_hold(edit events, now, place.key, :held(why, packet.left_after(taken)))
    }
  }
}

fn review_queue(
  edit events: Events,
  now: Moment,
  places: [Place],
  packet: Packet,
  cause: Cause,
  changed: Key?,
) {
  proved require places.all_distinct(place => place.key)
  claim every place in places { shows_its_step(events, places, packet, place) }
  claim old_events_stay(old events, events)

  for at, place in places {
    invariant every i in 0..at { shows_its_step(events, places, packet, places[i]) }

    prove every i in 0..at { places[i].key != place.key }
    if place.is_booked { continue }
    taken = queue.seeds_through(places, packet, place)
    dips = packet.depth(taken) is not :ordinary
    prove dips == queue_spec.dips(places, packet, place)
    why: Cause = if changed == place.key { :quantity(place.seeds) } else { cause }
    what: Happening = if dips {
      :step_added(why, packet.left_after(taken), packet.reserve)
    } else {
      :step_dropped(why)
    }

    history.show_step(edit events, now, place.key, what)
  }
}
