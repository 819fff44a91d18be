// What a line's queue is, and who in it needs the greenhouse. These are only for proofs, and are
// written apart from queue.stet and reserve.stet, which claim to agree with them.
import server/private_rows { Private }
import ../share/packet { Packet, leaves }
import ./queue { Place }
import ./request { Key, Request }
import ./rule_terms { happening, opened }
import ./state { Events, Requests, State }

// Each open request on the line has one place, and nothing else has one.
pub spec fn is_queue(places: [Place], requests: Requests, code: Str) -> Bool {
  places.all_distinct(place => place.key)
    and every place in places {
      requests.row(place.key) is some(stored)
        and is_open_on(stored, code)
        and describes(place, stored)
    }
    and every key: Key {
      if requests.row(key) is some(stored) and is_open_on(stored, code) {
        any place in places { place.key == key }
      }
    }
}

spec fn is_open_on(stored: Private<Request>, code: Str) -> Bool {
  opened(stored) is some(request) and request.status is :open and request.line == code
}

spec fn describes(place: Place, stored: Private<Request>) -> Bool {
  opened(stored) is some(request)
    and place.seeds == request.seeds
    and place.turn == request.promise?.turn
    and place.is_booked == (request.booking is not none)
}

// A request with no turn yet is behind every promise.
pub spec fn promised_ahead(places: [Place], packet: Packet, turn: Int?) -> Int {
  own_turn = turn else return packet.promised
  places.sum(place => if place.turn is some(other) and other < own_turn { place.seeds } else { 0 })
}

pub spec fn dips(places: [Place], packet: Packet, place: Place) -> Bool {
  opaque
  not leaves(packet, promised_ahead(places, packet, place.turn) + place.seeds, packet.reserve)
}

// Histories have only been added to.
pub spec fn old_events_stay(before: Events, after: Events) -> Bool {
  every id: (Text, Int, Int) {
    if before.has(id) { identical(after.row(id), before.row(id)) }
  }
}

// How many more times a request's history has added the greenhouse step than it has dropped it.
pub spec fn steps_shown(events: Events, key: Key) -> Int {
  opaque
  added = events.rows_with(it => it.step_added, key).size()
  dropped = events.rows_with(it => it.step_dropped, key).size()
  min(added, 1 << 50) - min(dropped, 1 << 50)  // That's as far as an index counts.
}

// No other request has gained or lost the step.
pub spec fn other_steps_stay(before: Events, after: Events, key: Key) -> Bool {
  every other: Key {
    if other != key { steps_shown(after, other) == steps_shown(before, other) }
  }
}

pub spec fn shows_its_step(events: Events, places: [Place], packet: Packet, place: Place) -> Bool {
  place.is_booked
    or steps_shown(events, place.key) == if dips(places, packet, place) { 1 } else { 0 }
}

// Each open request on the line that has no bench space has the step just if it dips.
pub spec fn is_reviewed(state: State, code: Str) -> Bool {
  line = state.lines.row(code) else return false
  any places: List<Place> {
    is_queue(places, state.requests, code)
      and every place in places { shows_its_step(state.events, places, line.packet, place) }
  }
}

// It has bench space, or it leaves the reserve even once the earlier promises have gone too.
pub spec fn may_leave(state: State, key: Key) -> Bool {
  stored = state.requests.row(key) else return false
  request = opened(stored) else return false
  packet = state.lines.row(request.line)?.packet else return false
  request.booking is not none or any places: List<Place> {
    is_queue(places, state.requests, request.line)
      and leaves(
        packet,
        promised_ahead(places, packet, request.promise?.turn) + request.seeds,
        packet.reserve,
      )
  }
}

// ## What's proved of every mutation
// The proof of a rule can't read an index, so these look at the events themselves.

// A request's page shows the last of these events as its reason.
pub spec fn has_reason(events: Events, key: Key) -> Bool {
  any position: Int {
    events.row((key.0, key.1, position)) is some(stored)
      and happening(stored) is some(:step_added(_, _, _))
  }
}

pub proof fn a_shown_step_has_a_reason(events: Events, key: Key) {
  claim if steps_shown(events, key) == 1 { has_reason(events, key) }

  if steps_shown(events, key) != 1 { return }
  ids = events.rows_with(it => it.step_added, key).keys()
  prove ids.size > 0
  prove events.rows_with(it => it.step_added, key).has(ids[0])
  prove ids[0].0 == key.0 and ids[0].1 == key.1
  prove events.row((key.0, key.1, ids[0].2)) is some(stored)
    and happening(stored) is some(:step_added(_, _, _))
}

pub spec fn dips_have_reasons(state: State, code: Str) -> Bool {
  line = state.lines.row(code) else return false
  all_dips_have_reasons(state.requests, state.events, line.packet, code)
}

spec fn all_dips_have_reasons(
  requests: Requests,
  events: Events,
  packet: Packet,
  code: Str,
) -> Bool {
  opaque
  any places: List<Place> {
    is_queue(places, requests, code) and every place in places {
      place.is_booked or not dips(places, packet, place) or has_reason(events, place.key)
    }
  }
}

// That holds on each line where anything has changed that could make a request dip.
pub spec fn new_dips_have_reasons(before: State, after: State) -> Bool {
  every code: Text {
    if before.lines.row(code) is some(was) and after.lines.row(code) is some(now) {
      identical(was.packet, now.packet) or dips_have_reasons(after, code)
    }
  }
    and every key: Key {
      if after.requests.row(key) is some(stored) and opened(stored) is some(now) {
        keeps_its_place(before.requests.row(key), now) or dips_have_reasons(after, now.line)
      }
    }
}

spec fn keeps_its_place(earlier: Private<Request>?, now: Request) -> Bool {
  earlier is some(stored)
    and opened(stored) is some(was)
    and was.seeds == now.seeds
    and was.status == now.status
    and was.promise?.turn == now.promise?.turn
    and (was.booking is none or now.booking is not none)
}
