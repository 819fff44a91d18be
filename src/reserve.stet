// Keeps each request's history in step with whether it needs the greenhouse or is held by a test,
// and says why.
import ../share/packet { Packet }
import ./history
import ./lines
import ./queue { Place }
import ./queue_spec {
  a_shown_step_has_a_reason, dips_have_reasons, has_reason, is_reviewed, old_events_stay,
  other_steps_stay, shows_its_step, steps_shown,
}
import ./request { Cause, Happening, Key }
import ./rows { RunningTest }
import ./state { Events, State }

// What has just happened to a line. The cases that come from a test have the packet as it `was`.
pub type Change =
  | quantity_chosen(Key)  // That request has been made, or has had its quantity changed.
  | promises_changed
  | recounted
  | reserve_changed
  | sown
  | grow_out_given_up
  | test_started(RunningTest, was: Packet)
  | result_entered(was: Packet)
  | test_struck_out(was: Packet)
  | harvest_stocked(was: Packet, booked_for: Key?)  // That request's bench space has ended.

// What a request's history gives as the cause. `packet` is as the change has left it.
fn Change.cause(self, place: Place, packet: Packet) -> Cause {
  match self {
    :quantity_chosen(key) if key == place.key => :quantity(place.seeds)
    :quantity_chosen(_) | :promises_changed => :other_promises
    :recounted => :recount
    :reserve_changed => :reserve
    :sown => :sowing
    :grow_out_given_up => :grow_out_ended
    :test_started(running, _) => :test_started(running.seeds, running.started_on)
    :result_entered(_) => :germination(packet.germination)
    :test_struck_out(_) => :strike_out(packet.germination)
    :harvest_stocked(_, _) => :harvest(packet.germination)
  }
}

// It's none if the change didn't come from a test.
fn Change.packet_before_test(self) -> Packet? {
  match self {
    :test_started(_, was)
      | :result_entered(was)
      | :test_struck_out(was)
      | :harvest_stocked(was, _) => was
    else => none
  }
}

fn Change.is_harvest_for(self, place: Place) -> Bool {
  self is :harvest_stocked(_, booked_for) and booked_for == place.key
}

// Call this after any change to a packet or to a request for it.
pub fn review(edit db: State, now: Moment, code: Str, change: Change) {
  claim identical(db, State { ..old db, events: db.events })
  claim old_events_stay((old db).events, db.events)
  claim if succeeds { is_reviewed(db, code) and dips_have_reasons(db, code) }

  packet = lines.find(db, code).packet
  places = queue.on_line(db.requests, code)
  review_queue(edit db.events, now, places, packet, change)
  prove every place in places {
    if steps_shown(db.events, place.key) == 1 { has_reason(db.events, place.key) }
  } by {
    a_shown_step_has_a_reason(db.events, place.key)
  }
}

fn review_queue(edit events: Events, now: Moment, places: [Place], packet: Packet, change: Change) {
  proved require places.all_distinct(place => place.key)
  claim every place in places { shows_its_step(events, places, packet, place) }
  claim old_events_stay(old events, events)

  for at, place in places {
    invariant every i in 0..at { shows_its_step(events, places, packet, places[i]) }

    prove every i in 0..at { places[i].key != place.key }
    taken = queue.seeds_through(places, packet, place)
    prove (packet.depth(taken) is not :ordinary) == queue_spec.dips(places, packet, place)
    review_request(edit events, now, place, taken, packet, change)
  }
}

// `taken` is how many seeds the request and the promises ahead of it would take.
fn review_request(
  edit events: Events,
  now: Moment,
  place: Place,
  taken: Int,
  packet: Packet,
  change: Change,
) {
  claim place.is_booked
    or steps_shown(events, place.key) == if packet.depth(taken) is :ordinary { 0 } else { 1 }
  claim other_steps_stay(old events, events, place.key)
  claim old_events_stay(old events, events)

  // A request's grow-out ends before its harvest is judged. So the harvest gets no credit for
  // ending a dip that was over, and is named if it starts a new one.
  if change.is_harvest_for(place) and change.packet_before_test() is some(was) {
    history.show_step(edit events, now, place.key, step_news(was, taken, :grow_out_ended))
  }

  if hold_news(events, place, taken, packet, change) is some(news) {
    history.show_hold(edit events, now, place.key, news)
  }

  if not place.is_booked {
    news = step_news(packet, taken, change.cause(place, packet))
    history.show_step(edit events, now, place.key, news)
  }
}

fn step_news(packet: Packet, taken: Int, cause: Cause) -> Happening {
  if packet.depth(taken) is :ordinary { return :step_dropped(cause) }
  :step_added(cause, packet.left_after(taken), packet.reserve)
}

// Only a test's hold is told, but whatever ends one is, so that no test is blamed for a later hold.
fn hold_news(
  events: Events,
  place: Place,
  taken: Int,
  packet: Packet,
  change: Change,
) -> Happening? {
  // A request that's held has a promise, until its quantity is changed.
  if place.turn is none and change != :quantity_chosen(place.key) { return none }
  has_hold = history.has_hold(events, place.key)
  if packet.depth(taken) is not :into_last_seeds {
    return if has_hold { :hold_lifted(change.cause(place, packet)) } else { none }
  }

  was = try change.packet_before_test()
  had_bench_space = place.is_booked or change.is_harvest_for(place)
  if not had_bench_space or was.depth(taken) is :into_last_seeds { return none }
  :held(change.cause(place, packet), packet.left_after(taken))
}
