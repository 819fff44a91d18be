// Each request's history, and the words that it's shown in.
import server/backend { Tx }
import server/private_rows { Private }
import ../share/packet { Germination, Packet, last_seeds }
import ../share/wording { day, seed_count, tray_count }
import ./access { Viewer }
import ./account
import ./ledger
import ./queue_spec { old_events_stay, other_steps_stay, steps_shown }
import ./request { Cause, Event, Happening, Key }
import ./rule_terms { author, happening }
import ./standing { Case }
import ./state { Events, State }

// Records something that the caller has done.
pub fn record(edit db: State, tx: Tx, key: Key, what: Happening) {
  claim identical(db, State { ..old db, events: db.events })
  spec id = (key.0, key.1, old db.events.count_under(key))
  claim not (old db).events.has(id)
  claim db.events.differs_only_at((old db).events, id)
  claim db.events.row(id) is some(added)
    and identical(happening(added), some(what))
    and identical(author(added), some(tx.user_id))

  append(edit db.events, key, Event { at: tx.now, by: tx.user_id, what })
}

// Adds or drops a request's greenhouse step, unless its history says so already. Nobody is named,
// since whoever set it off may be in another lab.
pub fn show_step(edit events: Events, now: Moment, key: Key, what: Happening) {
  proved require what is :step_added(_, _, _) | :step_dropped(_)
  claim steps_shown(events, key) == if what is :step_dropped(_) { 0 } else { 1 }
  claim other_steps_stay(old events, events, key)
  claim old_events_stay(old events, events)

  if has_step(events, key) != (what is :step_dropped(_)) { return }
  append(edit events, key, Event { at: now, by: none, what })
  _ = has_step(events, key)  // The proof only follows the index's counts where they're read.
}

fn has_step(events: Events, key: Key) -> Bool {
  claim steps_shown(events, key) == if result { 1 } else { 0 }

  added = events.count_by(it => it.step_added, key)
  dropped = events.count_by(it => it.step_dropped, key)
  if added >= 1 << 50 { panic("that's as far as an index counts") }
  if added != dropped and added != dropped + 1 { panic("the step is added and dropped by turns") }
  added > dropped
}

// Whether a request's history last said that a test has put it on hold.
pub fn has_hold(events: Events, key: Key) -> Bool {
  events.count_by(it => it.held, key) > events.count_by(it => it.hold_lifted, key)
}

pub fn show_hold(edit events: Events, now: Moment, key: Key, what: Happening) {
  claim other_steps_stay(old events, events, key)
  claim old_events_stay(old events, events)

  append(edit events, key, Event { at: now, by: none, what })
}

fn append(edit events: Events, key: Key, event: Event) {
  position = events.count_under(key)
  events.insert((key.0, key.1, position), Private(key.0, event))
}

pub data ShownEvent { at: Moment, by: Text?, text: Text }

// The oldest event comes first.
pub fn shown(db: State, viewer: Viewer, key: Key) -> List<ShownEvent> {
  access.events(db, viewer, key).map(event => ShownEvent {
    at: event.at,
    by: event.by.map(id => account.name_of(db, id)),
    text: describe_for(db, viewer, key, event),
  })
}

fn describe_for(db: State, viewer: Viewer, key: Key, event: Event) -> Text {
  claim if event.what is :declined(_) and viewer.role is :greenhouse {
    viewer.lab == key.0 or event.by == viewer.id or result == "Declined the request."
  }

  if event.what is :declined(_) and not viewer.may_read_reason(key, event.by) {
    return "Declined the request."
  }

  describe(db, event.what)
}

// Why a request needs the greenhouse, if it does. The request or its packet may have changed since
// it gained the step, so only the cause comes from its history, and the figures are today's.
// While a test holds it, that test is the cause that matters.
pub fn reason_for_step(db: State, viewer: Viewer, case: Case) -> Text? {
  if not case.dips() { return none }
  (packet, told) = (case.packet, access.events(db, viewer, case.key).map(event => event.what))
  outcome = shortfall(case.left(), packet.reserve)
  if has_hold(db.events, case.key)
      and told.last_where(what => what is :held(_, _)) is some(:held(by_test, _)) {
    if is_struck_out(db, case, by_test) {
      return name_successor("put this request on hold", packet, outcome)
    }

    return "{name_test(by_test)}, which put this request on hold. It would now {outcome}."
  }

  some(:step_added(cause, left_then, reserve_then)) = told.last_where(
    what => what is :step_added(_, _, _)
  ) else panic("a request that dips has a reason in its history")
  if is_struck_out(db, case, cause) { return name_successor("added this step", packet, outcome) }

  // A cause only answers for today's figures if nothing else has moved them.
  seeds = if cause is :quantity(asked) { asked } else { case.request.seeds }
  is_whole = (packet.left_after(case.ahead + seeds), packet.reserve) == (left_then, reserve_then)
  current: Cause = if cause is :quantity(_) { :quantity(case.request.seeds) } else { cause }
  if is_whole { return explain_dip(current, case.left(), packet.reserve) }
  since = if cause is :quantity(_) {
    "and the line has changed since this step was added"
  } else {
    "which added this step"
  }

  "{explain(current)}, {since}. The request would now {outcome}."
}

// Whether the cause is a result that no longer counts.
fn is_struck_out(db: State, case: Case, cause: Cause) -> Bool {
  :germination(result) | :harvest(result) | :strike_out(result) = cause else return false
  not ledger.standing_tests(db, case.request.line).any(it => it.germination == result)
}

fn name_successor(deed: Str, packet: Packet, outcome: Str) -> Text {
  latest = name_result(packet.germination)
  "The test that {deed} has been struck out. {latest}, and the request would now {outcome}."
}

fn describe(db: State, what: Happening) -> Text {
  match what {
    :submitted(seeds) => "Asked for {seed_count(seeds)}."
    :approved(seeds) => "Approved {seed_count(seeds)}, as lab head."
    :promised(seeds) => "Promised {seed_count(seeds)}, as curator."
    :booked(bench, trays) => "Committed {tray_count(trays)} on {bench}, as greenhouse manager."
    :booking_lost(why) => "Gave up the grow-out, which takes back the greenhouse's approval: {why}"
    :booking_fulfilled => "Took the harvest into stock, which ends the greenhouse's commitment."
    :shipped(seeds) => "Shipped {seed_count(seeds)}."
    :quantity_changed(was, now, 0) => "Changed the quantity from {was} to {now}."
    :quantity_changed(was, now, cleared) => "Changed the quantity from {was} to {now}, which cleared {cleared.with_noun("approval", "approvals")}."
    :declined(why) => "Declined: {why}"
    :withdrawn => "Withdrew the request."
    :handed_over(from, to) =>
      "Handed the request from {account.name_of(db, from)} to {account.name_of(db, to)}."
    :step_added(cause, left, reserve) =>
      "Greenhouse step added. {explain_dip(cause, left, reserve)}"
    :step_dropped(cause) => "Greenhouse step no longer needed. {explain(cause)}."
    :held(cause, left) => "Put on hold. {name_test(cause)}, so this request would leave {left} alive, and a line keeps its last {last_seeds}."
    :hold_lifted(cause) => "No longer on hold. {explain(cause)}."
  }
}

fn explain_dip(cause: Cause, left: Int, reserve: Int) -> Text {
  "{explain(cause)}, so this request would {shortfall(left, reserve)}."
}

fn shortfall(left: Int, reserve: Int) -> Text {
  "leave {left} alive, under the reserve of {reserve}"
}

// A harvest's usual words leave out its test's date.
fn name_test(cause: Cause) -> Text {
  if cause is :harvest(result) { name_result(result) } else { explain(cause) }
}

fn name_result(result: Germination) -> Text {
  "The germination test of {day(result.tested_on)} came in at {result.percent()}%"
}

fn explain(cause: Cause) -> Text {
  match cause {
    :quantity(seeds) => "Its quantity is {seeds}"
    :germination(result) => name_result(result)
    :strike_out(successor) => "A later test was struck out. {name_result(successor)}"
    :recount => "The packet was recounted"
    :reserve => "The line's reserve was changed"
    :other_promises => "The other promises on this line changed"
    :sowing => "Some seed was sown in the greenhouse"
    :harvest(result) => "A harvest was mixed in, and the packet tested at {result.percent()}%"
    :grow_out_ended => "It had stopped dipping into the reserve before its grow-out ended"
    :test_started(seeds, on) => "The germination test started on {day(on)} took {seed_count(seeds)}"
  }
}
