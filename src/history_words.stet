// The words that a request's history is shown in. A sentence ends with its full stop, and a clause
// is the start of one.
import ../share/packet { Germination, last_seeds }
import ../share/wording { day, seed_count, tray_count }
import ./access { Viewer }
import ./account
import ./request { Cause, Event, Happening, Key }
import ./state { State }

pub data ShownEvent { at: Moment, by: Text?, text: Text }

// The oldest event comes first.
pub fn shown(db: State, viewer: Viewer, key: Key) -> List<ShownEvent> {
  access.events(db, viewer, key).map(event => ShownEvent {
    at: event.at,
    by: event.by.map(id => account.name_of(db, id)),
    text: sentence_for_viewer(db, viewer, key, event),
  })
}

fn sentence_for_viewer(db: State, viewer: Viewer, key: Key, event: Event) -> Text {
  claim if event.what is :declined(_) and viewer.role is :greenhouse {
    viewer.lab == key.0 or event.by == viewer.id or result == "Declined the request."
  }

  if event.what is :declined(_) and not viewer.may_read_reason(key, event.by) {
    return "Declined the request."
  }

  event_sentence(db, event.what)
}

fn event_sentence(db: State, what: Happening) -> Text {
  match what {
    :submitted(seeds) => "Asked for {seed_count(seeds)}."
    :approved(seeds) => "Approved {seed_count(seeds)}, as lab head."
    :promised(seeds) => "Promised {seed_count(seeds)}, as curator."
    :booked(bench, trays) => "Committed {tray_count(trays)} on {bench}, as greenhouse manager."
    :booking_lost(why) => "Gave up the grow-out, which takes back the greenhouse's approval: {why}"
    :booking_fulfilled => "Took the harvest into stock, which ends the greenhouse's commitment."
    :shipped(seeds) => "Shipped {seed_count(seeds)}."
    :quantity_changed(was, now, 0) => "Changed the quantity from {was} to {now}."
    :quantity_changed(was, now, cleared) => "Changed the quantity from {was} to {now}, which cleared {cleared.with_noun("approval", "approvals")}."
    :declined(why) => "Declined: {why}"
    :withdrawn => "Withdrew the request."
    :handed_over(from, to) =>
      "Handed the request from {account.name_of(db, from)} to {account.name_of(db, to)}."
    :step_added(cause, left, reserve) =>
      "Greenhouse step added. {dip_sentence(cause, left, reserve)}"
    :step_dropped(cause) => "Greenhouse step no longer needed. {cause_clause(cause)}."
    :held(cause, left) => "Put on hold. {hold_clause(cause)}, so this request would leave {left} alive, and a line keeps its last {last_seeds}."
    :hold_lifted(cause) => "No longer on hold. {cause_clause(cause)}."
  }
}

pub fn dip_sentence(cause: Cause, left: Int, reserve: Int) -> Text {
  "{cause_clause(cause)}, so this request would {shortfall(left, reserve)}."
}

// This follows "would".
pub fn shortfall(left: Int, reserve: Int) -> Text {
  "leave {left} alive, under the reserve of {reserve}"
}

pub fn cause_clause(cause: Cause) -> Text {
  match cause {
    :quantity(seeds) => "Its quantity is {seeds}"
    :germination(result) => result_clause(result)
    :strike_out(successor) => "A later test was struck out. {result_clause(successor)}"
    :recount => "The packet was recounted"
    :reserve => "The line's reserve was changed"
    :other_promises => "The other promises on this line changed"
    :sowing => "Some seed was sown in the greenhouse"
    :harvest(result) => "A harvest was mixed in, and the packet tested at {result.percent()}%"
    :grow_out_ended => "It had stopped dipping into the reserve before its grow-out ended"
    :test_started(seeds, on) => "The germination test started on {day(on)} took {seed_count(seeds)}"
  }
}

// A hold names its test by its date, which a harvest's usual clause leaves out.
pub fn hold_clause(cause: Cause) -> Text {
  if cause is :harvest(result) { result_clause(result) } else { cause_clause(cause) }
}

pub fn result_clause(result: Germination) -> Text {
  "The germination test of {day(result.tested_on)} came in at {result.percent()}%"
}
