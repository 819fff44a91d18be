// What a request's history has to say. `State.rules` holds every change to these.
import ./request { Happening, Request }
import ./rule_terms { author, happening, inside }
import ./state { State }

pub fn changes_are_recorded(before: State, after: State, user_id: Str) -> Bool {
  after.requests.all_changes(before.requests, (key, old_row, new_row) => {
    next = (key.0, key.1, before.events.count_under(key))
    event = after.events.get(next) else return false
    what = happening(event) else return false
    now = inside(new_row else return false)
    if before.events.has(next) or author(event) != user_id { return false }
    tells(what, inside(old_row else return what == :submitted(now.seeds)), now)
  })
}

// Whether the event accounts for the whole difference in the request.
fn tells(what: Happening, was: Request, now: Request) -> Bool {
  match what {
    :approved(seeds) => seeds == now.seeds
      and now.approved_by is not none
      and was == Request { ..now, approved_by: none }
    :promised(seeds) => seeds == now.seeds
      and now.promise is not none
      and was == Request { ..now, promise: none }
    :booked(_, _) => now.booking is not none and was == Request { ..now, booking: none }
    :booking_lost(_) | :booking_fulfilled => now == Request { ..was, booking: none }
    :quantity_changed(from, to, _) =>
      from == was.seeds and to == now.seeds and to != from and now.status is :open
    :shipped(seeds) => seeds == now.seeds and now == Request { ..was, status: :shipped }
    :declined(_) => now == Request { ..was, status: :declined }
    :withdrawn => now == Request { ..was, status: :withdrawn }
    :handed_over(from, to) => from == was.requester
      and to != from
      and now == Request { ..was, requester: to, hand_overs: was.hand_overs + 1 }
    :submitted(_) | :step_added(_, _, _) | :step_dropped(_) | :held(_, _) | :hold_lifted(_) => false
  }
}

// An event about the step or a hold names nobody, since it may come from another lab's deed.
pub fn events_are_genuine(before: State, after: State) -> Bool {
  after.events.all_changes(before.events, ((lab, number, position), _, new_row) => {
    event = new_row else return false
    request = after.requests.get((lab, number)) else return false
    first_new = before.events.count_under((lab, number))
    is_genuine = if happening(event)
        is some(:step_added(_, _, _) | :step_dropped(_) | :held(_, _) | :hold_lifted(_)) {
      author(event) is none and position >= first_new
    } else {
      position == first_new and before.requests.get((lab, number)) != request
    }

    is_genuine and event.owner == lab
  })
}
