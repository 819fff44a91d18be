// The open requests on a line, from every lab. Each affects the others, so this gives out how many
// seeds they're for and their order. A key names its lab, so main.stet limits who reads a queue.
import time
import server/private_rows
import ../share/packet { Packet, Seeds }
import ./lines
import ./queue_spec { is_queue, promised_ahead }
import ./request { Key, Request }
import ./rule_terms { is_due }
import ./standing { Case }
import ./state { Requests, State }

// `turn` is none until the seeds have been promised.
pub data Place { key: Key, seeds: Seeds, turn: Int?, is_booked: Bool }

pub fn place_of(key: Key, open: Request) -> Place {
  Place { key, seeds: open.seeds, turn: open.promise?.turn, is_booked: open.booking is not none }
}

pub fn on_line(requests: Requests, code: Str) -> List<Place> {
  claim is_queue(result, requests, code)

  requests.all_with_key(it => it.open_on, code).keys().map(key => {
    stored = requests.get(key) else panic("the index has just listed it")
    open = stored.read(private_rows.read_as(stored.owner)) else panic("that's its owner")
    place_of(key, open)
  })
}

// Promises are kept in the order they were made, so a later one doesn't count against an earlier.
fn seeds_ahead(places: [Place], packet: Packet, turn: Int?) -> Size {
  claim result == promised_ahead(places, packet, turn)

  own_turn = turn else return packet.promised
  places.filter(place => place.turn is some(other) and other < own_turn).sum(place => place.seeds)
}

// How many seeds will have gone once this request and the promises ahead of it have.
pub fn seeds_through(places: [Place], packet: Packet, place: Place) -> Int {
  seeds_ahead(places, packet, place.turn) + place.seeds
}

pub fn case_of(db: State, key: Key, request: Request, today: time.Date) -> Case {
  claim if succeeds {
    result.key == key
      and identical(result.request, request)
      and identical(db.lines.row(request.line)?.packet, some(result.packet))
  }

  claim if succeeds and result.wait is none {
    db.lines.row(request.line) is some(found)
      and found.running_test is none
      and not is_due(found.packet.germination, today)
  }

  claim if succeeds and request.promise is none { result.ahead == result.packet.promised }
  claim if succeeds and request.status is :open and request.promise is not none {
    any places: List<Place> {
      is_queue(places, db.requests, request.line)
        and result.ahead == promised_ahead(places, result.packet, request.promise?.turn)
    }
  }

  line = lines.find(db, request.line)

  // Only a promise has a place to find, so a list doesn't read the queue for each request in it.
  places = if request.seeds_held() > 0 { on_line(db.requests, request.line) } else { [] }
  ahead = seeds_ahead(places, line.packet, request.promise?.turn)
  Case { key, request, packet: line.packet, ahead, wait: standing.wait_on(line, today) }
}
