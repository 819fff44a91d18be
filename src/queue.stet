// The open requests on a line, from every lab. Each affects the others, so this gives out how many
// seeds they're for and their order, and nothing about who wants them or why.
import server/private_rows
import ../share/packet { Packet, Seeds }
import ./lines
import ./request { Key, Request }
import ./standing { Case }
import ./state { State }

// `turn` is none until the seeds have been promised.
pub data Place { key: Key, seeds: Seeds, turn: Int?, is_booked: Bool }

pub fn on_line(db: State, code: Str) -> List<Place> {
  db.requests.all_with_key(it => it.open_on, code).map(row => {
    stored = row.value()
    open = stored.read(private_rows.read_as(stored.owner)) else panic("that's its owner")
    Place {
      key: row.key(),
      seeds: open.seeds,
      turn: open.promise?.turn,
      is_booked: open.booking is not none,
    }
  })
}

// Promises are kept in the order they were made, so a later one doesn't count against an earlier.
pub fn seeds_ahead(places: [Place], packet: Packet, turn: Int?) -> Size {
  own_turn = turn else return packet.promised
  places.filter(place => place.turn is some(other) and other < own_turn).sum(place => place.seeds)
}

pub fn case_of(db: State, key: Key, request: Request) -> Case {
  packet = lines.find(db, request.line).packet
  places = if request.status is :open { on_line(db, request.line) } else { [] }
  Case { key, request, packet, ahead: seeds_ahead(places, packet, request.promise?.turn) }
}
