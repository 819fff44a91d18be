// Requests as the page shows them.
import fields
import server/backend { User }
import ../share/packet { Packet }
import ./access
import ./account
import ./history { ShownEvent }
import ./lines
import ./request { Key, Request, reference }
import ./state { State }

pub data Summary {
  key reference: Text,
  lab: Text,
  number: Int,
  lab_name: Text,
  requester: Text,
  line: Text,
  line_name: Text,
  seeds: Int,
  made_at: Moment,
}

pub Summary is fields.Fields

fn summary(db: State, key: Key, request: Request) -> Summary {
  Summary {
    reference: reference(key),
    lab: key.0,
    number: key.1,
    lab_name: db.labs.get(key.0) else panic("labs aren't removed"),
    requester: account.name_of(db, request.requester),
    line: request.line,
    line_name: lines.find(db, request.line).name,
    seeds: request.seeds,
    made_at: request.made_at,
  }
}

// Every request that the user may see, with the newest first.
export query list(user: User, db: State) -> List<Summary> {
  visible = access.requests(db, access.viewer(db, user))
  visible.map(((key, request)) => summary(db, key, request)).sorted_by(it => it.made_at).reversed()
}

pub data Detail { summary: Summary, purpose: Text, packet: Packet, history: List<ShownEvent> }

export query one(user: User, db: State, lab: Text, number: Int) -> Detail {
  viewer = access.viewer(db, user)
  key: Key = (lab, number)
  request = access.request(db, viewer, key)
  Detail {
    summary: summary(db, key, request),
    purpose: request.purpose,
    packet: lines.find(db, request.line).packet,
    history: history.shown(db, viewer, key),
  }
}
