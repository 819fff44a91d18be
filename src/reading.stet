// Requests as the page shows them.
import fields
import server/backend { User }
import ../share/packet { Packet }
import ./access { Action, Viewer }
import ./account
import ./history { ShownEvent }
import ./lines
import ./queue
import ./request { Key, reference }
import ./standing { Case, Stage, Terms }
import ./state { State }

pub data Summary {
  key reference: Text,
  lab: Text,
  number: Int,
  lab_name: Text,
  requester: Text,
  line: Text,
  line_name: Text,
  seeds: Int,
  stage: Stage,
  made_at: Moment,
}

pub Summary is fields.Fields

fn summary(db: State, case: Case) -> Summary {
  Case { key, request, .. } = case
  Summary {
    reference: reference(key),
    lab: key.0,
    number: key.1,
    lab_name: db.labs.get(key.0) else panic("labs aren't removed"),
    requester: account.name_of(db, request.requester),
    line: request.line,
    line_name: lines.find(db, request.line).name,
    seeds: request.seeds,
    stage: case.stage(),
    made_at: request.made_at,
  }
}

// Every request that the viewer may see, with the oldest first.
fn cases(db: State, viewer: Viewer) -> List<Case> {
  visible = access.requests(db, viewer).map(((key, request)) => queue.case_of(db, key, request))
  visible.sorted_by(case => case.request.made_at)
}

export query list(user: User, db: State) -> List<Summary> {
  cases(db, access.viewer(db, user)).reversed().map(case => summary(db, case))
}

pub data Detail {
  summary: Summary,
  terms: Terms,
  purpose: Text,
  packet: Packet,
  ahead: Int,
  actions: List<Action>,
  history: List<ShownEvent>,
}

export query one(user: User, db: State, lab: Text, number: Int) -> Detail {
  viewer = access.viewer(db, user)
  key: Key = (lab, number)
  case = queue.case_of(db, key, access.request(db, viewer, key))
  Detail {
    summary: summary(db, case),
    terms: case.terms(),
    purpose: case.request.purpose,
    packet: case.packet,
    ahead: case.ahead,
    actions: access.actions(viewer, case),
    history: history.shown(db, viewer, key),
  }
}
