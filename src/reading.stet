// Requests as the page shows them.
import fields
import time
import unicode
import server/backend { Now, ServerZone, User }
import server/members { Member }
import ../share/packet { Depth, Packet, trays_for }
import ../share/wording { reference }
import ./access { Action, Viewer }
import ./account
import ./benches
import ./history_words { ShownEvent }
import ./lines
import ./privacy { may_know_purpose, may_see }
import ./queue
import ./request { Key }
import ./shipping
import ./standing { Case, Stage, Terms }
import ./state { database, State }
import ./step_reason
import ./validity { is_valid }
import ./vault_clock { vault_date }

pub data Summary {
  key reference: Text,
  lab: Text,
  number: Int,
  lab_name: Text,
  requester: Text,
  line: Text,
  line_name: Text,
  seeds: Int,
  stage: Stage,
  wait: Text?,  // since when it has been waiting for a test, if that's its stage
  made_at: Moment,
}

pub Summary is fields.Fields

fn summary(db: State, case: Case) -> Summary {
  claim if succeeds { (result.lab, result.number) == case.key }

  Case { key, request, .. } = case
  stage = case.stage()
  Summary {
    reference: reference(key),
    lab: key.0,
    number: key.1,
    lab_name: db.labs.get(key.0) else panic("labs aren't removed"),
    requester: account.name_of(db, request.requester),
    line: request.line,
    line_name: lines.find(db, request.line).name,
    seeds: request.seeds,
    stage,
    wait: if stage is :awaiting_test { case.wait?.text() } else { none },
    made_at: request.made_at,
  }
}

fn visible_case(db: State, viewer: Viewer, key: Key, today: time.Date) -> Case {
  claim if succeeds { result.key == key }

  queue.case_of(db, key, access.request(db, viewer, key), today)
}

export query list(user: User, db: State, now: Now, zone: ServerZone) -> List<Summary> {
  claim if succeeds and is_valid(db) {
    every shown in result { may_see(db, user.id, user.role, (shown.lab, shown.number)) }
  }

  (viewer, today) = (access.viewer(db, user), vault_date(now, zone))
  keys = access.request_keys(db, viewer, only_open: false)
  keys.reversed().map(key => summary(db, visible_case(db, viewer, key, today)))
}

pub data Card { summary: Summary, packet: Packet, ahead: Int, depth: Depth, is_your_turn: Bool }

fn card_for(db: State, viewer: Viewer, key: Key, today: time.Date) -> Card {
  claim if succeeds { (result.summary.lab, result.summary.number) == key }

  case = visible_case(db, viewer, key, today)
  Card {
    summary: summary(db, case),
    packet: case.packet,
    ahead: case.ahead,
    depth: case.depth(),
    is_your_turn: access.can_advance(db, viewer, case),
  }
}

// The one that has waited longest comes first.
export query open_requests(user: User, db: State, now: Now, zone: ServerZone) -> List<Card> {
  claim if succeeds and is_valid(db) {
    every card in result {
      may_see(db, user.id, user.role, (card.summary.lab, card.summary.number))
    }
  }

  (viewer, today) = (access.viewer(db, user), vault_date(now, zone))
  access.request_keys(db, viewer, only_open: true).map(key => card_for(db, viewer, key, today))
}

// The name of whoever has given each approval.
pub data Steps { lab_head: Text?, curator: Text?, greenhouse: Text?, has_greenhouse: Bool }

fn steps(db: State, case: Case) -> Steps {
  Steps {
    lab_head: case.request.approved_by.map(id => account.name_of(db, id)),
    curator: case.request.promise.map(promise => account.name_of(db, promise.by)),
    greenhouse: case.request.booking.map(booking => account.name_of(db, booking.by)),
    has_greenhouse: case.dips() or case.request.booking is not none,
  }
}

pub data Detail {
  summary: Summary,
  terms: Terms,
  steps: Steps,
  reason: Text?,          // why it needs the greenhouse, if it does
  reason_to_wait: Text?,  // why it can't ship yet, for a curator
  lacks_room: Bool,       // whether it's the viewer's to book, but fits no bench
  purpose: Text?,         // none for a greenhouse manager outside its lab
  packet: Packet,
  ahead: Int,
  own_promise: Int,  // the seeds that a curator has promised it, which a new quantity frees
  actions: List<Action>,
  history: List<ShownEvent>,
}

export query one(
  user: User,
  db: State,
  now: Now,
  zone: ServerZone,
  lab: Text,
  number: Int,
) -> Detail {
  claim if succeeds {
    (result.purpose is not none) == may_know_purpose(db, user.id, user.role, lab)
  }

  detail_for(db, access.viewer(db, user), (lab, number), vault_date(now, zone))
}

pub fn detail_for(db: State, viewer: Viewer, key: Key, today: time.Date) -> Detail {
  case = visible_case(db, viewer, key, today)
  reason_to_wait = shipping.reason_to_wait(db, viewer, case)
  permitted = access.actions(db, viewer, case)
  lacks_room = permitted.has(:book) and not benches.have_room(db, trays_for(case.request.seeds))
  actions = permitted.filter(action => match action {
    :promise => case.depth() is not :into_last_seeds
    :book => not lacks_room
    :ship => reason_to_wait is none
    :change_quantity => has_another_quantity(case)
    else => true
  })

  Detail {
    summary: summary(db, case),
    terms: case.terms(),
    steps: steps(db, case),
    reason: step_reason.of(db, viewer, case),
    reason_to_wait,
    lacks_room,
    purpose: if viewer.may_read_purpose(key) { case.request.purpose } else { none },
    packet: case.packet,
    ahead: case.ahead,
    own_promise: if case.request.promise is none { 0 } else { case.request.seeds },
    actions,
    history: history_words.shown(db, viewer, key),
  }
}

// Whether the line could spare the smallest quantity that the request doesn't have already.
fn has_another_quantity(case: Case) -> Bool {
  smallest = if case.request.seeds == 1 { 2 } else { 1 }
  others = case.packet.promised - case.request.seeds_held()
  case.packet.depth(others + smallest) is not :into_last_seeds
}

// The names of those who could take a request's next step, with "you" first for the reader. It's
// none if it isn't waiting for one.
export query next_people(
  user: User,
  now: Now,
  zone: ServerZone,
  lab: Text,
  number: Int,
) -> List<Text>? {
  today = vault_date(now, zone)
  next_among(database.members().list().items, user, database.state(), (lab, number), today)
}

pub fn next_among(
  everyone: [Member],
  user: User,
  db: State,
  key: Key,
  today: time.Date,
) -> List<Text>? {
  case = visible_case(db, access.viewer(db, user), key, today)
  ids = try access.who_can_advance(db, everyone, case)
  others = ids.filter(id => id != user.id).map(id => account.name_of(db, id)).sorted()
  if ids.has(user.id) { ["you"] + others } else { others }
}

pub data Recipient { key id: Text, name: Text }

// Those whom the reader could hand a request to, in order of name.
export query recipients(
  user: User,
  now: Now,
  zone: ServerZone,
  lab: Text,
  number: Int,
) -> List<Recipient> {
  today = vault_date(now, zone)
  recipients_among(database.members().list().items, user, database.state(), (lab, number), today)
}

pub fn recipients_among(
  everyone: [Member],
  user: User,
  db: State,
  key: Key,
  today: time.Date,
) -> List<Recipient> {
  viewer = access.viewer(db, user)
  ids = access.who_can_receive(db, everyone, viewer, visible_case(db, viewer, key, today))
  ids
    .map(id => Recipient { id, name: account.name_of(db, id) })
    .sorted_by(it => unicode.name_key(it.name))
}
