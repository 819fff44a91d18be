// Who may see and do what. Queries and mutations ask here, and don't test the caller themselves.
import calls { Seen }
import server/backend { ServerZone, Tx, User }
import server/members { Member }
import server/private_rows { Private }
import ../share/packet { Packet }
import ../share/wording { reference }
import ./lines
import ./queue { Place }
import ./queue_spec { has_reason }
import ./request { Event, Key, Request }
import ./roles { Role }
import ./rows { GrowOut }
import ./rule_terms
import ./standing { Case, Stage, Terms }
import ./state { Events, State }
import ./validity { is_valid }
import ./vault_clock { vault_date }

// Whoever is asking. Only this module can make one, so an export can't ask as someone else.
pub check Viewer { pub readonly id: Text, pub readonly role: Role, pub readonly lab: Text? }

pub fn viewer(db: State, user: User) -> Viewer {
  Viewer { id: user.id, role: roles.with_rank(user.role), lab: db.memberships.get(user.id) }
}

// A mutation gets its caller from the transaction, since that's who `State.rules` judges.
pub fn actor(db: State, tx: Tx) -> Viewer {
  Viewer { id: tx.user_id, role: roles.of_user(tx), lab: db.memberships.get(tx.user_id) }
}

// ## Duties

pub table Duty   | refusal: Str {
  curate         | "Only a curator can do that."
  run_greenhouse | "Only a greenhouse manager can do that."
  see_stock_work | "Only a curator or a greenhouse manager can see that."
  manage_people  | "Only an admin can do that."
}

table has_duty(role: Role, duty: Duty) -> Bool {
  :curator                | :curate         => true
  :curator or :greenhouse | :see_stock_work => true
  :greenhouse             | :run_greenhouse => true
  :admin                  | :manage_people  => true
  _                       | _               => false
}

pub fn Viewer.may(self, duty: Duty) -> Bool { has_duty(@role, duty) }

pub fn Viewer.permit(self, duty: Duty) {
  if not @may(duty) { fail calls.forbidden(duty.refusal) }
}

// ## Seeing requests

pub spec fn Viewer.may_see(self, db: State, key: Key) -> Bool {
  opaque
  @lab == key.0 or @role is :curator or (@role is :greenhouse and has_reason(db.events, key))
}

// A greenhouse manager sees some of other labs' requests, but not what they're for.
pub fn Viewer.may_read_purpose(self, key: Key) -> Bool { @lab == key.0 or @role is :curator }

// A reason for declining a request can give its purpose away.
pub fn Viewer.may_read_reason(self, key: Key, author: Text?) -> Bool {
  @may_read_purpose(key) or author == @id
}

// Opens the request `key`, or an event of its history. It's none if the viewer may not see it.
pub fn open<T: Copy>(db: State, viewer: Viewer, key: Key, stored: Private<T>) -> T? {
  claim (result is not none)
    == (viewer.lab == stored.owner
      or viewer.role is :curator
      or (viewer.role is :greenhouse and has_reason(db.events, key)))

  may_see = viewer.lab == stored.owner
    or viewer.role is :curator
    or (viewer.role is :greenhouse and has_needed_greenhouse(db.events, key))
  if not may_see { return none }
  stored.read(private_rows.read_as(stored.owner))
}

fn has_needed_greenhouse(events: Events, key: Key) -> Bool {
  claim result == has_reason(events, key)

  spec ids = events.rows_with(it => it.step_added, key).keys()
  if events.count_by(it => it.step_added, key) == 0 { return false }
  prove ids.size > 0
  prove events.rows_with(it => it.step_added, key).has(ids[0])
  prove ids[0].0 == key.0 and ids[0].1 == key.1
  prove events.row((key.0, key.1, ids[0].2)) is some(stored)
    and rule_terms.happening(stored) is some(:step_added(_, _, _))
  true
}

// Another lab's request gets the same answer as one that doesn't exist.
pub fn request(db: State, viewer: Viewer, key: Key) -> Request {
  if db.requests.get(key) is some(stored) and open(db, viewer, key, stored) is some(found) {
    return found
  }

  fail calls.not_found("There's no such request, or it isn't yours to see.")
}

// The requests that the viewer may see, with the oldest first. There's no limit on how many there
// are, so this gives their keys, and doesn't hold all their purposes in memory.
pub fn request_keys(db: State, viewer: Viewer, only_open: Bool) -> List<Key> {
  claim if is_valid(db) {
    every key in result { viewer.may_see(db, key) }
  }

  keys = if viewer.may(:see_stock_work) {
    db.requests.all().keys()
  } else {
    db.requests.all().under(viewer.lab else return []).keys()
  }

  dated = keys.filter_map(key => {
    stored = db.requests.get(key) else panic("the table has just listed it")
    found = try open(db, viewer, key, stored)
    if only_open and found.status is not :open { none } else { some((key, found.made_at)) }
  })

  dated.sorted_by(it => it.1).map(it => it.0)
}

pub fn events(db: State, viewer: Viewer, key: Key) -> List<Event> {
  db.events.all().under(key).values().filter_map(stored => open(db, viewer, key, stored))
}

// ## Acting on a request

pub type Action = approve | promise | book | ship | change_quantity | hand_over | withdraw | decline

// What the viewer is to one request. A lab head is only the head of their own lab's.
type Party = head | curator | manager | other

fn party(viewer: Viewer, case: Case) -> Party {
  match viewer.role {
    :lab_head if viewer.lab == case.key.0 => :head
    :curator => :curator
    :greenhouse => :manager
    else => :other
  }
}

// Handing a request on doesn't stop it from being the own of whoever asked for it or changed its
// quantity. Its history says who they are, so this goes for what any release has saved.
fn Viewer.owns(self, events: Events, key: Key, request: Request) -> Bool {
  request.requester == @id or has_chosen_quantity(events, key, @id)
}

fn has_chosen_quantity(events: Events, key: Key, user_id: Text) -> Bool {
  claim result == rule_terms.has_chosen_quantity(events, key, user_id)

  spec ids = events.rows_with(it => it.chosen_by, (key.0, key.1, user_id)).keys()
  if events.count_by(it => it.chosen_by, (key.0, key.1, user_id)) == 0 { return false }
  prove ids.size > 0
  prove events.rows_with(it => it.chosen_by, (key.0, key.1, user_id)).has(ids[0])
  prove ids[0].0 == key.0 and ids[0].1 == key.1
  prove events.row((key.0, key.1, ids[0].2)) is some(stored)
    and rule_terms.is_choice_by(stored, user_id)
  true
}

// An `owner` has handed on a request that's still their own. An approval that has been cleared, or
// has ended, no longer makes someone an approver.
type Tie = requester | owner | approver | neither

fn tie(db: State, viewer: Viewer, case: Case) -> Tie {
  if case.request.requester == viewer.id { return :requester }
  if viewer.owns(db.events, case.key, case.request) { return :owner }
  if case.request.approvers().has(viewer.id) { :approver } else { :neither }
}

const one_approval_each = "You've already approved this request, so someone else has to."

// The first row that matches wins.
table verdict(action: Action, stage: Stage, party: Party, tie: Tie) -> Str? {
  _                             | :shipped or :declined or :withdrawn | _                 | _                    => "This request has been closed."
  :change_quantity or :withdraw | _                                   | _                 | :requester           => none
  :change_quantity or :withdraw | _                                   | _                 | _                    => "Only its requester can do that."
  :hand_over                    | _                                   | _                 | :requester           => none
  :hand_over                    | _                                   | :head             | _                    => none
  :hand_over                    | _                                   | _                 | _                    => "Only its requester or a head of its lab can do that."
  :decline                      | _                                   | _                 | :requester           => "Withdraw your own request instead."
  :decline                      | _                                   | :head or :curator | _                    => none
  :decline                      | :greenhouse                         | :manager          | _                    => none
  :decline                      | _                                   | _                 | _                    => "This request isn't yours to decline."
  :approve or :promise or :book | _                                   | _                 | :requester or :owner => "Nobody approves their own request."
  :approve                      | :lab_head                           | :head             | :approver            => one_approval_each
  :promise                      | :curator                            | :curator          | :approver            => one_approval_each
  :book                         | :greenhouse                         | :manager          | :approver            => one_approval_each
  :approve                      | :lab_head                           | :head             | _                    => none
  :promise                      | :curator                            | :curator          | _                    => none
  :book                         | :greenhouse                         | :manager          | _                    => none
  :approve                      | :lab_head                           | _                 | _                    => "Only the head of its lab can do that."
  :promise                      | :curator                            | _                 | _                    => "Only a curator can do that."
  :book                         | :greenhouse                         | _                 | _                    => "Only a greenhouse manager can do that."
  :ship                         | :ready                              | :curator          | :requester or :owner => "Nobody ships their own request."
  :ship                         | :ready                              | :curator          | _                    => none
  :ship                         | :ready                              | _                 | _                    => "Only a curator can do that."
  :ship                         | :held                               | _                 | _                    => "This would take the line's last living seeds."
  :ship                         | :awaiting_test                      | _                 | _                    => "Nothing ships from this line while it's waiting for a test."
  _                             | _                                   | _                 | _                    => "This request isn't at that step."
}

// Returns why the viewer may not do this, or none if they may.
fn refusal(db: State, viewer: Viewer, case: Case, action: Action) -> Str? {
  verdict(action, case.stage(), party(viewer, case), tie(db, viewer, case))
}

// The page offers no others, so it never shows a button that isn't the viewer's to press.
pub fn actions(db: State, viewer: Viewer, case: Case) -> List<Action> {
  Action.all.filter(action => refusal(db, viewer, case, action) is none)
}

table next_action(stage: Stage) -> Action? {
  :lab_head   => :approve
  :curator    => :promise
  :greenhouse => :book
  :ready      => :ship
  else        => none
}

pub fn can_advance(db: State, viewer: Viewer, case: Case) -> Bool {
  next_action(case.stage()) is some(action) and refusal(db, viewer, case, action) is none
}

// The ids of those who could take the next step. It's none if there's no step to take.
pub fn who_can_advance(db: State, everyone: [Member], case: Case) -> List<Text>? {
  if next_action(case.stage()) is none { return none }
  able = everyone.filter(member => {
    lab = db.memberships.get(member.id)
    candidate = Viewer { id: member.id, role: roles.with_rank(member.role), lab }
    not member.disabled and not member.invited and can_advance(db, candidate, case)
  })

  able.map(member => member.id)
}

// Returns the request if the caller may do this to it, and it's still as they saw it.
pub fn case_to_act_on(
  db: State,
  tx: Tx,
  zone: ServerZone,
  seen: Seen<Terms>,
  action: Action,
) -> Case {
  // It's the same open request that the rules will see.
  claim if succeeds {
    db.requests.row(result.key) is some(stored)
      and identical(rule_terms.opened(stored), some(result.request))
      and identical(rule_terms.line_of(stored), result.request.line)
      and rule_terms.seeds_held(stored) == result.request.seeds_held()
      and rule_terms.seeds_shipped(stored) == 0
      and result.request.status is :open
  }

  (caller, key) = (actor(db, tx), seen.value.key())
  case = queue.case_of(db, key, request(db, caller, key), vault_date(tx.now, zone))
  if refusal(db, caller, case, action) is some(reason) { fail calls.forbidden(reason) }
  seen.check_unchanged(case.terms())
  case
}

// ## Being handed a request

// An account that doesn't exist gets the same answer as another lab's.
const not_in_its_lab = "It can only go to someone in the lab that it was made in."

// Returns why the request can't go to this member, or none if it can.
fn refusal_to_receive(db: State, case: Case, member: Member) -> Str? {
  if db.memberships.get(member.id) != case.key.0 { return not_in_its_lab }
  if member.id == case.request.requester { return "It's their request already." }
  if member.disabled { return "Their account is disabled." }
  if member.invited { return "They haven't accepted their invitation yet." }
  if case.request.approvers().has(member.id) {
    return "Their approval stands on this request, and nobody approves their own."
  }

  none
}

// The ids of those whom the viewer could hand the request to.
pub fn who_can_receive(db: State, everyone: [Member], viewer: Viewer, case: Case) -> List<Text> {
  if refusal(db, viewer, case, :hand_over) is not none { return [] }
  everyone.filter(member => refusal_to_receive(db, case, member) is none).map(member => member.id)
}

// Returns the account's id, if the request may go to them.
pub fn recipient(db: State, case: Case, account: Member?) -> Text {
  member = account else fail calls.invalid(not_in_its_lab, field: "to")
  if refusal_to_receive(db, case, member) is some(reason) {
    fail calls.invalid(reason, field: "to")
  }

  member.id
}

// ## Looking after a line

// Refuses a curator's change to a packet that would lift a request of their own out of the reserve.
// `packets.save_for_curator` calls this before it saves one.
pub fn permit_packet(db: State, curator: Viewer, code: Str, changed: Packet) {
  var places = List<Place>(), own = List<Place>()
  for key in db.requests.all_with_key(it => it.open_on, code).keys() {
    found = request(db, curator, key)
    places.push(queue.place_of(key, found))
    if curator.owns(db.events, key, found) { own.push(queue.place_of(key, found)) }
  }

  packet = lines.find(db, code).packet
  for place in own {
    taken = queue.seeds_through(places, packet, place)
    if packet.depth(taken) is not :ordinary and changed.depth(taken) is :ordinary {
      fail calls.forbidden(
        "That would take your own request {reference(place.key)} out of the reserve, so another curator has to do it."
      )
    }
  }
}

// ## Giving up a grow-out

// It's owed from when its request ships until it's sown. Once it's sown, it's nobody's own.
table give_up_verdict(role: Role, is_owed: Bool, is_own: Bool) -> Str? {
  :greenhouse | false | false => none
  :greenhouse | false | true  => "It's for your own request, so another greenhouse manager has to do that."
  :greenhouse | true  | _     => "Its request has shipped, so only a curator can give it up unsown."
  :curator    | true  | false => none
  :curator    | true  | true  => "It's for your own request, so another curator has to do that."
  _           | _     | _     => "Only a greenhouse manager can do that."
}

// Returns why the viewer may not give it up, or none if they may.
pub fn refusal_to_give_up(db: State, viewer: Viewer, grow_out: GrowOut) -> Str? {
  if grow_out.growth is :booked and grow_out.request is some(key) {
    found = request(db, viewer, key)
    return give_up_verdict(
      viewer.role,
      is_owed: found.status is :shipped,
      is_own: viewer.owns(db.events, key, found),
    )
  }

  give_up_verdict(viewer.role, is_owed: false, is_own: false)
}
