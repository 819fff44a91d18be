// These break the rules on a request's history on purpose.
import server/private_rows { Private }
import ./request { Event }
import ./rule_kit { approved, asked, breaks, broken_rule, holding, is_allowed, record, save }

test "a history is only added to" {
  var before = holding(asked())
  event = Private("DRY", Event { at: Moment.epoch(), by: "rui", what: :submitted(20) })
  before.events.put(("DRY", 1, 0), event)
  expect is_allowed(before, "hana", :lab_head, state => save(edit state, approved()))
  expect breaks(
    "a history is only added to",
    before,
    "rui",
    :researcher,
    state => state.events.remove(("DRY", 1, 0)),
  )
}

fn approval_breaks(request: Request, by: Text?, what: Happening) -> Text {
  broken_rule(holding(asked()), "hana", :lab_head, state => {
    state.requests.put(("DRY", 1), Private("DRY", request))
    record(edit state, by, what)
  })
}

test "a history says who made each change, and all that it was" {
  expect approval_breaks(approved(), "hana", :approved(20)) == ""
  for broken in [
    approval_breaks(approved(), "omar", :approved(20)),
    approval_breaks(approved(), none, :approved(20)),
    approval_breaks(approved(), "hana", :approved(21)),
    approval_breaks(approved(), "hana", :promised(20)),
    approval_breaks(Request { ..approved(), status: :declined }, "hana", :approved(20)),
  ] {
    expect broken.contains("is told in its history")
  }
}

test "a history tells of nothing that didn't happen" {
  (number, is_approved) = each((1, false), (1, true), (2, false))
  expect breaks("nothing that didn't happen", holding(asked()), "hana", :lab_head, state => {
    if is_approved { save(edit state, approved()) }
    record(edit state, "hana", :approved(20), number: number)
  })
}

test "an event is private to its request's lab, and one about the step names nobody" {
  (owner, by) = each(("RUST", none), ("DRY", some("oda")))
  expect breaks("a history is its lab's", holding(asked()), "oda", :researcher, state => {
    event = Event {
      at: Moment.epoch(),
      by: by.map(id => Text(id)),
      what: :step_dropped(:other_promises),
    }

    state.events.put(("DRY", 1, 1), Private(owner, event))
  })
}

test "a history says whom a request was handed from and to, and the request counts it" {
  handed = Request { ..asked(), requester: "hana", hand_overs: 1 }
  expect approval_breaks(handed, "hana", :handed_over("rui", "hana")) == ""
  for broken in [
    approval_breaks(handed, "rui", :handed_over("rui", "hana")),
    approval_breaks(handed, "hana", :handed_over("bo", "hana")),
    approval_breaks(handed, "hana", :handed_over("rui", "bo")),
    approval_breaks(handed, "hana", :submitted(20)),
    approval_breaks(Request { ..handed, hand_overs: 0 }, "hana", :handed_over("rui", "hana")),
  ] {
    expect broken.contains("is told in its history")
  }
}
