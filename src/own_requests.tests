// A request stays the own of whoever asked for it or changed its quantity, whoever has it now.
import calls { Edit, Seen }
import test_tabs { css }
import server/private_rows { Private }
import server/saved_state
import server/scenarios { TestClient }
import ./access
import ./approvals
import ./curation
import ./grow_outs
import ./lines { scene_start, tested, utc }
import ./people { invited }
import ./reading
import ./request { Key, Request }
import ./roles { Role }
import ./rule_kit { asked, record, save, stocked }
import ./state { State }
import ./vault {
  Cast, add_line, approve, ask, book, change_quantity, committed, decline, detail, give_up, hand,
  play_on_9_january, promise, promised_to, reason, set_reserve, ship, stage, story,
}
import ./vault_clock { vault_date }

with scenarios, test_tabs

const no_approving = "Nobody approves their own request."

fn asked_and_handed_on(cast: Cast, asker: TestClient, seeds: Int, code: Str = "HV-1") -> Key {
  key = ask(asker, seeds, code: code)
  hand(cast, asker, key, "rui")
  key
}

test "a head who asks and hands the request on can decline it, but not approve it" {
  play_on_9_january(cast => {
    key = asked_and_handed_on(cast, cast.head, 20)
    expect approve(cast.head, key) fails e and e.message == no_approving

    tab = cast.head.open_tab("/requests/DRY/1")
    expect tab.texts(css(".actions button")) == ["Hand over", "Decline"]
    expect tab.has_text(css(".waiting-for"), "Nobody can take this step.")
    expect cast.researcher.send(Server.reading.next_people("DRY", 1))?.size == 0
    tab.visit("/")
    expect tab.count(css(".yours .request-card")) == 0
      and tab.count(css(".others .request-card")) == 1

    expect change_quantity(cast.head, key, 5) fails e
      and e.message == "Only its requester can do that."
    expect vault.withdraw(cast.head, key) fails e and e.message == "Only its requester can do that."
    decline(cast.head, key)
    expect stage(cast, key) is :declined
  })
}

test "changing a request's quantity makes it one's own for good, and merely holding it doesn't" {
  play_on_9_january(cast => {
    changed = ask(cast.researcher, 5)
    hand(cast, cast.head, changed, "hana")
    change_quantity(cast.head, changed, 90)
    hand(cast, cast.head, changed, "rui")
    expect approve(cast.head, changed) fails e and e.message == no_approving
    change_quantity(cast.researcher, changed, 5)
    expect approve(cast.head, changed) fails e and e.message == no_approving

    held = ask(cast.researcher, 5)
    hand(cast, cast.head, held, "hana")
    hand(cast, cast.head, held, "rui")
    approve(cast.head, held)
    expect stage(cast, held) is :curator
  })
}

test "a curator who hands a request on can't promise it, end its dip, ship it or free its trays" {
  play_on_9_january(cast => {
    (cy, _) = invited("cy", :curator, lab: "DRY")
    key = asked_and_handed_on(cast, cy, 150)
    approve(cast.head, key)
    expect promise(cy, key) fails e and e.message == no_approving
    expect set_reserve(cy, 60, 10) fails e and e.message.contains("your own request DRY-1")
    expect cy.send(Server.curation.recount("HV-1", Edit.of(200, 400), "Found some")) fails e
      and e.message.contains("your own request DRY-1")

    promise(cast.curator, key)
    book(cast.manager, key)
    expect ship(cy, key) fails e and e.message == "Nobody ships their own request."
    expect cy.send(Server.reading.next_people("DRY", 1)) == ["cora"]

    ship(cast.curator, key)
    expect give_up(cy, 1) fails e
      and e.message == "It's for your own request, so another curator has to do that."
    expect not cy.send(Server.grow_outs.list())[0].may_give_up and committed(cast) == 3
  })
}

test "a manager who hands a request on can't commit its bench space, or give that up unsown" {
  play_on_9_january(cast => {
    add_line(cast, "HV-2", tested(40, on: "2026-06-01"))
    (gia, _) = invited("gia", :greenhouse, lab: "DRY")
    key = asked_and_handed_on(cast, gia, 150, code: "HV-2")
    approve(cast.head, key)
    promise(cast.curator, key)
    expect book(gia, key) fails e and e.message == no_approving
    expect detail(gia, key).actions == [:decline]

    book(cast.manager, key)
    expect give_up(gia, 1) fails e
      and e.message == "It's for your own request, so another greenhouse manager has to do that."
    give_up(cast.manager, 1)
    expect committed(cast) == 0
  })
}

test "a curator may decline a promise that's ahead of their own request, and is named for it" {
  play_on_9_january(cast => {
    ahead = ask(cast.rival, 100)
    approve(cast.rival_head, ahead)
    promise(cast.curator, ahead)
    (cy, _) = invited("cy", :curator, lab: "DRY")
    own = promised_to(cast, cy, 40)
    expect reason(cast, own).contains("would leave 48 alive")

    decline(cy, ahead)
    expect detail(cast.rival, ahead).history.last()?.by == "cy"
    expect stage(cast, own) is :ready
    expect story(cast, own).last()
      == "Greenhouse step no longer needed. The other promises on this line changed."
    expect ship(cy, own) fails e and e.message == "Nobody ships their own request."
  })
}

test "a manager can give up the grow-out of their own request only once it's sown" {
  play_on_9_january(cast => {
    (gia, _) = invited("gia", :greenhouse, lab: "DRY")
    key = promised_to(cast, gia, 150)
    book(cast.manager, key)
    expect committed(cast) == 3
    expect give_up(gia, 1) fails e
      and e.message == "It's for your own request, so another greenhouse manager has to do that."

    gia.send(Server.grow_outs.sow(1, 10))
    give_up(gia, 1, growth: :sown(10))
    expect stage(cast, key) is :greenhouse and reason(cast, key).contains("leave 32 alive")
  })
}

// As an earlier release saved them. Hana asked for both and handed them on, and approved the first.
fn saved_earlier() -> State {
  var db = stocked()
  db.labs.put("DRY", "Drought")
  handed = Request { ..asked(), hand_overs: 1 }
  for number in [1, 2] {
    save(edit db, Request { ..asked(), requester: "hana" }, number: number)
    db.requests.put(("DRY", number), Private("DRY", handed))
    record(edit db, "hana", :handed_over("hana", "rui"), number: number)
  }

  save(edit db, Request { ..handed, approved_by: "hana" })
  db
}

test "a request from an earlier release stays its asker's own, but their approval of it stands" {
  before = saved_earlier()
  var db = copy before, head = saved_state.fake_tx("hana", scene_start, Role.lab_head.rank())
  var curator = saved_state.fake_tx("cora", scene_start, Role.curator.rank())
  seen = [1, 2].map(
    number => Seen.of(
      reading.detail_for(
        before,
        access.actor(before, head),
        ("DRY", number),
        vault_date(scene_start, utc()),
      ).terms
    )
  )

  approvals.promise(edit db, edit curator, utc(), seen[0])
  saved_state.run_rules(before, db, edit curator)
  expect curator.broken_rule is none
  expect access.request(db, access.actor(db, head), ("DRY", 1)).approvers() == ["hana", "cora"]
  expect approvals.approve(edit db, edit head, utc(), seen[1]) fails calls.CallError(e)
    and e.message == no_approving
}
