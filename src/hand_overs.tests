import tasks
import test_tabs { BrowserTab, css }
import server/scenarios { TestClient, anonymous, becomes_true, checkpoint, kill, start }
import ./account { mailed_code }
import ./approvals
import ./grow_outs
import ./ledger
import ./lines { tested }
import ./people { Post, id_of, invited }
import ./reading
import ./request { Key }
import ./reset
import ./vault {
  Cast, approve, ask, booked, change_quantity, committed, decline, detail, hand, packet_of, promise,
  promised, reassign, seen, ship, stage, story, withdraw,
}

with scenarios, test_tabs

// The scene also gets Bea and Cal, two more researchers in Rui's lab.
fn play(scene: fn(Cast, TestClient, TestClient)) {
  vault.play_on_9_january(cast => {
    scene(cast, invited("bea", lab: "DRY").0, invited("cal", lab: "DRY").0)
  })
}

fn requester(cast: Cast, key: Key) -> Text { detail(cast.curator, key).summary.requester }

const not_theirs = "Only its requester or a head of its lab can do that."
const not_in_the_lab = "It can only go to someone in the lab that it was made in."

test "a request that's handed over is the new person's on every screen, and theirs alone to end" {
  play((cast, bea, _) => {
    key = ask(cast.researcher, 50)
    was = detail(cast.researcher, key)
    test_tabs.wait(1m)
    hand(cast, cast.researcher, key, "bea")
    now = detail(cast.researcher, key)
    expect now.summary == reading.Summary { ..was.summary, requester: "bea" }
    expect now.summary.stage is :lab_head and now.purpose == "A secret cross"
    expect now.history.map(it => "{it.by else ""}: {it.text}")
      == ["rui: Asked for 50 seeds.", "rui: Handed the request from rui to bea."]

    tab = cast.researcher.open_tab("/requests/DRY/1")
    expect tab.is_visible("DRY-1 · bea · Drought") and tab.count(css(".actions *")) == 0
    tab.visit("/")
    expect tab.has_text(css(".request-card"), "DRY-1 · bea")
    tab.visit("/requests")
    expect tab.texts(css("tbody td"))[1] == "bea"
    tab.visit("/lines/HV-1")
    expect tab.texts(css(".open-requests a")) == ["50 seeds for bea"]

    expect change_quantity(cast.researcher, key, 5) fails e
      and e.message == "Only its requester can do that."
    expect withdraw(cast.researcher, key) fails e and e.message == "Only its requester can do that."
    expect hand(cast, cast.researcher, key, "cal") fails e and e.message == not_theirs
    withdraw(bea, key)
    expect stage(cast, key) is :withdrawn
  })
}

test "a head hands on a leaver's request, which keeps its approvals and its place" {
  play((cast, _, _) => {
    (key, later) = (promised(cast, 100), ask(cast.rival, 40))
    approve(cast.rival_head, later)
    promise(cast.curator, later)
    untouched = detail(cast.curator, later)
    expect (untouched.reason else "").contains("leave 48 alive")

    _ = reassign(cast, "rui", :researcher)
    hand(cast, cast.head, key, "bea")
    now = detail(cast.curator, key)
    expect now.terms.stage is :ready and now.packet.promised == 140
    expect now.steps.lab_head == "hana" and now.steps.curator == "cora"
    expect now.history.last()?.text == "Handed the request from rui to bea."
      and now.history.last()?.by == "hana"
    expect stage(cast, later) is :greenhouse and detail(cast.curator, later) == untouched

    ship(cast.curator, key)
    expect packet_of(cast).counted == 100
  })
}

test "a request that's handed over keeps its bench space, until its quantity is changed" {
  play((cast, bea, _) => {
    key = booked(cast, 150)
    trays = cast.manager.send(Server.grow_outs.list())
    hand(cast, cast.researcher, key, "bea")
    expect stage(cast, key) is :ready and committed(cast) == 3
    expect cast.manager.send(Server.grow_outs.list()) == trays

    change_quantity(bea, key, 140)
    expect story(cast, key).last()
      == "Changed the quantity from 150 to 140, which cleared 3 approvals."
    expect stage(cast, key) is :lab_head and committed(cast) == 0
  })
}

// Adds two more researchers to DRY. Dot is disabled, and Ivo hasn't accepted his invitation.
fn add_absentees(cast: Cast) {
  cast.admin.send(Server.people.set_disabled(invited("dot", lab: "DRY").1, true))
  cast.admin.send(Server.people.invite("ivo", "ivo@example.com", Post {
    role: :researcher,
    lab: "DRY",
  }))
}

test "a request is only handed to someone else in its lab who can sign in" {
  play((cast, _, _) => {
    add_absentees(cast)
    key = ask(cast.researcher, 50)
    was = detail(cast.curator, key)
    for (name, reason) in [
      ("rui", "It's their request already."),
      ("oda", not_in_the_lab),
      ("cora", not_in_the_lab),
      ("dot", "Their account is disabled."),
      ("ivo", "They haven't accepted their invitation yet."),
    ] {
      expect hand(cast, cast.researcher, key, name) fails e and e.message == reason
    }

    expect vault.hand_over(cast.researcher, key, "nobody") fails e and e.message == not_in_the_lab
    expect detail(cast.curator, key) == was
  })
}

test "only its requester or its lab's head hands a request over, and another lab can't find it" {
  play((cast, _, cal) => {
    key = ask(cast.researcher, 50)
    for other in [cal, cast.curator] {
      expect hand(cast, other, key, "bea") fails e and e.message == not_theirs
    }

    (terms, to) = (detail(cast.curator, key).terms, id_of(cast.admin, "oda"))
    for outsider in [cast.rival, cast.rival_head] {
      for number in [1, 2] {
        handing = Server.hand_overs.hand_over(Seen.of(Terms { ..terms, number }), to)
        expect outsider.send(handing) fails e
          and e.kind is :not_found
          and e.message == "There's no such request, or it isn't yours to see."
      }
    }

    expect requester(cast, key) == "rui"
  })
}

test "a closed request has no button, and isn't handed over" {
  play((cast, _, _) => {
    key = promised(cast, 50)
    match each(0, 1, 2) {
      0 => ship(cast.curator, key)
      1 => decline(cast.head, key)
      else => withdraw(cast.researcher, key)
    }

    for giver in [cast.researcher, cast.head] {
      expect giver.open_tab("/requests/DRY/1").count(css(".actions *")) == 0
      expect hand(cast, giver, key, "bea") fails e and e.message == "This request has been closed."
    }
  })
}

test "of two hand-overs at the same moment just one succeeds, also after a restart" {
  play((cast, _, _) => {
    key = ask(cast.researcher, 50)
    (givers, names) = ([cast.researcher, cast.head], ["bea", "cal"])
    sent =
      names.map(name => Server.hand_overs.hand_over(seen(cast.head, key), id_of(cast.admin, name)))
    order = each([0, 1], [1, 0])
    replies = tasks.map_index(2, i => givers[order[i]].post_call(sent[order[i]]))
    [winner] = order.filter(at => replies[order[at]].status() < 300) else panic("just one succeeds")

    for _ in 0..2 {
      expect requester(cast, key) == names[winner]
      expect story(cast, key)[1..] == ["Handed the request from rui to {names[winner]}."]
      kill()
      start([])
    }
  })
}

test "a request is handed on twice while it waits for a test, and the ledger has nothing new" {
  play((cast, bea, _) => {
    vault.add_line(cast, "HV-2", tested(40, on: "1987-06-01"))
    key = promised(cast, 20, code: "HV-2")
    records = cast.curator.send(Server.ledger.of_line("HV-2"))
    hand(cast, cast.researcher, key, "bea")
    hand(cast, bea, key, "cal")
    expect stage(cast, key) is :awaiting_test and detail(bea, key).packet.promised == 20
    expect story(cast, key)[3..]
      == ["Handed the request from rui to bea.", "Handed the request from bea to cal."]
    expect cast.curator.send(Server.ledger.of_line("HV-2")) == records
  })
}

test "a page from before a request last changed hands is refused, even once it has come back" {
  play((cast, bea, _) => {
    key = ask(cast.researcher, 50)
    stale = seen(cast.researcher, key)
    hand(cast, cast.researcher, key, "bea")
    hand(cast, bea, key, "rui")
    for giver in [cast.researcher, cast.head] {
      expect giver.send(Server.hand_overs.hand_over(stale, id_of(cast.admin, "cal"))) fails e
        and e.code == "changed_elsewhere"
    }

    expect cast.head.send(Server.approvals.approve(stale)) fails e and e.code == "changed_elsewhere"
    expect requester(cast, key) == "rui" and story(cast, key).size == 3
  })
}

test "a request can't be handed to one of its approvers until their approval is cleared" {
  play((cast, _, _) => {
    key = booked(cast, 150)
    _ = reassign(cast, "cora", :curator, lab: "DRY")
    _ = reassign(cast, "gus", :researcher, lab: "DRY")
    approver = each("hana", "cora", "gus")
    for giver in [cast.researcher, cast.head] {
      expect hand(cast, giver, key, approver) fails e
        and e.message == "Their approval stands on this request, and nobody approves their own."
    }

    change_quantity(cast.researcher, key, 140)
    hand(cast, cast.head, key, approver)
    expect detail(cast.head, key).summary.requester == approver
  })
}

test "whoever is handed a request can't approve or ship it, and one who merely held it can" {
  play((cast, _, _) => {
    (cy, _) = invited("cy", :curator, lab: "DRY")
    key = ask(cast.researcher, 50)
    hand(cast, cast.head, key, "hana")
    expect approve(cast.head, key) fails e and e.message == "Nobody approves their own request."

    hand(cast, cast.head, key, "cy")
    approve(cast.head, key)
    expect promise(cy, key) fails e and e.message == "Nobody approves their own request."
    promise(cast.curator, key)
    expect ship(cy, key) fails e and e.message == "Nobody ships their own request."
  })
}

test "a requester who has moved to another lab can't take the request along" {
  play((cast, _, _) => {
    key = ask(cast.researcher, 50)
    rui = reassign(cast, "rui", :curator, lab: "RUST")
    expect hand(cast, rui, key, "oda") fails e and e.message == not_in_the_lab
    hand(cast, rui, key, "bea")
    expect hand(cast, cast.head, key, "rui") fails e and e.message == not_in_the_lab
  })
}

// ## Through the page

fn offered(tab: BrowserTab) -> List<Text> { tab.texts(css("dialog option"))[1..] }

test "the hand-over form offers just those that the request can go to, in order of name" {
  play((cast, _, cal) => {
    add_absentees(cast)
    since = checkpoint()
    cast.admin.send(Server.people.invite("Bob", "bob@example.com", Post {
      role: :curator,
      lab: "DRY",
    }))

    anonymous().send(Server.reset.set_password(mailed_code("bob", since), "a-password"))
    key = ask(cast.researcher, 50)
    tab = cast.researcher.open_tab("/requests/DRY/1")
    tab.click("Hand over")
    expect offered(tab) == ["bea", "Bob", "cal", "hana"]

    approve(cast.head, key)
    expect cast.head.send(Server.reading.recipients("DRY", 1)).map(it => it.name)
      == ["bea", "Bob", "cal"]
    for other in [cal, cast.curator] {
      expect other.send(Server.reading.recipients("DRY", 1)).is_empty()
      expect not detail(other, key).actions.has(:hand_over)
    }

    expect cast.rival_head.send(Server.reading.recipients("DRY", 1)) fails e
      and e.kind is :not_found
  })
}

test "a request is handed over once whatever the network does, and the page then shows that" {
  play((cast, _, _) => {
    key = ask(cast.researcher, 50)
    tab = cast.researcher.open_tab("/requests/DRY/1")
    tab.click("Hand over")
    tab.click("Hand it over")
    expect requester(cast, key) == "rui"

    tab.type("To", "bea")
    tab.set_network(each(:ok, :lost_request(1), :lost_reply(1)))
    tab.click("Hand it over")
    test_tabs.wait(45s)
    expect tab.is_visible("DRY-1 · bea · Drought") and tab.count(css("dialog, .actions *")) == 0
    expect tab.texts(css(".history .prose"))
      == ["Asked for 50 seeds.", "Handed the request from rui to bea."]
  })
}

test "with nobody to hand a request to, the page says so in place of the button" {
  vault.play(cast => {
    _ = promised(cast, 50)
    tab = each(cast.researcher, cast.head).open_tab("/requests/DRY/1")
    expect tab.has_text(css(".no-recipient"), "There's nobody to hand it over to.")
      and not tab.is_visible("Hand over")
    expect cast.curator.open_tab("/requests/DRY/1", browser: "cora").count(css(".no-recipient"))
      == 0

    _ = invited("bea", lab: "DRY")
    expect becomes_true(15s, () => tab.is_visible("Hand over"))
    expect tab.count(css(".no-recipient")) == 0
  })
}

test "a page that has followed a hand-over stops its next one, whenever the form was opened" {
  play((cast, _, _) => {
    key = ask(cast.researcher, 50)
    (tab, is_opened_first) = (cast.head.open_tab("/requests/DRY/1"), each(true, false))
    if is_opened_first { tab.click("Hand over") }
    hand(cast, cast.researcher, key, "bea")
    expect becomes_true(15s, () => tab.screen().contains("DRY-1 · bea"))

    if not is_opened_first { tab.click("Hand over") }
    tab.type("To", "cal")
    tab.click("Hand it over")
    expect requester(cast, key) == "bea" and tab.has_text(css("dialog"), "changed")

    tab.click("Hand it over")
    expect requester(cast, key) == "cal"
  })
}

test "a requester whose hand-over form is open when the head gets there first is told why" {
  play((cast, _, _) => {
    key = ask(cast.researcher, 50)
    tab = cast.researcher.open_tab("/requests/DRY/1")
    tab.click("Hand over")
    tab.type("To", "bea")
    hand(cast, cast.head, key, "cal")
    test_tabs.wait(15s)
    tab.click("Hand it over")
    expect requester(cast, key) == "cal" and tab.has_text(css("dialog"), "changed")
    tab.click("Hand it over")
    expect requester(cast, key) == "cal" and tab.has_text(css("dialog"), not_theirs)
  })
}
