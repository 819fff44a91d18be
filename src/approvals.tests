import tasks
import test_tabs { css }
import server/scenarios { becomes_true }
import ./account
import ./curation
import ./lines { gauge_figures, sweep }
import ./people { invited }
import ./reading
import ./reset
import ./vault {
  approve, ask, detail, give_up, packet_of, play, promise, promised, reassign, seen, stage,
}

with scenarios

test "an ordinary request goes to the lab head, and then the curator promises its seeds" {
  play(cast => {
    key = ask(cast.researcher, 125)
    expect promise(cast.curator, key) fails e and e.message == "This request isn't at that step."
    approve(cast.head, key)
    expect stage(cast, key) is :curator and packet_of(cast).promised == 0
    promise(cast.curator, key)
    expect stage(cast, key) is :ready and packet_of(cast).promised == 125
    expect promise(cast.curator, key) fails e and e.message == "This request isn't at that step."
  })
}

test "each step is only for its own role, and the lab head's only for their own lab" {
  play(cast => {
    key = ask(cast.researcher, 20)
    (colleague, _) = invited("ann", lab: "DRY")
    approving = Server.approvals.approve(seen(cast.curator, key))
    for other in [colleague, cast.curator] {
      expect other.send(approving) fails e and e.kind is :forbidden
    }

    expect cast.rival_head.send(approving) fails e and e.kind is :not_found

    approve(cast.head, key)
    expect promise(cast.head, key) fails e and e.message == "Only a curator can do that."
  })
}

test "a lab head's or a curator's own request needs a colleague" {
  play(cast => {
    heads_own = ask(cast.head, 20)
    expect approve(cast.head, heads_own) fails e
      and e.message == "Nobody approves their own request."
    approve(invited("deputy", :lab_head, lab: "DRY").0, heads_own)

    (second_curator, _) = invited("cy", :curator, lab: "DRY")
    curators_own = ask(second_curator, 20)
    approve(cast.head, curators_own)
    expect promise(second_curator, curators_own) fails e
      and e.message == "Nobody approves their own request."
    promise(cast.curator, curators_own)
  })
}

const approved_already = "You've already approved this request, so someone else has to."

test "a lab head who is made a curator can't promise what they approved, until that's cleared" {
  play(cast => {
    key = ask(cast.researcher, 20)
    approve(cast.head, key)
    hana = reassign(cast, "hana", :curator, lab: "DRY")
    expect promise(hana, key) fails e and e.message == approved_already
    expect detail(hana, key).actions == [:decline]
    expect not hana.send(Server.reading.open_requests())[0].is_your_turn
    expect (cast.researcher.send(Server.reading.next_people("DRY", 1)) else []) == ["cora"]

    vault.change_quantity(cast.researcher, key, 25)
    approve(invited("deputy", :lab_head, lab: "DRY").0, key)
    promise(hana, key)
    vault.ship(hana, key)
    expect packet_of(cast).counted == 175
  })
}

test "an approver who is made a manager can't book the request, but one whose booking ended can" {
  play(cast => {
    key = promised(cast, 140)
    approver = reassign(cast, each("hana", "cora"), :greenhouse)
    expect vault.book(approver, key) fails e and e.message == approved_already
    expect (cast.researcher.send(Server.reading.next_people("DRY", 1)) else []) == ["gus"]

    vault.book(cast.manager, key)
    give_up(cast.manager, 1)
    vault.book(cast.manager, key)
  })
}

test "a later promise dips into the reserve without pulling an earlier one in" {
  play(cast => {
    (made_first, made_second) = (ask(cast.researcher, 50), promised(cast, 100))
    approve(cast.head, made_first)
    promise(cast.curator, made_first)
    expect stage(cast, made_second) is :ready and stage(cast, made_first) is :greenhouse
  })
}

test "a curator who saw an ordinary request can't promise it once it dips into the reserve" {
  play(cast => {
    key = ask(cast.researcher, 50)
    approve(cast.head, key)
    as_it_was = seen(cast.curator, key)
    _ = promised(cast, 100)
    expect cast.curator.send(Server.approvals.promise(as_it_was)) fails e
      and e.code == "changed_elsewhere"
  })
}

test "of three curators who promise the same seeds at once, one succeeds" {
  play(cast => {
    curators = [cast.curator, invited("cy", :curator).0, invited("di", :curator).0]
    keys = [ask(cast.researcher, 110), ask(cast.researcher, 110), ask(cast.researcher, 110)]
    for key in keys { approve(cast.head, key) }
    sent = keys.map(key => Server.approvals.promise(seen(cast.curator, key)))
    replies = tasks.map_index(3, i => curators[i].post_call(sent[i]))
    expect replies.count(reply => reply.status() < 300) == 1
    expect packet_of(cast).promised == 110

    loser = keys.first_where(key => stage(cast, key) is :curator) else panic("two are left")
    expect promise(cast.curator, loser) fails e
      and e.message == "That would take the line's last 10 living seeds. It can spare 77."
  })
}

test "a recount can't take away promised seeds" {
  play(cast => {
    _ = promised(cast, 100)
    expect cast.curator.send(
      Server.curation.recount("HV-1", calls.Edit.of(200, 99), "Mice")
    ) fails e and e.message == "100 seeds are promised. Decline a request before you count fewer."
  })
}

// ## Through the page

test "each person is offered their own step, and the others see it happen" with test_tabs {
  play(cast => {
    _ = promised(cast, 40)
    _ = ask(cast.researcher, 20)
    requester = cast.researcher.open_tab("/requests/DRY/2", browser: "rui")
    head = cast.head.open_tab("/requests/DRY/2", browser: "hana")
    curator = cast.curator.open_tab("/requests/DRY/2", browser: "cora")
    expect requester.is_visible("Waiting for hana.")
      and not requester.is_visible("Approve 20 seeds")
    expect not curator.is_visible("Promise 20 seeds")

    head.click("Approve 20 seeds")
    expect becomes_true(15s, () => curator.is_visible("Promise 20 seeds"))
    curator.click("Promise 20 seeds")
    expect becomes_true(15s, () => requester.is_visible("Ready to ship"))
    expect requester.texts(css(".steps small")) == ["hana", "cora", "Waiting"]
    expect gauge_figures(requester) == ["200", "160", "60", "20", "60", "112"]
    expect [sweep(requester, "promised"), sweep(requester, "asked")] == ["81.0", "27.0"]
    expect requester.attribute(css("circle.asked"), "stroke-dashoffset") == "-54.0"
    expect requester.texts(css(".history .prose"))[1..]
      == ["Approved 20 seeds, as lab head.", "Promised 20 seeds, as curator."]
  })
}

test "a request that waits for the reader says so, and still names their namesake" with test_tabs {
  play(cast => {
    _ = ask(cast.researcher, 20)
    tab = cast.head.open_tab("/requests/DRY/1")
    expect tab.is_visible("Waiting for you.")

    (post, since) = (people.Post { role: :lab_head, lab: "DRY" }, scenarios.checkpoint())
    cast.admin.send(Server.people.invite("hana", "deputy@example.com", post))
    scenarios.anonymous()
      .send(Server.reset.set_password(account.mailed_code("deputy", since), "a-password"))
    tab.reload()
    expect tab.is_visible("Waiting for you or hana.")
  })
}

test "a lab's only head is told that nobody can approve their request" with test_tabs {
  play(cast => {
    _ = ask(cast.head, 20)
    tab = cast.head.open_tab("/requests/DRY/1")
    expect tab.has_text(css(".waiting-for"), "Nobody can take this step.")
    expect not tab.is_visible("Approve 20 seeds")
  })
}

test "nobody is told to wait for someone whose account is disabled" {
  play(cast => {
    _ = (ask(cast.researcher, 20), invited("deputy", :lab_head, lab: "DRY"))
    cast.admin.send(Server.people.set_disabled(people.id_of(cast.admin, "hana"), true))
    expect (cast.researcher.send(Server.reading.next_people("DRY", 1)) else []) == ["deputy"]
  })
}

test "nobody is told to wait for someone who never accepted their invitation" with test_tabs {
  play(cast => {
    _ = ask(cast.head, 20)
    post = people.Post { role: :lab_head, lab: "DRY" }
    cast.admin.send(Server.people.invite("deputy", "deputy@example.com", post))
    tab = cast.head.open_tab("/requests/DRY/1")
    expect tab.has_text(css(".waiting-for"), "Nobody can take this step.")
  })
}

test "on every screen, a lab has a head just when that person can sign in" with test_tabs {
  play(cast => {
    _ = ask(cast.researcher, 20)
    cast.admin.send(Server.people.set_disabled(people.id_of(cast.admin, "hana"), true))
    if each(true, false) {
      _ = invited("deputy", :lab_head, lab: "DRY")
    } else {
      post = people.Post { role: :lab_head, lab: "DRY" }
      cast.admin.send(Server.people.invite("deputy", "deputy@example.com", post))
    }

    id = people.id_of(cast.admin, "deputy")
    for i in 0..each(0, 1, 2) { cast.admin.send(Server.people.set_disabled(id, i == 0)) }
    signing_in = Server.account.sign_in("deputy@example.com", "a-password")
    can_sign_in = scenarios.anonymous().post_call(signing_in).status() < 300

    request_tab = cast.researcher.open_tab("/requests/DRY/1", browser: "rui")
    expect request_tab.is_visible("Waiting for deputy.") == can_sign_in
    expect cast.admin.open_tab("/people").is_visible("Needs a head") == not can_sign_in
  })
}

test "a promise whose reply is lost is only made once" with test_tabs {
  play(cast => {
    approve(cast.head, ask(cast.researcher, 20))
    tab = cast.curator.open_tab("/requests/DRY/1")
    tab.set_network(each(:lost_reply(1), :repeat(5s)))
    tab.click("Promise 20 seeds")
    scenarios.wait(45s)
    expect packet_of(cast).promised == 20 and tab.is_visible("Ready to ship")
  })
}
