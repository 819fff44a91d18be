import test_tabs { css }
import server/scenarios { kill, start }
import ./lines { gauge_figures }
import ./people { invited }
import ./reading
import ./vault {
  approve, ask, book, booked, change_quantity, committed, packet_of, play, play_on_9_january,
  promised, promised_to, reason, record_test, seen, ship, stage, story,
}

with scenarios

test "only the curator ships, once, and only when every step is done" {
  play(cast => {
    unpromised = ask(cast.researcher, 10)
    approve(cast.head, unpromised)
    expect ship(cast.curator, unpromised) fails e
      and e.message == "This request isn't at that step."

    key = promised(cast, 150)
    expect ship(cast.curator, key) fails e and e.message == "This request isn't at that step."
    book(cast.manager, key)
    for other in [cast.researcher, cast.head, cast.manager] {
      expect ship(other, key) fails e and e.message == "Only a curator can do that."
    }

    ship(cast.curator, key)
    kill()
    start([])
    expect ship(cast.curator, key) fails e and e.message == "This request has been closed."
    expect (packet_of(cast).counted, packet_of(cast).promised, committed(cast)) == (50, 0, 3)
  })
}

test "a curator's own request waits for a colleague to ship it" with test_tabs {
  play(cast => {
    (requester, _) = invited("cy", :curator, lab: "DRY")
    key = promised_to(cast, requester, 20)
    expect ship(requester, key) fails e and e.message == "Nobody ships their own request."

    tab = requester.open_tab("/requests/DRY/1")
    expect tab.texts(css(".actions button")) == ["Change the quantity", "Hand over", "Withdraw"]
    expect tab.is_visible("Waiting for cora.")
    expect not requester.send(Server.reading.open_requests())[0].is_your_turn
    ship(cast.curator, key)
  })
}

test "a poor result stops a shipment that the curator's screen shows as ready" {
  play(cast => {
    (gone, key) = (promised(cast, 10), promised(cast, 90))
    ship(cast.curator, gone)
    shipping = Server.shipping.ship(seen(cast.curator, key))
    record_test(cast, sprouted: 25)
    expect cast.curator.send(shipping) fails e and e.message == "This request isn't at that step."
    expect story(cast, gone).last() == "Shipped 10 seeds."
  })
}

test "a request that dips waits for an earlier ordinary one that it would push into the reserve" {
  play(cast => {
    (ordinary, deep) = (promised(cast, 100), promised(cast, 50))
    book(cast.manager, deep)
    expect ship(cast.curator, deep) fails e and e.message.starts_with("Ship DRY-1 first.")
    ship(cast.curator, ordinary)
    ship(cast.curator, deep)
    expect packet_of(cast).counted == 50
  })
}

test "a request that dips ships ahead of an earlier ordinary one that stays ordinary" {
  play_on_9_january(cast => {
    (ordinary, waiting, last) = (promised(cast, 10), promised(cast, 120), booked(cast, 5))
    expect committed(cast) == 1
    ship(cast.curator, last)
    expect (packet_of(cast).counted, packet_of(cast).promised) == (195, 130)
    expect stage(cast, ordinary) is :ready and stage(cast, waiting) is :greenhouse
    expect reason(cast, waiting)
      == "Its quantity is 120, and the line has changed since this step was added. The request would now leave 52 alive, under the reserve of 60."
  })
}

test "the curator is told to wait before being offered a shipment, and not afterward"
    with test_tabs {
  play(cast => {
    ordinary = ask(cast.rival, 100)
    approve(cast.rival_head, ordinary)
    vault.promise(cast.curator, ordinary)
    _ = booked(cast, 50)
    tab = cast.curator.open_tab("/requests/DRY/1")
    expect not tab.is_visible("Ship 50 seeds")
    expect tab.has_text(css(".ships-later"), "Ship RUST-1 first.")
    expect not cast.researcher.post_call(Server.reading.one("DRY", 1)).contains("RUST")

    ship(cast.curator, ordinary)
    expect scenarios.becomes_true(15s, () => tab.is_visible("Ship 50 seeds"))
  })
}

test "an earlier request that has bench space doesn't hold up a later one" {
  play(cast => {
    (earlier, later) = (promised(cast, 130), promised(cast, 40))
    for key in [earlier, later] { book(cast.manager, key) }
    record_test(cast, sprouted: 50)
    ship(cast.curator, later)
    expect stage(cast, earlier) is :ready
  })
}

test "a promise that would now take the last living seeds is held, even with bench space"
    with test_tabs {
  play(cast => {
    key = promised(cast, 120)
    record_test(cast, sprouted: 5)
    book(cast.manager, key)
    expect stage(cast, key) is :held
    expect ship(cast.curator, key) fails e
      and e.message == "This would take the line's last living seeds."

    tab = cast.researcher.open_tab("/requests/DRY/1")
    expect tab.has_text(css(".too-deep"), "can't go ahead")
    expect gauge_figures(tab) == ["200", "20", "120", "120", "60", "8"]
    change_quantity(cast.researcher, key, 100)
    expect stage(cast, key) is :lab_head
  })
}

test "the curator ships from the page, and the packet's ledger shows it" with test_tabs {
  play(cast => {
    _ = promised(cast, 35)
    tab = cast.curator.open_tab("/requests/DRY/1")
    tab.click("Ship 35 seeds")
    tab.click("It has shipped")
    expect tab.texts(css(".steps small")) == ["hana", "cora", "Shipped"]
    expect gauge_figures(tab) == ["165", "132", "0", "60", "132"]
    tab.click("More about HV-1")
    expect tab.texts(css(".ledger .prose"))[0] == "Shipped 35 seeds"
    expect tab.texts(css(".ledger .figure")) == ["165", "200"]
  })
}
