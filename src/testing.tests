import tasks
import test_tabs { css }
import server/scenarios { wait }
import ./account
import ./lines { gauge_figures, tested }
import ./people { invited }
import ./testing
import ./vault {
  Cast, abandon_test, add_line, book, committed, detail, entries, finish_test, grow, packet_of,
  play_at, play_on_9_january, promised, promised_to, record_test, rescue, ship, stage, start_test,
  stock, story,
}
import ./curation

with scenarios

const has_ended = "That test has already ended."

// Each is the date, and how many sprouted of how many.
fn results(cast: Cast, code: Str = "HV-1") -> List<Text> {
  cast.rival.send(Server.ledger.of_line(code)).tests
    .map(it => it.germination)
    .map(it => "{it.tested_on} {it.sprouted}/{it.sown}")
}

test "a test takes its seeds at once, and holds up a shipment until another curator finishes it" {
  play_on_9_january(cast => {
    key = promised(cast, 100)
    _ = invited("cy", :curator)
    expect stage(cast, key) is :ready
    for seeds in [9, 51, 0, -10, Int.max_value()] {
      expect start_test(cast.curator, seeds) fails e
        and e.message.starts_with("A test takes 10 to 50 seeds,")
    }

    id = start_test(cast.curator, 50)
    expect packet_of(cast).counted == 150 and stage(cast, key) is :greenhouse
    expect detail(cast.researcher, key).reason
      == "The germination test started on Jan 9, 2027 took 50 seeds, so this request would leave 40 alive, under the reserve of 60."
    expect start_test(cast.curator, 10) fails e
      and e.message == "This line already has a test under way."

    book(cast.manager, key)
    expect committed(cast) == 2 and stage(cast, key) is :awaiting_test
    expect detail(cast.researcher, key).summary.wait == "Test started Jan 9, 2027"
    expect ship(cast.curator, key) fails e and e.message.contains("waiting for a test")

    wait(24h * 7)
    cy = account.signed_in("cy")
    expect finish_test(cy, id, 51) fails e
      and e.message == "More seeds can't sprout than were sown."
    finish_test(cy, id, 45)
    expect results(cast) == ["2027-01-09 45/50", "2026-06-01 40/50"]
    expect "{packet_of(cast).germination.due_on()}" == "2032-01-09"
    ship(cast.curator, key)
    expect entries(cast)[..3] == [
      "cora: Shipped 100 seeds, 50",
      "cy: Finished the test at 90%, 150",
      "cora: Took 50 seeds for a test, 150",
    ]
  })
}

test "an abandoned test gives no result and no seed, and one from elsewhere takes none" {
  play_on_9_january(cast => {
    add_line(cast, "OLD", tested(40, on: "1987-05-04"))
    key = promised(cast, 20, code: "OLD")
    expect stage(cast, key) is :awaiting_test
    id = start_test(cast.curator, 20, code: "OLD")
    expect detail(cast.head, key).summary.wait == "Test started Jan 9, 2027"
    abandon_test(cast.curator, id, code: "OLD")
    expect finish_test(cast.curator, id, 20, code: "OLD") fails e and e.message == has_ended
    expect detail(cast.head, key).summary.wait == "Due since May 4, 1989"
    expect results(cast, code: "OLD") == ["1987-05-04 40/50"]

    _ = cast.curator.send(Server.curation.record_test("OLD", tested(45, on: "2026-12-01")))
    expect stage(cast, key) is :ready
    expect entries(cast, code: "OLD")[..2]
      == ["cora: Tested at 90%, 180", "cora: Abandoned the test: Mold, 180"]
  })
}

test "a test needs 19 unpromised seeds" {
  play_on_9_january(cast => {
    _ = promised(cast, 182)
    expect start_test(cast.curator, each(9, 10)) fails e
      and e.message
        == "No test can be started. It needs 10 seeds, and half of the unpromised ones is only 9."
  })
}

test "of two curators who start a test at once, one is refused, and a restart changes nothing" {
  play_on_9_january(cast => {
    _ = promised(cast, 181)
    curators = [cast.curator, invited("cy", :curator).0]
    replies = tasks.map_index(2, i => curators[i].post_call(Server.testing.start("HV-1", 10)))
    expect replies.count(reply => reply.status() < 300) == 1
    expect replies.any(reply => reply.contains("already has a test under way"))
    expect packet_of(cast).counted == 190
    scenarios.kill()
    scenarios.start([])
    line = cast.rival.send(Server.lines.one("HV-1"))
    expect line.packet.counted == 190 and line.running_test?.seeds == 10
  })
}

test "a test ends once, even for two curators at once, and its forms can't end the next one" {
  play_on_9_january(cast => {
    (cy, _) = invited("cy", :curator)
    (id, finisher) = (start_test(cast.curator, 20), each(0, 1))
    replies = tasks.map_index(2, i => if i == finisher {
      cast.curator.post_call(Server.testing.finish("HV-1", id, 18))
    } else {
      cy.post_call(Server.testing.abandon("HV-1", id, "Mold"))
    })

    expect replies.count(reply => reply.status() < 300) == 1 and entries(cast).size == 3
    next = start_test(cy, 20)
    expect finish_test(cy, id, 18) fails e and e.message == has_ended
    expect abandon_test(cy, id) fails e and e.message == has_ended
    finish_test(cy, next, 18)
    expect packet_of(cast).counted == 160
  })
}

test "only a curator starts, finishes or abandons a test" {
  play_on_9_january(cast => {
    add_line(cast, "HV-2", tested(40, on: "2026-06-01"))
    id = start_test(cast.curator, 20)
    for other in [cast.researcher, cast.head, cast.manager, cast.admin] {
      expect start_test(other, 20, code: "HV-2") fails e and e.kind is :forbidden
      expect finish_test(other, id, 18) fails e and e.kind is :forbidden
      expect abandon_test(other, id) fails e and e.kind is :forbidden
    }
  })
}

test "a harvest waits for a test, which outlasts a later one from elsewhere" with test_tabs {
  play_on_9_january(cast => {
    rescue(cast)
    grow(cast, 1, sown: 10, harvested: 90)
    id = start_test(cast.curator, 20)
    expect stock(cast, 1, 90, tested(40, on: "2027-01-09")) fails e
      and e.message == "This line has a test under way. Finish or abandon that first."
    tab = cast.curator.open_tab("/greenhouse")
    expect tab.is_visible("A test is under way") and not tab.is_visible("Stock grow-out 1")
    tab.close()

    wait(24h * 3)
    record_test(cast, sprouted: 30, on: "2027-01-11")
    expect not cast.curator.send(Server.testing.finish("HV-1", id, 20))
    expect results(cast) == ["2027-01-11 30/50", "2027-01-09 20/20", "2026-06-01 40/50"]
    expect packet_of(cast).germination.percent() == 60
    stock(cast, 1, 90, tested(40, on: "2027-01-12"))
    expect packet_of(cast).counted == 260
  })
}

test "a colleague has to enter a result that takes a curator's own request out of the reserve" {
  play_on_9_january(cast => {
    (cy, _) = invited("cy", :curator, lab: "DRY")
    key = promised_to(cast, cy, 110)
    id = start_test(cy, 20)
    expect (detail(cy, key).reason else "").contains("would leave 56 alive")
    expect finish_test(cy, id, 18) fails e and e.message.contains("your own request DRY-1")
    finish_test(cast.curator, id, 18)
    expect stage(cast, key) is :ready and packet_of(cast).left_after(110) == 63
    expect story(cast, key).last()
      == "Greenhouse step no longer needed. The germination test of Jan 9, 2027 came in at 90%."
  })
}

test "a result is dated by the vault's zone, and outranks an earlier entry of the same day" {
  play_at("2027-01-09T12:00:00Z", "VLT-13", cast => {
    id = start_test(cast.curator, 20)
    record_test(cast, sprouted: 30, on: "2027-01-10")
    finish_test(cast.curator, id, 19)
    expect results(cast)[..2] == ["2027-01-10 19/20", "2027-01-10 30/50"]
    expect packet_of(cast).germination.percent() == 95
  })
}

// ## Through the page

test "a curator starts and finishes a test on a line's page, and everyone sees it" with test_tabs {
  play_on_9_january(cast => {
    _ = promised(cast, 100)
    tab = cast.curator.open_tab("/lines/HV-1")
    tab.click("Start a test of HV-1")
    expect tab.has_text(css(".test-hint"), "A test takes 10 to 50 seeds")
    tab.type("Seeds taken from the packet", "51")
    tab.click("Start the test")
    expect tab.is_visible(
      "A test takes 10 to 50 seeds, which is at most half of the unpromised ones."
    )
    tab.type("Seeds taken from the packet", "50")
    tab.set_network(each(:ok, :lost_reply(1)))
    tab.click("Start the test")
    wait(45s)
    expect gauge_figures(tab) == ["150", "120", "100", "60", "40"]
    expect tab.texts(css(".test-buttons button")) == ["Finish the test", "Abandon"]

    onlooker = cast.rival.open_tab("/lines/HV-1", browser: "oda")
    expect onlooker.has_text(
      css(".under-way"),
      "A test of 50 seeds has been under way since Jan 9, 2027.",
    )
    expect onlooker.count(css(".test-buttons")) == 0

    tab.click("Finish the test of HV-1")
    tab.type("Seeds sprouted, of 50", "51")
    tab.click("Record the result")
    expect tab.is_visible("More seeds can't sprout than were sown.")
    tab.type("Seeds sprouted, of 50", "45")
    tab.click("Record the result")
    expect gauge_figures(tab) == ["150", "135", "100", "60", "45"]
    expect tab.texts(css(".testing p")) == ["Due for a test on Jan 9, 2032."]
  })
}

test "the page says why no test can be started, in place of the button" with test_tabs {
  play_on_9_january(cast => {
    seeds = each(181, 182)
    _ = promised(cast, seeds)
    tab = cast.curator.open_tab("/lines/HV-1")
    expect tab.is_visible("Start a test of HV-1") == (seeds == 181)
    expect tab.has_text(css(".test-buttons"), "No test can be started.") == (seeds == 182)
  })
}

test "a form that's left open while its test is replaced doesn't end the new one" with test_tabs {
  play_on_9_january(cast => {
    id = start_test(cast.curator, 20)
    tab = cast.curator.open_tab("/lines/HV-1")
    tab.click("Abandon the test of HV-1")
    tab.type("Why", "Dried out")
    abandon_test(cast.curator, id)
    _ = start_test(cast.curator, 20)
    wait(15s)
    tab.click("Abandon it")
    expect tab.is_visible(has_ended) and entries(cast)[0] == "cora: Took 20 seeds for a test, 160"
  })
}

test "no result is dated ahead, or offered, when the vault's clock has gone back" with test_tabs {
  play_on_9_january(cast => {
    id = start_test(cast.curator, 20)
    scenarios.move_clock(-13h)
    expect finish_test(cast.curator, id, 18) fails e
      and e.message.starts_with("A test can't be dated after today")
    tab = cast.curator.open_tab("/lines/HV-1")
    expect tab.is_visible("Finish it from Jan 9, 2027")
      and not tab.is_visible("Finish the test of HV-1")
  })
}
