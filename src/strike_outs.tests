import tasks
import test_tabs { css }
import server/scenarios { TestClient }
import ./curation
import ./lines { gauge_figures, tested }
import ./people { invited }
import ./request { Key }
import ./vault {
  Cast, add_line, booked, detail, entries, finish_test, grow, latest_entry, packet_of,
  play_on_9_january, promised, promised_to, reason, record_test, rescue, stage, start_test, stock,
  story, strike_out,
}

with scenarios, test_tabs

const not_the_latest = "That test is no longer the line's latest."

const only_test =
  "A line's only remaining test can't be struck out. If it's wrong, record the right one first."

// Returns the curator whose request for 100 a poor result in December has sent to the greenhouse.
fn curator_with_a_dip(cast: Cast) -> TestClient {
  record_test(cast, sprouted: 45, on: "2026-11-01")
  record_test(cast, sprouted: 20, on: "2026-12-01")
  (cy, _) = invited("cy", :curator, lab: "DRY")
  _ = promised_to(cast, cy, 100)
  cy
}

test "only a curator strikes out a test, and not to end their own dip, and of two at once just one" {
  play_on_9_january(cast => {
    cy = curator_with_a_dip(cast)
    key: Key = ("DRY", 1)
    expect stage(cast, key) is :greenhouse
    expect strike_out(cy) fails e and e.message.contains("your own request DRY-1")
    for other in [cast.manager, cast.head, cast.researcher, cast.admin] {
      expect strike_out(other) fails e and e.message == "Only a curator can do that."
    }

    (curators, earlier) = ([cast.curator, invited("cleo", :curator).0], entries(cast))
    striking = Server.curation.strike_out("HV-1", latest_entry(cy), "Dried out")
    replies = tasks.map_index(2, i => curators[i].post_call(striking))
    expect replies.count(reply => reply.status() < 300) == 1
    expect replies.any(reply => reply.contains(not_the_latest))
    expect "{packet_of(cast).germination.tested_on}" == "2026-11-01"
    expect packet_of(cast).alive() == 180 and stage(cast, key) is :ready
    striker = if replies[0].status() < 300 { "cora" } else { "cleo" }
    expect entries(cast)
      == [
        "{striker}: Struck out the test of Dec 1, 2026, in which 20 of 50 sprouted: Dried out, 200",
      ] + earlier
    expect story(cast, key).last()
      == "Greenhouse step no longer needed. A later test was struck out. The germination test of Nov 1, 2026 came in at 90%."
  })
}

test "just the latest test is struck out, even among twins, and never the only one that's left" {
  play_on_9_january(cast => {
    expect strike_out(cast.curator) fails e and e.message == only_test
    for _ in 0..2 { record_test(cast, sprouted: 20, on: "2026-12-01") }
    for entry in [-1, 0, 1, 3] {
      expect cast.curator.send(Server.curation.strike_out("HV-1", entry, "No")) fails e
        and e.message == not_the_latest
    }

    strike_out(cast.curator)
    expect latest_entry(cast.rival) == 1 and packet_of(cast).alive() == 80
    strike_out(cast.curator)
    expect strike_out(cast.curator) fails e and e.message == only_test

    // A struck test doesn't outrank one that's entered afterward.
    record_test(cast, sprouted: 45, on: "2026-07-01")
    expect packet_of(cast).alive() == 180
  })
}

test "a harvest's test and the vault's own are struck out too, while another goes on" {
  play_on_9_january(cast => {
    rescue(cast)
    grow(cast, 1, sown: 10, harvested: 90)
    stock(cast, 1, 90, tested(30, on: "2027-01-02"))
    finish_test(cast.curator, start_test(cast.curator, 20), 10)
    id = start_test(cast.curator, 20)
    for percent in [60, 80] {
      strike_out(cast.curator)
      expect packet_of(cast).germination.percent() == percent and packet_of(cast).counted == 240
    }

    finish_test(cast.curator, id, 19)
    expect packet_of(cast).germination.percent() == 95
  })
}

test "the test that takes over can hold a request, and striking that out too releases it" {
  play_on_9_january(cast => {
    record_test(cast, sprouted: 5, on: "2026-11-01")
    record_test(cast, sprouted: 40, on: "2026-12-01")
    key = booked(cast, 150)
    strike_out(cast.curator)
    named = "A later test was struck out. The germination test of Nov 1, 2026 came in at 10%,"
    expect stage(cast, key) is :held
    expect (story(cast, key).last() else "").starts_with("Put on hold. {named}")
    expect reason(cast, key).starts_with(named)

    strike_out(cast.curator)
    expect stage(cast, key) is :ready
    expect (story(cast, key).last() else "").starts_with(
      "No longer on hold. A later test was struck"
    )
  })
}

// ## Through the page

test "a test that was dated today by mistake is struck out, and the real ones count" {
  play_on_9_january(cast => {
    add_line(cast, "HV-2", tested(45, on: "2027-01-09"))
    tab = cast.curator.open_tab("/lines/HV-2")
    expect not tab.is_visible("Strike out the latest test")
    for result in [tested(45, on: "1987-03-01"), tested(10, on: "2026-12-01")] {
      expect not cast.curator.send(Server.curation.record_test("HV-2", result))
    }

    key = promised(cast, 100, code: "HV-2")
    expect stage(cast, key) is :ready
    tab.reload()
    tab.click("Strike out the latest test")
    expect tab.has_text(css("dialog"), "Every greenhouse manager can read the reason")
    tab.type("Why", "It was from 1987")
    tab.click("Strike it out")
    expect gauge_figures(tab) == ["200", "40", "100", "60", "20"]
    expect tab.texts(css(".testing .due")) == ["Due for a test on Dec 1, 2028."]
    expect tab.texts(css(".ledger .prose"))[0]
      == "Struck out the test of Jan 9, 2027, in which 45 of 50 sprouted: It was from 1987"
    expect tab.texts(css(".ledger small"))[0].starts_with("cora")
    expect stage(cast, key) is :greenhouse
    expect detail(cast.researcher, key).reason
      == "A later test was struck out. The germination test of Dec 1, 2026 came in at 20%, so this request would leave 20 alive, under the reserve of 60."

    scenarios.kill()
    scenarios.start([])
    onlooker = cast.rival.open_tab("/lines/HV-2", browser: "oda")
    expect onlooker.texts(css(".tests .figure")) == ["90%", "20%", "90%"]
    expect onlooker.texts(css(".tests li:nth-child(1) .badge")) == ["Struck out"]
    expect onlooker.texts(css(".tests .badge")) == ["Struck out", "Latest"]
    expect not onlooker.is_visible("Strike out the latest test")

    tab.reload()
    tab.click("Strike out the latest test")
    tab.type("Why", "Another line's")
    tab.click("Strike it out")
    expect gauge_figures(tab)[..2] == ["200", "180"] and stage(cast, key) is :awaiting_test
    expect tab.texts(css(".tests .badge")) == ["Struck out", "Struck out", "Latest"]
    expect not tab.is_visible("Strike out the latest test")
  })
}

test "a curator is told why they can't strike a test out, in place of the button" {
  play_on_9_january(cast => {
    tab = cast.curator.open_tab("/lines/HV-1", browser: "cora")
    expect tab.texts(css(".strike-out > *")) == [only_test]
    expect curator_with_a_dip(cast).open_tab("/lines/HV-1").texts(css(".strike-out > *")) == [
      "That would take your own request DRY-1 out of the reserve, so another curator has to do it.",
    ]

    tab.reload()
    expect tab.texts(css(".strike-out button")) == ["Strike out the latest test"]
    expect cast.manager.open_tab("/lines/HV-1", browser: "gus").count(css(".strike-out")) == 0
  })
}

test "a form that was opened for one test never strikes out another" {
  play_on_9_january(cast => {
    for _ in 0..2 { record_test(cast, sprouted: 20, on: "2026-12-01") }
    tab = cast.curator.open_tab("/lines/HV-1")
    tab.click("Strike out the latest test")
    tab.type("Why", "Entered twice")
    if each(true, false) {
      strike_out(cast.curator)
    } else {
      record_test(cast, sprouted: 45, on: "2027-01-09")
    }

    earlier = entries(cast)
    test_tabs.wait(15s)
    expect tab.has_text(css(".struck-test"), "Dec 1, 2026, in which 20 of 50 sprouted")
    tab.click("Strike it out")
    expect tab.is_visible(not_the_latest) and entries(cast) == earlier
  })
}

test "one test is struck out, whatever the network does" {
  play_on_9_january(cast => {
    for _ in 0..2 { record_test(cast, sprouted: 20, on: "2026-12-01") }
    tab = cast.curator.open_tab("/lines/HV-1")
    tab.click("Strike out the latest test")
    tab.type("Why", "Entered twice")
    tab.set_network(each(:lost_request(1), :lost_reply(1)))
    tab.click("Strike it out")
    test_tabs.wait(45s)
    expect tab.texts(css(".tests .badge")) == ["Struck out", "Latest"]
      and tab.count(css("dialog")) == 0
  })
}
