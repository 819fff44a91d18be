import test_tabs { css }
import server/scenarios
import ./curation
import ./lines { gauge_figures, tested }
import ./vault { add_line, detail, play_on_9_january, promised, stage }

with scenarios, test_tabs

test "a test that was dated today by mistake is struck out, and the real ones count" {
  play_on_9_january(cast => {
    add_line(cast, "HV-2", tested(45, on: "2027-01-09"))
    tab = cast.curator.open_tab("/lines/HV-2")
    expect not tab.is_visible("Strike out the latest test")
    for result in [tested(45, on: "1987-03-01"), tested(10, on: "2026-12-01")] {
      expect not cast.curator.send(Server.curation.record_test("HV-2", result))
    }

    key = promised(cast, 100, code: "HV-2")
    expect stage(cast, key) is :ready
    tab.reload()
    tab.click("Strike out the latest test")
    expect tab.has_text(css("dialog"), "Every greenhouse manager can read the reason")
    tab.type("Why", "It was from 1987")
    tab.click("Strike it out")
    expect gauge_figures(tab) == ["200", "40", "100", "60", "20"]
    expect tab.texts(css(".testing .due")) == ["Due for a test on Dec 1, 2028."]
    expect tab.texts(css(".ledger .prose"))[0]
      == "Struck out the test of Jan 9, 2027, in which 45 of 50 sprouted: It was from 1987"
    expect tab.texts(css(".ledger small"))[0].starts_with("cora")
    expect stage(cast, key) is :greenhouse
    expect detail(cast.researcher, key).reason
      == "A later test was struck out. The germination test of Dec 1, 2026 came in at 20%, so this request would leave 20 alive, under the reserve of 60."

    scenarios.kill()
    scenarios.start([])
    onlooker = cast.rival.open_tab("/lines/HV-2", browser: "oda")
    expect onlooker.texts(css(".tests .figure")) == ["90%", "20%", "90%"]
    expect onlooker.texts(css(".tests li:nth-child(1) .badge")) == ["Struck out"]
    expect onlooker.texts(css(".tests .badge")) == ["Struck out", "Latest"]
    expect not onlooker.is_visible("Strike out the latest test")

    tab.reload()
    tab.click("Strike out the latest test")
    tab.type("Why", "Another line's")
    tab.click("Strike it out")
    expect gauge_figures(tab)[..2] == ["200", "180"] and stage(cast, key) is :awaiting_test
    expect tab.texts(css(".tests .badge")) == ["Struck out", "Struck out", "Latest"]
    expect not tab.is_visible("Strike out the latest test")
  })
}
