// A line falls due for another germination test.
import test_tabs { css }
import server/scenarios { wait }
import ./curation
import ./lines { TestResult, tested }
import ./reading
import ./shipping
import ./vault {
  add_line, book, detail, play_at, play_on_9_january, promised, seen, ship, stage, story,
}

with scenarios, test_tabs

test "everyone sees a line's due date on its page" {
  play_on_9_january(cast => {
    add_line(cast, "LEAP", tested(40, on: "2024-02-29"))
    tab = each(cast.rival, cast.manager, cast.admin).open_tab("/lines/HV-1")
    expect tab.texts(css(".due")) == ["Due for a test on Jun 1, 2028."]
    tab.visit("/lines/LEAP")
    expect tab.has_text(css(".due"), "Due for a test since Mar 1, 2026.")
  })
}

test "the list of lines sorts by due date, and marks those that have come" {
  play_on_9_january(cast => {
    add_line(cast, "A", tested(45, on: "2024-04-02"))
    add_line(cast, "B", tested(40, on: "2025-01-10"))
    add_line(cast, "C", tested(40, on: "2025-01-09"))
    tab = cast.rival.open_tab("/lines")
    earliest_first: List<Text> = [
      "Jan 9, 2027 (due now)",
      "Jan 10, 2027",
      "Jun 1, 2028",
      "Apr 2, 2029",
    ]
    expect tab.texts(css(".due-date")) == earliest_first
    tab.click("Test due")
    expect tab.texts(css(".due-date")) == earliest_first.reversed()
  })
}

const no_shipping = "Nothing ships from this line while it's waiting for a test."

// That's ten minutes before the vault's midnight, in a zone ahead of UTC and in one behind it.
test "at the vault's midnight, ready requests come to wait for a test, and keep their approvals" {
  (moment, zone) = each(("2027-01-09T10:50:00Z", "VLT-13"), ("2027-01-10T10:50:00Z", "VLT+11"))
  play_at(moment, zone, cast => {
    add_line(cast, "GOOD", TestResult { ..tested(17, on: "2022-01-10"), sown: 20 })
    add_line(cast, "POOR", tested(42, on: "2025-01-10"))
    keys = [promised(cast, 20, code: "GOOD"), promised(cast, 20, code: "POOR")]
    shipments = keys.map(key => Server.shipping.ship(seen(cast.curator, key)))
    tab = cast.curator.open_tab("/requests/DRY/1")
    wait(9m)
    expect keys.all(key => stage(cast, key) is :ready) and tab.is_visible("Ship 20 seeds")

    wait(2m)
    for i, key in keys {
      expect stage(cast, key) is :awaiting_test and story(cast, key).size == 3
      expect cast.curator.send(shipments[i]) fails e and e.message == no_shipping
      expect ship(cast.curator, key) fails e and e.message == no_shipping
    }

    expect tab.is_visible("Waiting for a test") and tab.is_visible("Due since Jan 10, 2027")
    expect tab.texts(css(".steps small")) == ["hana", "cora", ""]
    expect tab.texts(css(".actions button")) == ["Decline"]
  })
}

test "a due line's request takes every step, and then is nobody's turn until there's a test" {
  play_on_9_january(cast => {
    add_line(cast, "OLD", tested(40, on: "1987-05-04"))
    key = promised(cast, 150, code: "OLD")
    expect stage(cast, key) is :greenhouse and detail(cast.head, key).summary.wait is none
    book(cast.manager, key)

    for reader in [cast.researcher, cast.head, cast.curator, cast.manager] {
      expect not reader.send(Server.reading.open_requests())[0].is_your_turn
      expect reader.send(Server.reading.next_people("DRY", 1)) is none
      tab = reader.open_tab("/")
      for path in ["/", "/requests", "/requests/DRY/1", "/lines/OLD"] {
        tab.visit(path)
        expect tab.texts(css(".stage")) == ["Waiting for a test"]
        expect tab.texts(css(".wait")) == ["Due since May 4, 1989"]
      }
    }

    // The first of these is the latest, but has fallen due itself.
    _ = cast.curator.send(Server.curation.record_test("OLD", tested(40, on: "2025-01-09")))
    expect detail(cast.head, key).summary.wait == "Due since Jan 9, 2027"
    _ = cast.curator.send(Server.curation.record_test("OLD", tested(40, on: "2025-01-10")))
    ship(cast.curator, key)
  })
}
