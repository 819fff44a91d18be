// A line falls due for another germination test.
import test_tabs { css }
import server/scenarios { wait }
import ./curation
import ./lines { tested }
import ./reading
import ./rows { Code }
import ./shipping
import ./test_results { TestResult }
import ./testing
import ./vault {
  add_line, book, detail, play_at, play_on_9_january, promised, seen, ship, stage, start_test,
  story,
}

with scenarios, test_tabs

test "everyone sees a line's due date on its page" {
  play_on_9_january(cast => {
    add_line(cast, "LEAP", tested(40, on: "2024-02-29"))
    tab = each(cast.rival, cast.manager, cast.admin).open_tab("/lines/HV-1")
    expect tab.texts(css(".due")) == ["Due for a test on Jun 1, 2028."]
    tab.visit("/lines/LEAP")
    expect tab.has_text(css(".due"), "Due for a test since Mar 1, 2026.")
  })
}

test "the list of lines sorts by due date, and marks those that have come" {
  play_on_9_january(cast => {
    add_line(cast, "A", tested(45, on: "2024-04-02"))
    add_line(cast, "B", tested(40, on: "2025-01-10"))
    add_line(cast, "C", tested(40, on: "2025-01-09"))
    tab = cast.rival.open_tab("/lines")
    earliest_first: List<Text> = [
      "Jan 9, 2027 (due now)",
      "Jan 10, 2027",
      "Jun 1, 2028",
      "Apr 2, 2029",
    ]
    expect tab.texts(css(".due-date")) == earliest_first
    tab.click("Test due")
    expect tab.texts(css(".due-date")) == earliest_first.reversed()
  })
}

const no_shipping = "Nothing ships from this line while it's waiting for a test."

// That's ten minutes before the vault's midnight, in a zone ahead of UTC and in one behind it.
test "at the vault's midnight, ready requests come to wait for a test, and keep their approvals" {
  (moment, zone) = each(("2027-01-09T10:50:00Z", "VLT-13"), ("2027-01-10T10:50:00Z", "VLT+11"))
  play_at(moment, zone, cast => {
    add_line(cast, "GOOD", TestResult { ..tested(17, on: "2022-01-10"), sown: 20 })
    add_line(cast, "POOR", tested(42, on: "2025-01-10"))
    keys = [promised(cast, 20, code: "GOOD"), promised(cast, 20, code: "POOR")]
    shipments = keys.map(key => Server.shipping.ship(seen(cast.curator, key)))
    tab = cast.curator.open_tab("/requests/DRY/1")
    wait(9m)
    expect keys.all(key => stage(cast, key) is :ready) and tab.is_visible("Ship 20 seeds")

    wait(2m)
    for i, key in keys {
      expect stage(cast, key) is :awaiting_test and story(cast, key).size == 3
      expect cast.curator.send(shipments[i]) fails e and e.message == no_shipping
      expect ship(cast.curator, key) fails e and e.message == no_shipping
    }

    expect tab.is_visible("Waiting for a test") and tab.is_visible("Due since Jan 10, 2027")
    expect tab.texts(css(".steps small")) == ["hana", "cora", ""]
    expect tab.texts(css(".actions button")) == ["Decline"]
  })
}

test "a due line's request takes every step, and then is nobody's turn until there's a test" {
  play_on_9_january(cast => {
    add_line(cast, "OLD", tested(40, on: "1987-05-04"))
    key = promised(cast, 150, code: "OLD")
    expect stage(cast, key) is :greenhouse and detail(cast.head, key).summary.wait is none
    book(cast.manager, key)

    for reader in [cast.researcher, cast.head, cast.curator, cast.manager] {
      expect not reader.send(Server.reading.open_requests())[0].is_your_turn
      expect reader.send(Server.reading.next_people("DRY", 1)) is none
      tab = reader.open_tab("/")
      for path in ["/", "/requests", "/requests/DRY/1", "/lines/OLD"] {
        tab.visit(path)
        expect tab.texts(css(".stage")) == ["Waiting for a test"]
        expect tab.texts(css(".wait")) == ["Due since May 4, 1989"]
      }
    }

    // The first of these is the latest, but has fallen due itself.
    _ = cast.curator.send(Server.curation.record_test("OLD", tested(40, on: "2025-01-09")))
    expect detail(cast.head, key).summary.wait == "Due since Jan 9, 2027"
    _ = cast.curator.send(Server.curation.record_test("OLD", tested(40, on: "2025-01-10")))
    ship(cast.curator, key)
  })
}

// ## The curator's list

test "the Testing screen has the tests under way, and then the lines that are due within 90 days" {
  play_on_9_january(cast => {
    tab = cast.curator.open_tab("/testing")
    expect tab.is_visible("No test is under way, and none is due.")
    for (code, on) in [
      ("A", "2018-03-01"), ("B", "2024-03-01"), ("C", "2025-04-09"), ("D", "2025-04-10"),
      ("E", "2020-01-01"),
    ] {
      add_line(cast, code, tested(40, on: on))
    }

    _ = (promised(cast, 20, code: "B"), start_test(cast.curator, 30, code: "E"))
    tab.click("Console")
    expect tab.texts(css(".due-count dd")) == ["2"]
    tab.click("Testing")
    expect tab.texts(css("tbody .code")) == ["E", "B", "A", "C"]
    expect tab.texts(css("tbody .badge")) == ["Under way", "Due", "Due", "Due soon"]
    expect tab.texts(css(".started")) == ["30 seeds, since Jan 9, 2027"]

    tab.click("Start a test of A")
    tab.type("Seeds taken from the packet", "20")
    tab.click("Start the test")
    expect tab.texts(css("tbody .code")) == ["A", "E", "B", "C"]
    tab.click("Abandon the test of E")
    tab.type("Why", "Mold")
    tab.click("Abandon it")
    expect tab.texts(css("tbody .code")) == ["A", "B", "E", "C"]
    tab.click("Finish the test of A")
    tab.type("Seeds sprouted, of 20", "17")
    tab.click("Record the result")
    expect tab.texts(css("tbody .code")) == ["B", "E", "C"] and tab.count(css("dialog")) == 0
  })
}

test "the oldest test comes first, and a promise goes ahead of a line that's due sooner" {
  play_on_9_january(cast => {
    for (code, on) in [
      ("LATE", "2025-03-01"), ("B", "2020-01-01"), ("A", "2020-01-01"), ("C", "2020-01-01"),
    ] {
      add_line(cast, code, tested(40, on: on))
    }

    _ = (
      promised(cast, 20, code: "LATE"),
      vault.ask(cast.rival, 20, code: "B"),
      start_test(cast.curator, 10),
    )
    wait(24h)
    _ = start_test(cast.curator, 10, code: "C")
    expect cast.curator.send(Server.testing.agenda(1, 25)).rows.map(it => it.code)
      == ["HV-1", "C", "LATE", "A", "B"]
  })
}

test "the Testing screen is paged, and a page that has emptied gives way to the last one" {
  play_on_9_january(cast => {
    for number in 10..36 {
      add_line(cast, Code.of("L{number}") else panic("that's a code"), tested(40, on: "2020-01-01"))
    }

    tab = cast.curator.open_tab("/testing")
    expect tab.count(css("tbody .code")) == 25
    tab.click("Next page")
    expect tab.texts(css("tbody .code")) == ["L35"]
    for (page, size, rows) in [(2, 13, 13), (Int.max_value(), 5, 1), (2, Int.max_value(), 26)] {
      expect cast.curator.send(Server.testing.agenda(page, size)).rows.size == rows
    }

    _ = cast.curator.send(Server.curation.record_test("L10", tested(40, on: "2027-01-09")))
    wait(15s)
    expect tab.count(css("tbody .code")) == 25
    tab.visit("/testing?page=-1&page_size=0")
    expect tab.texts(css("tbody .code"))[0] == "L11"
  })
}

test "an open form stays with its line as the rows move, and reports back if its row goes" {
  play_on_9_january(cast => {
    add_line(cast, "A", tested(40, on: "2020-01-01"))
    _ = start_test(cast.curator, 20)
    wait(24h)
    vault.record_test(cast, sprouted: 45, on: "2027-01-10")
    add_line(cast, "B", tested(40, on: "2020-01-01"))
    tab = cast.curator.open_tab("/testing")
    tab.click("Start a test of A")
    tab.type("Seeds taken from the packet", "30")
    _ = start_test(cast.curator, 10, code: "B")
    wait(15s)
    tab.click("Start the test")
    expect tab.texts(css("tbody .code")) == ["HV-1", "A", "B"]
    expect tab.texts(css(".started"))[1] == "30 seeds, since Jan 10, 2027"

    tab.click("Finish the test of HV-1")
    tab.type("Seeds sprouted, of 20", "17")
    tab.click("Record the result")
    expect tab.texts(css("tbody .code")) == ["A", "B"]
    expect tab.is_visible("That test is on record, but the gauge goes by a later one.")
  })
}

test "only a curator gets the Testing screen, or its count" {
  play_on_9_january(cast => {
    other = each(cast.researcher, cast.head, cast.manager, cast.admin)
    expect other.send(Server.testing.agenda(1, 25)) fails e and e.kind is :forbidden
    tab = other.open_tab("/")
    expect not tab.is_visible("Testing") and tab.count(css(".due-count")) == 0
    tab.visit("/testing")
    expect tab.is_visible("Only a curator can do that.")
  })
}
