// A line falls due for another germination test.
import test_tabs { css }
import server/scenarios
import ./lines { tested }
import ./vault { add_line, play_on_9_january }

with scenarios, test_tabs

test "everyone sees a line's due date on its page" {
  play_on_9_january(cast => {
    add_line(cast, "LEAP", tested(40, on: "2024-02-29"))
    tab = each(cast.rival, cast.manager, cast.admin).open_tab("/lines/HV-1")
    expect tab.texts(css(".due")) == ["Due for a test on Jun 1, 2028."]
    tab.visit("/lines/LEAP")
    expect tab.has_text(css(".due"), "Due for a test since Mar 1, 2026.")
  })
}

test "the list of lines sorts by due date, and marks those that have come" {
  play_on_9_january(cast => {
    add_line(cast, "A", tested(45, on: "2024-04-02"))
    add_line(cast, "B", tested(40, on: "2025-01-10"))
    add_line(cast, "C", tested(40, on: "2025-01-09"))
    tab = cast.rival.open_tab("/lines")
    earliest_first: List<Text> = [
      "Jan 9, 2027 (due now)",
      "Jan 10, 2027",
      "Jun 1, 2028",
      "Apr 2, 2029",
    ]
    expect tab.texts(css(".due-date")) == earliest_first
    tab.click("Test due")
    expect tab.texts(css(".due-date")) == earliest_first.reversed()
  })
}
