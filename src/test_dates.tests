// No germination test may be dated after today in the vault's time zone.
import test_tabs
import server/scenarios
import ./curation
import ./grow_outs
import ./lines { TestResult, new_line, tested }
import ./vault { Cast, detail, play_at, promised, record_test, stage }

with scenarios

test "a good test that's misdated tomorrow can't hide today's poor result" {
  play_at("2027-01-09T12:00:00Z", "UTC", cast => {
    key = promised(cast, 100)
    expect stage(cast, key) is :ready
    expect record_test(cast, sprouted: 45, on: "2027-01-10") fails e and e.kind is :invalid
    record_test(cast, sprouted: 25, on: "2027-01-09")
    expect stage(cast, key) is :greenhouse
    expect (detail(cast.researcher, key).reason else "").contains("would leave 50 alive")
  })
}

test "a vault that's 13 hours ahead is a day ahead at noon UTC, and its refusal says so" {
  play_at("2027-01-09T12:00:00Z", "VLT-13", cast => {
    record_test(cast, sprouted: 45, on: "2027-01-10")
    expect record_test(cast, sprouted: 45, on: "2027-01-11") fails e
      and e.message == "A test can't be dated after today, which is Jan 10, 2027 in the vault."
  })
}

test "a form offers the vault's today, even on a screen that was opened yesterday" with test_tabs {
  play_at("2027-01-09T10:55:00Z", "VLT-13", cast => {
    tab = cast.curator.open_tab("/lines/HV-1")
    tab.click("Record a test done elsewhere")
    expect tab.value("Tested on") == "2027-01-09"
    tab.click("Cancel")

    // It's still the 9th in the browser's zone.
    scenarios.wait(6m)
    tab.click("Record a test done elsewhere")
    expect tab.value("Tested on") == "2027-01-10"
  })
}

type Form = new_line | retest | stocking

fn enter(cast: Cast, form: Form, result: TestResult) {
  match form {
    :new_line => _ = cast.curator.send(Server.lines.add(new_line("HV-2"), result))
    :retest => _ = cast.curator.send(Server.curation.record_test("HV-1", result))
    :stocking => cast.curator.send(Server.grow_outs.stock(1, 90, result))
  }
}

// The zones go by quarters of an hour, from 12 hours behind UTC to 14 ahead.
test "in any zone and at any hour, each form takes a test of today's, and none of tomorrow's" (
  zone_choice: u16,
  time_choice: u16,
) {
  set_time_limit(120s)
  (ahead, minute) = (Int(zone_choice) % 105 * 15 - 720, Int(time_choice) % 96 * 15)
  zone = "VLT{if ahead > 0 { "-" } else { "+" }}{ahead.abs() / 60}:{(ahead.abs() % 60).zero_pad(2)}"
  day = 15 + (minute + ahead).floor_div(1_440)
  play_at("2027-01-15T{(minute / 60).zero_pad(2)}:{(minute % 60).zero_pad(2)}:00Z", zone, cast => {
    cast.manager.send(Server.grow_outs.rescue("HV-1", "North", 1))
    cast.manager.send(Server.grow_outs.sow(1, 10))
    cast.manager.send(Server.grow_outs.harvest(1, 90))
    for form in Form.all {
      expect enter(cast, form, tested(45, on: "2027-01-{day + 1}")) fails e and e.kind is :invalid
      enter(cast, form, tested(45, on: "2027-01-{day}"))
    }
  })
}
