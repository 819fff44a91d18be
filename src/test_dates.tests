// A germination test's date has to be typed, and can't be after today in the vault's time zone.
import test_tabs
import server/scenarios
import ./curation
import ./lines { new_line, tested }
import ./test_results { TestResult }
import ./vault { Cast, grow, play_at, promised, reason, record_test, rescue, stage, stock }

with scenarios

test "a good test that's misdated tomorrow can't hide today's poor result" {
  play_at("2027-01-09T12:00:00Z", "UTC", cast => {
    key = promised(cast, 100)
    expect stage(cast, key) is :ready
    expect record_test(cast, sprouted: 45, on: "2027-01-10") fails e and e.kind is :invalid
    record_test(cast, sprouted: 25, on: "2027-01-09")
    expect stage(cast, key) is :greenhouse
    expect reason(cast, key).contains("would leave 50 alive")
  })
}

test "a vault that's 13 hours ahead is a day ahead at noon UTC, and its refusal says so" {
  play_at("2027-01-09T12:00:00Z", "VLT-13", cast => {
    record_test(cast, sprouted: 45, on: "2027-01-10")
    expect record_test(cast, sprouted: 45, on: "2027-01-11") fails e
      and e.message == "A test can't be dated after today, which is Jan 10, 2027 in the vault."
  })
}

test "a new line's form has no date filled in, and isn't sent without one" with test_tabs {
  play_at("2027-01-09T12:00:00Z", "UTC", cast => {
    tab = cast.curator.open_tab("/lines")
    tab.click("Add a line")
    for (field, text) in [
      ("Code", "HV-2"),
      ("Name", "Bere"),
      ("Origin", "Orkney"),
      ("Seeds counted", "200"),
      ("Seeds sown", "50"),
      ("Seeds sprouted", "45"),
    ] {
      tab.type(field, text)
    }

    expect tab.value("Tested on") == ""
    tab.click("Add to the vault")
    expect cast.curator.send(Server.lines.list()).size == 1

    tab.type("Tested on", "1987-03-01")
    tab.click("Add to the vault")
    expect "{cast.curator.send(Server.lines.one("HV-2")).packet.germination.due_on()}"
      == "1992-03-01"
  })
}

type Form = new_line | retest | stocking

fn enter(cast: Cast, form: Form, result: TestResult) {
  match form {
    :new_line => _ = cast.curator.send(Server.lines.add(new_line("HV-2"), result))
    :retest => _ = cast.curator.send(Server.curation.record_test("HV-1", result))
    :stocking => stock(cast, 1, 90, result)
  }
}

// The zones go by quarters of an hour, from 12 hours behind UTC to 14 ahead.
test "in any zone and at any hour, each form takes a test of today's, and none of tomorrow's" (
  zone_choice: u16,
  time_choice: u16,
) {
  set_time_limit(120s)
  (ahead, minute) = (Int(zone_choice) % 105 * 15 - 720, Int(time_choice) % 96 * 15)
  zone = "VLT{if ahead > 0 { "-" } else { "+" }}{ahead.abs() / 60}:{(ahead.abs() % 60).zero_pad(2)}"
  day = 15 + (minute + ahead).floor_div(1_440)
  play_at("2027-01-15T{(minute / 60).zero_pad(2)}:{(minute % 60).zero_pad(2)}:00Z", zone, cast => {
    rescue(cast)
    grow(cast, 1, sown: 10, harvested: 90)
    for form in Form.all {
      expect enter(cast, form, tested(45, on: "2027-01-{day + 1}")) fails e and e.kind is :invalid
      enter(cast, form, tested(45, on: "2027-01-{day}"))
    }
  })
}
