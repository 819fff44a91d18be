// No germination test may be dated after today in the vault's time zone.
import time
import server/scenarios { checkpoint, move_clock }
import ./lines { tested }
import ./main
import ./vault { Cast, detail, promised, record_test, stage }

with scenarios

// The scene starts at this moment, with HV-1 tested the year before.
fn play_at(moment: Str, zone: Str, scene: fn(Cast)) {
  main.play_in_zone(zone, () => {
    start = time.parse(moment) else panic("not a moment")
    move_clock(Duration.from_ms(start.ms() - checkpoint().at))
    scene(vault.set_up(tested_on: "2026-06-01"))
  })
}

test "a good test that's misdated tomorrow can't hide today's poor result" {
  play_at("2027-01-09T12:00:00Z", "UTC", cast => {
    key = promised(cast, 100)
    expect stage(cast, key) is :ready
    expect record_test(cast, sprouted: 45, on: "2027-01-10") fails e and e.kind is :invalid
    record_test(cast, sprouted: 25, on: "2027-01-09")
    expect stage(cast, key) is :greenhouse
    expect (detail(cast.researcher, key).reason else "").contains("would leave 50 alive")
  })
}
