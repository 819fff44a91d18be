// Phrases that the server and the page both use.
import time
import zone
import ./packet { Packet, fewest_to_test }

pub fn seed_count(seeds: Int) -> Text { seeds.with_noun("seed", "seeds") }

pub fn tray_count(trays: Int) -> Text { trays.with_noun("tray", "trays") }

// Two lines may share a name.
pub fn line_label(name: Str, code: Str) -> Text { "{name} ({code})" }

// A request is known by its lab's code and its number there.
pub fn reference(key: (Text, Int)) -> Text { "{key.0}-{key.1}" }

pub fn day(date: time.Date) -> Text { zone.format("%b %-d, %Y", date.start_of_day()) }

// What a new test's form and its refusal both say.
pub fn test_range(packet: Packet) -> Text {
  most = packet.most_to_test()
  if most >= fewest_to_test {
    return "A test takes {fewest_to_test} to {most} seeds, which is at most half of the unpromised ones."
  }

  "No test can be started. It needs {fewest_to_test} seeds, and half of the unpromised ones is only {most}."
}
