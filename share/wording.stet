// Phrases that the server and the page both use.
import time
import zone

pub fn seed_count(seeds: Int) -> Text { seeds.with_noun("seed", "seeds") }

pub fn tray_count(trays: Int) -> Text { trays.with_noun("tray", "trays") }

pub fn day(date: time.Date) -> Text { zone.format("%b %-d, %Y", date.start_of_day()) }
