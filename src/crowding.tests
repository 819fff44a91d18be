// Any researcher can make as many requests as they like, so no screen may slow to a halt on them.
import tasks
import server/backend { fake_user }
import ./reading
import ./request { Request }
import ./state { asked, save, stocked }

test "thousands of requests for one line don't stall the console" {
  var db = stocked()
  db.labs.put("DRY", "Drought")
  for number in 1..=8_000 { save(edit db, asked(), number: number) }
  limits = tasks.Limits { cpu: :total(3s) }
  expect tasks.isolated(limits: limits, () => reading.open_requests(fake_user("hana"), db).size)
    == 8_000
}

test "old requests with long purposes don't use up the console's memory" {
  var db = stocked()
  db.labs.put("DRY", "Drought")
  wordy = Request { ..asked(), purpose: "𝄞".repeat(1_000), status: :withdrawn }
  for number in 1..=8_000 { save(edit db, wordy, number: number) }
  limits = tasks.Limits { memory: 16 << 20 }
  expect tasks.isolated(limits: limits, () => reading.open_requests(fake_user("hana"), db).size)
    == 0
}
