fn packet(counted: Count, sown: Seeds, sprouted: Count, promised: Count = 0) -> Packet {
  tested_on = time.Date { year: 2027, month: 1, day: 1 }
  Packet { counted, promised, germination: Germination { tested_on, sown, sprouted }, reserve: 50 }
}

test "living seeds are rounded down" {
  expect packet(200, 50, 40).alive() == 160
  expect packet(100, 3, 2).alive() == 66
  expect packet(100, 3, 2).germination.percent() == 66
  expect packet(100, 50, 0).alive() == 0
}

test "leaving exactly the reserve, or exactly the last seeds, doesn't dip into them" {
  half_alive = packet(200, 50, 25)
  expect half_alive.depth(100) is :ordinary
  expect half_alive.depth(101) is :into_reserve
  expect half_alive.depth(180) is :into_reserve
  expect half_alive.depth(181) is :into_last_seeds
  expect half_alive.depth(5_000) is :into_last_seeds
}

test "the spare seeds are the most that leave enough behind" (
  counted: u16,
  sprouted: u8,
  dead: u8,
  promised: u8,
) {
  sown = Int(sprouted) + dead + 1
  tried = packet(Int(counted) + promised, sown, sprouted, promised: promised)
  spare = tried.spare(50)
  expect spare == 0 or tried.left_after(promised + spare) >= 50
  expect tried.left_after(promised + spare + 1) < 50
}

fn due_on(tested_on: Str, sown: Seeds, sprouted: Count) -> Text {
  date = time.Date.parse(tested_on) else panic("not a date")
  "{Germination { tested_on: date, sown, sprouted }.due_on()}"
}

test "a test falls due after five years, or after two if under 85% sprouted" {
  expect due_on("2022-01-10", 20, 17) == "2027-01-10"
  expect due_on("2025-01-10", 50, 42) == "2027-01-10"
  expect due_on("2025-12-31", 1_000, 849) == "2027-12-31"
}

test "one of 29 February falls due on 1 March, and no other moves for a leap year" {
  expect due_on("2024-02-29", 50, 40) == "2026-03-01"
  expect due_on("2024-02-29", 50, 50) == "2029-03-01"
  expect due_on("2026-02-28", 50, 40) == "2028-02-28"
  expect due_on("2026-03-01", 50, 40) == "2028-03-01"
}
