fn packet(counted: Count, sown: Seeds, sprouted: Count, promised: Count = 0) -> Packet {
  tested_on = time.Date { year: 2027, month: 1, day: 1 }
  Packet { counted, promised, germination: Germination { tested_on, sown, sprouted }, reserve: 50 }
}

test "living seeds are rounded down" {
  expect packet(200, 50, 40).alive() == 160
  expect packet(100, 3, 2).alive() == 66
  expect packet(100, 3, 2).germination.percent() == 66
  expect packet(100, 50, 0).alive() == 0
}

test "leaving exactly the reserve, or exactly the last seeds, doesn't dip into them" {
  half_alive = packet(200, 50, 25)
  expect half_alive.depth(100) is :ordinary
  expect half_alive.depth(101) is :into_reserve
  expect half_alive.depth(180) is :into_reserve
  expect half_alive.depth(181) is :into_last_seeds
  expect half_alive.depth(5_000) is :into_last_seeds
}

test "the spare seeds are the most that leave enough behind" (
  counted: u16,
  sprouted: u8,
  dead: u8,
  promised: u8,
) {
  sown = Int(sprouted) + dead + 1
  tried = packet(Int(counted) + promised, sown, sprouted, promised: promised)
  spare = tried.spare(50)
  expect spare == 0 or tried.left_after(promised + spare) >= 50
  expect tried.left_after(promised + spare + 1) < 50
}
