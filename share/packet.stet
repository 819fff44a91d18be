// The arithmetic of a seed packet. The server decides by it, and the page draws its gauges from it.
import time

// The last living seeds of a line are kept for regrowing it, and never go to a researcher.
pub const last_seeds = 10

// A germination test in the vault takes at least this many seeds.
pub const fewest_to_test = 10

// The curators are shown a line this long before it falls due for a test.
pub const days_of_notice = 90

// The upper limits are far beyond any real packet, and are there to catch a slip of the finger.
pub type Count = Int where 0 <= it <= 1_000_000, "Enter a number from 0 to 1,000,000."
pub type Seeds = Int where 1 <= it <= 1_000_000, "Enter a number from 1 to 1,000,000."

pub type Reserve = Int
  where last_seeds <= it <= 1_000_000, "Enter a reserve from 10 to 1,000,000 living seeds."

pub data Germination { tested_on: time.Date, sown: Seeds, sprouted: Count }
  where sprouted <= sown, "More seeds can't sprout than were sown."

// This rounds down, so that a packet never looks better than its test.
pub fn Germination.percent(self) -> Int { @sprouted * 100 / @sown }

// The first day on which a line is due for another test, if this is its latest.
pub fn Germination.due_on(self) -> time.Date {
  year = @tested_on.year + (if @percent() < 85 { 2 } else { 5 })
  (month, day) = (@tested_on.month, @tested_on.day)
  due = if month == 2 and day == 29 {
    time.Date.of(year, 3, 1)
  } else {
    time.Date.of(year, month, day)
  }

  due else panic("no test is dated thousands of years ahead")
}

pub fn Germination.is_due(self, today: time.Date) -> Bool { today >= @due_on() }

// `promised` is a part of `counted`, and `reserve` is a number of living seeds.
pub data Packet { counted: Count, promised: Count = 0, germination: Germination, reserve: Reserve }
  where promised <= counted

// How many of this many seeds are likely to be alive, rounded down.
pub fn Packet.living(self, seeds: Int) -> Int {
  // The rules and the code both call this, so only these claims would notice a mistake in it.
  claim result * @germination.sown <= max(seeds, 0) * @germination.sprouted
  claim (result + 1) * @germination.sown > max(seeds, 0) * @germination.sprouted

  max(seeds, 0) * @germination.sprouted / @germination.sown
}

pub fn Packet.alive(self) -> Int { @living(@counted) }

// How many living seeds are likely to be left once `taken` seeds have gone.
pub fn Packet.left_after(self, taken: Int) -> Int { @living(@counted - taken) }

// How far into a packet a withdrawal reaches.
pub type Depth = ordinary | into_reserve | into_last_seeds

pub fn Packet.depth(self, taken: Int) -> Depth {
  claim (result is :ordinary) == leaves(self, taken, @reserve)
  claim (result is :into_last_seeds) == not leaves(self, taken, 10)

  left = @left_after(taken)
  if left < last_seeds { return :into_last_seeds }
  if left < @reserve { :into_reserve } else { :ordinary }
}

// The most seeds that could still be promised, if `kept` living ones have to be left.
pub fn Packet.spare(self, kept: Reserve) -> Int {
  claim result == 0 or (result > 0 and leaves(self, @promised + result, kept))
  claim not leaves(self, @promised + result + 1, kept)

  if @germination.sprouted == 0 { return 0 }
  needed = (kept * @germination.sown).ceil_div(@germination.sprouted)
  max(@counted - @promised - needed, 0)
}

// One sowing takes at most half of the unpromised seeds, rounded up, in case its crop fails.
pub fn Packet.most_to_sow(self) -> Int {
  claim 2 * result - 1 <= @counted - @promised <= 2 * result

  (@counted - @promised).ceil_div(2)
}

// A test takes at most as many. None can be started if that's under `fewest_to_test`.
pub fn Packet.most_to_test(self) -> Int { @most_to_sow() }

// How many trays it takes to grow replacements for this many seeds.
pub fn trays_for(seeds: Int) -> Int {
  claim (result - 1) * 50 < seeds <= result * 50

  seeds.ceil_div(50)
}

// Whether at least `living` seeds are likely to be alive once `taken` have gone, with no rounding.
pub spec fn leaves(packet: Packet, taken: Int, living: Int) -> Bool {
  (packet.counted - taken) * packet.germination.sprouted >= living * packet.germination.sown
}

// The rules call `alive` and `left_after` too, so only this would notice a mistake in them.
pub proof fn living_seeds_are_the_tests_share(packet: Packet, taken: Size, living: Seeds) {
  claim (packet.alive() >= living) == leaves(packet, 0, living)
  claim (packet.left_after(taken) >= living) == leaves(packet, taken, living)
}
