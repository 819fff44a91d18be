// The rows that the server saves. A form shows the message that follows each `where`.
import time
import ../share/packet { Count, Germination, Packet, Reserve, Seeds }

pub type Name = Text
  where not it.is_blank() and it.char_count() <= 100, "Enter a name of up to 100 characters."

pub type Remark = Text where it.char_count() <= 1_000, "Keep this to 1,000 characters."

pub type Reason = Text
  where not it.is_blank() and it.char_count() <= 1_000, "Write this out, in up to 1,000 characters."

// Codes appear in addresses, and only capitals are allowed so that no two differ just by case.
pub type Code = Text
  where 1 <= it.size <= 12 and it.bytes.all(byte => byte is 'A'..='Z' | '0'..='9' | '-'),
    "Use up to 12 capital letters, digits and hyphens."

// A germination test whose seeds have left the packet, and which has no result yet. `id` tells it
// from an earlier one of the same size on the same day.
pub data RunningTest { id: Text, seeds: Seeds, started_on: time.Date }

// A barley line, all of whose seed is in one packet.
pub data Line {
  name: Name,
  origin: Name,
  traits: Remark,
  packet: Packet,
  promises_made: Int = 0,
  running_test: RunningTest? = none,
}

pub type PacketChange =
  | added(Germination)
  | tested(Germination)
  | recounted(was: Count, why: Reason)
  | reserve_changed(was: Reserve, now: Reserve)
  | shipped(Seeds)
  | sown(Seeds)
  | restocked(seeds: Seeds, germination: Germination)  // only saved by an earlier release
  | test_started(Seeds)
  | test_finished(Germination)
  | test_abandoned(why: Reason)
  | test_struck_out(entry: Int, germination: Germination, why: Reason)  // `entry` is its position.
  | harvest_stocked(seeds: Seeds, germination: Germination, harvested: Seeds)
  | harvest_given_up(harvested: Seeds, why: Reason)

// An entry in a packet's ledger. `counted` is the count after the change.
pub data Entry { at: Moment, by: Text, change: PacketChange, counted: Count }

pub type Trays = Int where 1 <= it <= 500, "Enter a number from 1 to 500."

pub data Bench { trays: Trays, committed: Size = 0 } where committed <= trays

pub type Growth =
  | booked
  | sown(Seeds)
  | harvested(Seeds)
  | stocked(Seeds)
  | canceled  // Its request was changed or ended before it was sown.
  | given_up(why: Reason)

pub fn Growth.is_over(self) -> Bool { self is :stocked(_) | :canceled | :given_up(_) }

// The number that was harvested, and the account that stocked it or gave it up.
pub data EndedHarvest { seeds: Seeds, by: Text }

// Some trays of one line, which are grown to replace its seed. `request` is the one that they were
// committed for, and `since` is when `growth` last changed.
pub data GrowOut {
  line: Text,
  bench: Text,
  trays: Trays,
  request: (Text, Int)?,
  since: Moment,
  growth: Growth = :booked,
  ended_harvest: EndedHarvest? = none,  // An earlier release saved none.
}

pub fn GrowOut.trays_held(self) -> Int {
  if @growth is :booked | :sown(_) { @trays } else { 0 }
}

// The next deed in the sample's story, while that's loading.
pub data Cue { due: Moment }
