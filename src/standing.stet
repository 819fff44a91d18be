// Where a request stands. This is worked out from the packet whenever it's needed, and never saved,
// so it can't fall behind a new germination result, or the calendar.
import time
import ../share/packet { Depth, Packet }
import ../share/wording { day }
import ./request { Key, Request }
import ./rows { Line }
import ./rule_terms

// The first three are the steps that a request waits at.
pub table Stage | title: Str            | is_open: Bool {
  lab_head      | "With the lab head"   | true
  curator       | "With the curator"    | true
  greenhouse    | "With the greenhouse" | true
  held          | "Held"                | true
  awaiting_test | "Waiting for a test"  | true
  ready         | "Ready to ship"       | true
  shipped       | "Shipped"             | false
  declined      | "Declined"            | false
  withdrawn     | "Withdrawn"           | false
}

// Why nothing ships from a line.
pub type Wait = due(since: time.Date) | testing(since: time.Date)

pub fn wait_on(line: Line, today: time.Date) -> Wait? {
  claim (result is none)
    == (line.running_test is none and not rule_terms.is_due(line.packet.germination, today))

  if line.running_test is some(running) { return :testing(running.started_on) }
  latest = line.packet.germination
  if latest.is_due(today) { :due(latest.due_on()) } else { none }
}

pub fn Wait.text(self) -> Text {
  match self {
    :due(since) => "Due since {day(since)}"
    :testing(since) => "Test started {day(since)}"
  }
}

// A request, with its line's packet and the number of seeds that are promised ahead of it.
pub data Case { key: Key, request: Request, packet: Packet, ahead: Size, wait: Wait? }

pub fn Case.left(self) -> Int { @packet.left_after(@ahead + @request.seeds) }

pub fn Case.depth(self) -> Depth { @packet.depth(@ahead + @request.seeds) }

pub fn Case.dips(self) -> Bool { @request.status is :open and @depth() is not :ordinary }

pub fn Case.stage(self) -> Stage {
  // A promised request with no bench space waits for the greenhouse just when it dips.
  claim if @request.status is :open
      and @request.approved_by is not none
      and @request.promise is not none
      and @request.booking is none {
    (result is :greenhouse)
      == ((@packet.counted - @ahead - @request.seeds) * @packet.germination.sprouted
        < @packet.reserve * @packet.germination.sown)
  }

  match @request.status {
    :shipped => :shipped
    :declined => :declined
    :withdrawn => :withdrawn
    :open if @request.approved_by is none => :lab_head
    :open if @request.promise is none => :curator
    :open if @dips() and @request.booking is none => :greenhouse
    :open if @depth() is :into_last_seeds => :held
    :open if @wait is not none => :awaiting_test
    :open => :ready
  }
}

// What someone's decision about a request depends on. Their screen may be out of date, so the page
// passes this back, and the decision is refused if any of it has changed. It counts the
// hand-overs in place of naming the requester, since a request can come back to the same person.
pub data Terms { lab: Text, number: Int, seeds: Int, stage: Stage, depth: Depth, hand_overs: Int }

pub fn Terms.key(self) -> Key { (@lab, @number) }

pub fn Case.terms(self) -> Terms {
  Terms {
    lab: @key.0,
    number: @key.1,
    seeds: @request.seeds,
    stage: @stage(),
    depth: @depth(),
    hand_overs: @request.hand_overs,
  }
}
