// Growing a line's replacements, from booking the trays to taking the harvest into stock.
import calls { Seen }
import time
import server/backend { Now, ServerZone, Tx, User }
import ../share/packet { Count, Packet, Seeds }
import ../share/wording { day, seed_count }
import ./access
import ./account
import ./benches
import ./history
import ./ledger
import ./lines
import ./packets
import ./request { Happening, Key, Request }
import ./requests
import ./reserve
import ./rows { GrowOut, Growth, Line, Reason, Trays }
import ./state { State }
import ./test_results { TestResult }
import ./vault_clock { vault_date }

pub data Progress { number: Int, growth: Growth }

// The number that was harvested, and the name of whoever stocked it or gave it up.
pub data ShownHarvest { seeds: Int, by: Text }

pub data ListedGrowOut {
  key number: Int,
  growth: Growth,
  ended_harvest: ShownHarvest?,
  is_over: Bool,
  may_give_up: Bool,
  obstacle: Text?,
  since: Moment,
  line: Text,
  line_name: Text,
  packet: Packet,
  bench: Text,
  trays: Int,
  request: Key?,
}

// Those that are under way come first, and then the newest.
export query list(user: User, db: State, now: Now, zone: ServerZone) -> List<ListedGrowOut> {
  viewer = access.viewer(db, user)
  viewer.permit(:see_stock_work)
  today = vault_date(now, zone)
  newest_first = db.grow_outs.all().reversed().to_list()
  newest_first.sorted_by(((_, grow_out)) => grow_out.growth.is_over()).map(((number, grow_out)) => {
    GrowOut { line, bench, trays, request, since, growth, ended_harvest } = grow_out
    found = lines.find(db, line)
    ListedGrowOut {
      number,
      growth,
      ended_harvest: ended_harvest.map(it => ShownHarvest {
        seeds: it.seeds,
        by: account.name_of(db, it.by),
      }),
      is_over: growth.is_over(),
      may_give_up: not growth.is_over() and access.refusal_to_give_up(db, viewer, grow_out) is none,
      obstacle: obstacle(growth, found, today),
      since,
      line,
      line_name: found.name,
      packet: found.packet,
      bench,
      trays,
      request,
    }
  })
}

// Why a grow-out's next step would be refused, whatever was typed. A saved test can be dated after
// today, if an earlier release took it or the vault's zone has changed.
fn obstacle(growth: Growth, line: Line, today: time.Date) -> Text? {
  packet = line.packet
  latest = packet.germination.tested_on
  match growth {
    :booked if packet.most_to_sow() == 0 => "No seed to sow"
    :harvested(_) if line.running_test is not none => "A test is under way"
    :harvested(_) if Count.of(packet.counted + 1) is none => "Its packet is full"
    :harvested(_) if latest > today => "Stock it from {day(latest)}"
    else => none
  }
}

// Books trays for a weak line that nobody has asked for.
export mutation rescue(edit db: State, edit tx: Tx, code: Text, bench: Text, trays: Trays) {
  access.actor(db, tx).permit(:run_greenhouse)
  _ = lines.find(db, code)
  _ = benches.commit(edit db, tx.now, code, bench, trays, none)
}

export mutation sow(edit db: State, edit tx: Tx, number: Int, seeds: Seeds) {
  access.actor(db, tx).permit(:run_greenhouse)
  grow_out = find(db, number)
  if grow_out.growth is not :booked { fail moved_on() }

  var line = lines.find(db, grow_out.line)
  most = line.packet.most_to_sow()
  if seeds > most {
    fail calls.invalid(
      "One sowing takes at most {seed_count(most)}, which is half of those that nobody has been promised.",
      field: "seeds",
    )
  }

  line.packet.counted -= seeds
  db.lines.put(grow_out.line, line)
  benches.advance(edit db, tx, number, :sown(seeds))
  ledger.record(edit db, tx, grow_out.line, :sown(seeds))
  reserve.review(edit db, tx.now, grow_out.line, :sown)
}

export mutation harvest(edit db: State, edit tx: Tx, number: Int, seeds: Seeds) {
  access.actor(db, tx).permit(:run_greenhouse)
  if find(db, number).growth is not :sown(_) { fail moved_on() }
  benches.advance(edit db, tx, number, :harvested(seeds))
}

// `seeds` is the curator's own count of the harvest, and `result` is a test of the mixed packet.
export mutation stock(
  edit db: State,
  edit tx: Tx,
  zone: ServerZone,
  number: Int,
  seeds: Seeds,
  result: TestResult,
) {
  access.actor(db, tx).permit(:curate)
  grow_out = find(db, number)
  :harvested(harvested) = grow_out.growth else fail moved_on()
  if seeds > harvested {
    fail calls.invalid(
      "The harvest was {seed_count(harvested)}. If there really are more, recount the packet afterward.",
      field: "seeds",
    )
  }

  line = lines.find(db, grow_out.line)
  if line.running_test is not none {
    fail calls.invalid("This line has a test under way. Finish or abandon that first.")
  }

  germination = result.checked(vault_date(tx.now, zone))
  latest = line.packet.germination.tested_on
  if germination.tested_on < latest {
    fail calls.invalid(
      "The mix's test can't be older than the packet's, of {day(latest)}.",
      field: "tested_on",
    )
  }

  was = line.packet
  counted = Count.of(was.counted + seeds)
    else fail calls.invalid("A packet holds at most 1,000,000 seeds.", field: "seeds")
  benches.advance(edit db, tx, number, :stocked(seeds))
  booked_for = end_booking(edit db, tx, number, :booking_fulfilled)
  mixed = Packet { ..was, counted, germination }
  packets.save_for_curator(edit db, tx, grow_out.line, mixed, :harvest_stocked(was, booked_for))
  ledger.record(edit db, tx, grow_out.line, :harvest_stocked(seeds, germination, harvested))
}

export mutation give_up(edit db: State, edit tx: Tx, seen: Seen<Progress>, why: Reason) {
  caller = access.actor(db, tx)
  caller.permit(:see_stock_work)
  number = seen.value.number
  grow_out = find(db, number)
  if grow_out.growth.is_over() { fail moved_on() }
  if access.refusal_to_give_up(db, caller, grow_out) is some(reason) {
    fail calls.forbidden(reason)
  }

  seen.check_unchanged(Progress { number, growth: grow_out.growth })

  benches.advance(edit db, tx, number, :given_up(why))
  if grow_out.growth is :harvested(seeds) {
    ledger.record(edit db, tx, grow_out.line, :harvest_given_up(seeds, why))
  }

  _ = end_booking(edit db, tx, number, :booking_lost(why))
  reserve.review(edit db, tx.now, grow_out.line, :grow_out_given_up)
}

// A grow-out that's over can't replace any more seed, so its request has to qualify afresh. By now
// that request may have shipped, or have been changed and given another grow-out. If not, this
// returns its key.
fn end_booking(edit db: State, tx: Tx, number: Int, what: Happening) -> Key? {
  key = try find(db, number).request
  request = access.request(db, access.actor(db, tx), key)
  if request.status is not :open or request.booking?.grow_out != number { return none }
  requests.save(edit db, key, Request { ..request, booking: none })
  history.record(edit db, tx, key, what)
  key
}

fn find(db: State, number: Int) -> GrowOut {
  db.grow_outs.get(number) else fail calls.not_found("There's no such grow-out.")
}

fn moved_on() -> calls.CallError { calls.invalid("This grow-out isn't at that step.") }
