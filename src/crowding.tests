// Any researcher can make as many requests as they like, so nothing may slow to a halt on them.
// A test counts CPU time in steps, so these don't depend on the machine.
import calls { Seen }
import tasks
import time
import server/backend { fake_user }
import server/members { Member }
import server/saved_state
import ./access
import ./curation
import ./hand_overs
import ./ledger_rules
import ./lines { scene_start, tested, utc }
import ./reading
import ./request { Promise, Request, Status }
import ./requests
import ./roles { Role }
import ./rule_kit { approved, asked, enter, save, set_promised, stocked }
import ./state { State }
import ./step_rules
import ./test_results
import ./testing

const crowd = 8_000

// That's too little to read the crowd again for each request, or to hold all of their purposes.
const limits = tasks.Limits { cpu: :total(3s), memory: 16 << 20 }
const with_room_for_a_copy = tasks.Limits { ..limits, memory: limits.memory + (40 << 20) }

fn crowded(status: Status) -> State {
  var db = stocked()
  db.labs.put("DRY", "Drought")
  wordy = Request { ..asked(), purpose: "𝄞".repeat(1_000), status }
  for number in 1..=crowd { save(edit db, wordy, number: number) }
  db
}

test "a crowd of requests for one line, open or closed, doesn't stall a screen" {
  set_time_limit(120s)
  (status, user) = (each(Status.open, Status.withdrawn), fake_user("hana"))
  db = crowded(status)
  expect tasks.isolated(
    limits: limits,
    () => reading.open_requests(user, db, scene_start, utc()).size,
  ) == if status is :open { crowd } else { 0 }
  expect tasks.isolated(limits: limits, () => reading.list(user, db, scene_start, utc()).size)
    == crowd
  expect tasks.isolated(
    limits: limits,
    () => reading.one(user, db, scene_start, utc(), "DRY", 1).terms.seeds,
  ) == 20
}

type Deed = submit | decline | hand_over | poor_result

test "a crowd of requests doesn't stall a change to their line, or the check of its steps" {
  set_time_limit(120s)
  (before, deed) = (crowded(:open), each(Deed.all))
  is_explained = tasks.isolated(limits: with_room_for_a_copy, () => {
    var after = copy before
    var tx = saved_state.fake_tx("hana", scene_start, Role.curator.rank())
    match deed {
      :submit => _ = requests.submit(edit after, edit tx, "HV-1", 5, "A cross")
      :decline => {
        terms = reading.one(fake_user("hana"), before, scene_start, utc(), "DRY", 1).terms
        requests.decline(edit after, edit tx, utc(), Seen.of(terms), "No")
      }
      :hand_over => {
        terms = reading.one(fake_user("hana"), before, scene_start, utc(), "DRY", 1).terms
        head = saved_state.fake_tx("hana", scene_start, Role.lab_head.rank())
        hand_overs.hand_to(edit after, head, utc(), Seen.of(terms), Member {
          id: "hana",
          name: "hana",
          role: 1,
        })
      }
      :poor_result => _ = curation.record_test(edit after, edit tx, utc(), "HV-1", tested(10))
    }

    // `run_rules` would copy the state again, and this is the only rule that reads a whole queue.
    step_rules.steps_are_explained(before, after)
  })

  expect is_explained
}

test "a crowd of requests doesn't stall a test by a curator who has many promises among them" {
  set_time_limit(120s)
  var before = crowded(:open)
  for turn in 1..=1_000 {
    own = Request { ..approved(), requester: "cy", seeds: 1, promise: Promise { by: "cora", turn } }
    save(edit before, own, number: crowd + turn)
  }

  _ = before.lines.update("HV-1", line => { line.packet.counted = 2_000 })
  set_promised(edit before, 1_000)
  expect tasks.isolated(limits: with_room_for_a_copy, () => {
    var after = copy before
    var tx = saved_state.fake_tx("cy", scene_start, Role.curator.rank())
    _ = curation.record_test(edit after, edit tx, utc(), "HV-1", tested(10))
    step_rules.own_dips_remain(before, after, "cy")
  })
}

test "a crowd of requests and tests doesn't stall a strike-out, or the line's page that offers it" {
  set_time_limit(120s)
  var before = crowded(:open)
  germination = lines.find(before, "HV-1").packet.germination
  for _ in 0..crowd { enter(edit before, "cora", :tested(germination)) }
  expect tasks.isolated(limits: with_room_for_a_copy, () => {
    var after = copy before
    var tx = saved_state.fake_tx("rui", scene_start, Role.curator.rank())
    refusal = test_results.refusal_to_strike_out(before, access.actor(before, tx), "HV-1")
    curation.strike_out(edit after, edit tx, "HV-1", crowd - 1, "Entered twice")
    refusal is none and ledger_rules.strike_outs_leave_the_latest(before, after)
  })
}

test "a page of the Testing screen is quick with 2,000 lines that are due" {
  var db = stocked(), line = lines.find(db, "HV-1")
  line.traits = "𝄞".repeat(1_000)
  for number in 2..=2_000 {
    line.packet.germination.tested_on.year = 2020 - number % 40
    db.lines.put("HV-{number}", line)
  }

  page = tasks.isolated(limits: tasks.Limits { cpu: :total(50ms), memory: 2 << 20 }, () => {
    testing.agenda_page(db, time.date(scene_start), 3, 25)
  })

  // Fifty lines fall due in each year.
  expect page.total == 1_999 and page.rows.size == 25
  expect page.rows.all(it => it.packet.germination.tested_on.year == 1982)
}
