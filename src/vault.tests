// The people and the line that most scenes start with, and the steps that scenes share.
import calls { Edit, Seen }
import time
import server/scenarios { TestClient, checkpoint, move_clock }
import ../share/packet { Count, Packet, Reserve, Seeds }
import ./account { signed_in }
import ./approvals
import ./benches
import ./curation
import ./grow_outs { Progress }
import ./hand_overs
import ./labs
import ./ledger
import ./lines { new_line, new_reserve, tested }
import ./main
import ./people { Post, id_of, invited }
import ./reading { Detail }
import ./request { Key }
import ./requests
import ./roles { Role }
import ./rows { Code, Growth, Trays }
import ./shipping
import ./standing { Stage, Terms }
import ./test_results { TestResult }
import ./testing

pub data Cast {
  admin: TestClient,
  curator: TestClient,
  manager: TestClient,
  head: TestClient,        // of the lab DRY
  researcher: TestClient,  // in DRY
  rival_head: TestClient,  // of the lab RUST
  rival: TestClient,       // in RUST
}

// HV-1 has 200 seeds at 80%, and a reserve of 60. So 125 can go in the ordinary way, and 187 at
// most.
pub fn set_up(tested_on: Str = "2027-01-15") -> Cast {
  admin = signed_in("admin")
  admin.send(Server.labs.add("DRY", "Drought"))
  admin.send(Server.labs.add("RUST", "Rusts"))
  cast = Cast {
    admin,
    curator: invited("cora", :curator).0,
    manager: invited("gus", :greenhouse).0,
    head: invited("hana", :lab_head, lab: "DRY").0,
    researcher: invited("rui", lab: "DRY").0,
    rival_head: invited("omar", :lab_head, lab: "RUST").0,
    rival: invited("oda", lab: "RUST").0,
  }

  _ = cast.curator.send(Server.lines.add(new_line("HV-1"), tested(40, on: tested_on)))
  cast.manager.send(Server.benches.add("North", 6))
  cast
}

pub fn play(scene: fn(Cast)) { main.play(() => scene(set_up())) }

// The scene starts at this moment, with HV-1 tested the year before.
pub fn play_at(moment: Str, zone: Str, scene: fn(Cast)) {
  main.play_in_zone(zone, () => {
    start = time.parse(moment) else panic("not a moment")
    move_clock(Duration.from_ms(start.ms() - checkpoint().at))
    scene(set_up(tested_on: "2026-06-01"))
  })
}

// The day on which the cases about tests take place.
pub fn play_on_9_january(scene: fn(Cast)) { play_at("2027-01-09T12:00:00Z", "UTC", scene) }

// Adds a line of 200 seeds, with a reserve of 60.
pub fn add_line(cast: Cast, code: Code, result: TestResult) {
  _ = cast.curator.send(Server.lines.add(new_line(code), result))
}

// Gives someone a new role and lab, and signs them in again.
pub fn reassign(cast: Cast, name: Str, role: Role, lab: Text? = none) -> TestClient {
  everyone = cast.admin.send(Server.people.list())
  person = everyone.first_where(it => it.name == name) else panic("not listed")
  _ = cast.admin.send(Server.people.set_post(person.id, Edit.of(person.post, Post { role, lab })))
  signed_in(name)
}

// ## Requests

pub fn ask(requester: TestClient, seeds: Seeds, code: Str = "HV-1") -> Key {
  requester.send(Server.requests.submit(code, seeds, "A secret cross"))
}

pub fn seen(reader: TestClient, key: Key) -> Seen<Terms> { Seen.of(detail(reader, key).terms) }

pub fn approve(head: TestClient, key: Key) { head.send(Server.approvals.approve(seen(head, key))) }

pub fn promise(curator: TestClient, key: Key) {
  curator.send(Server.approvals.promise(seen(curator, key)))
}

pub fn book(manager: TestClient, key: Key) {
  manager.send(Server.approvals.book(seen(manager, key), "North"))
}

pub fn ship(curator: TestClient, key: Key) {
  curator.send(Server.shipping.ship(seen(curator, key)))
}

pub fn change_quantity(requester: TestClient, key: Key, seeds: Seeds) {
  requester.send(Server.requests.change_quantity(seen(requester, key), seeds))
}

pub fn withdraw(requester: TestClient, key: Key) {
  requester.send(Server.requests.withdraw(seen(requester, key)))
}

pub fn decline(decider: TestClient, key: Key) {
  decider.send(Server.requests.decline(seen(decider, key), "Not now"))
}

// `to` is an account's id.
pub fn hand_over(giver: TestClient, key: Key, to: Str) {
  giver.send(Server.hand_overs.hand_over(seen(giver, key), to))
}

// The same, to someone by name.
pub fn hand(cast: Cast, giver: TestClient, key: Key, name: Str) {
  hand_over(giver, key, id_of(cast.admin, name))
}

// A request from someone in the lab DRY, which its head and the curator have approved.
pub fn promised_to(cast: Cast, requester: TestClient, seeds: Seeds, code: Str = "HV-1") -> Key {
  key = ask(requester, seeds, code: code)
  approve(cast.head, key)
  promise(cast.curator, key)
  key
}

// One of those from the cast's researcher.
pub fn promised(cast: Cast, seeds: Seeds, code: Str = "HV-1") -> Key {
  promised_to(cast, cast.researcher, seeds, code: code)
}

// One that has bench space too.
pub fn booked(cast: Cast, seeds: Seeds) -> Key {
  key = promised(cast, seeds)
  book(cast.manager, key)
  key
}

// ## Grow-outs
// They're numbered from 1, in the order that they were booked.

pub fn rescue(cast: Cast, trays: Trays = 1) {
  cast.manager.send(Server.grow_outs.rescue("HV-1", "North", trays))
}

pub fn sow(cast: Cast, number: Int, seeds: Seeds) {
  cast.manager.send(Server.grow_outs.sow(number, seeds))
}

pub fn harvest(cast: Cast, number: Int, seeds: Seeds) {
  cast.manager.send(Server.grow_outs.harvest(number, seeds))
}

pub fn grow(cast: Cast, number: Int, sown: Seeds, harvested: Seeds) {
  sow(cast, number, sown)
  harvest(cast, number, harvested)
}

pub fn stock(cast: Cast, number: Int, seeds: Seeds, result: TestResult) {
  cast.curator.send(Server.grow_outs.stock(number, seeds, result))
}

// `growth` is how far the person's screen shows it to have got.
pub fn give_up(person: TestClient, number: Int, growth: Growth = :booked) {
  person.send(Server.grow_outs.give_up(Seen.of(Progress { number, growth }), "Mildew"))
}

// ## Looking after a line

pub fn set_reserve(curator: TestClient, from: Reserve, to: Reserve) {
  _ = curator.send(Server.curation.edit_line("HV-1", new_reserve(from, to)))
}

// The test is of 50 seeds.
pub fn record_test(cast: Cast, sprouted: Count, on: Str = "2027-03-01") {
  _ = cast.curator.send(Server.curation.record_test("HV-1", tested(sprouted, on: on)))
}

// Returns the new test's id.
pub fn start_test(curator: TestClient, seeds: Int, code: Str = "HV-1") -> Text {
  curator.send(Server.testing.start(code, seeds))
  curator.send(Server.lines.one(code)).running_test?.id else panic("it has just been started")
}

pub fn finish_test(curator: TestClient, id: Str, sprouted: Count, code: Str = "HV-1") {
  _ = curator.send(Server.testing.finish(code, id, sprouted))
}

pub fn abandon_test(curator: TestClient, id: Str, code: Str = "HV-1") {
  curator.send(Server.testing.abandon(code, id, "Mold"))
}

pub fn strike_out(curator: TestClient, code: Str = "HV-1") {
  curator.send(Server.curation.strike_out(code, latest_entry(curator, code: code), "Misdated"))
}

// ## Reading things back

pub fn detail(reader: TestClient, key: Key) -> Detail {
  reader.send(Server.reading.one(key.0, key.1))
}

pub fn stage(cast: Cast, key: Key) -> Stage { detail(cast.curator, key).terms.stage }

pub fn story(cast: Cast, key: Key) -> List<Text> {
  detail(cast.curator, key).history.map(it => it.text)
}

// Why the request's page says that it needs the greenhouse, or "".
pub fn reason(cast: Cast, key: Key) -> Text { detail(cast.researcher, key).reason else "" }

pub fn packet_of(cast: Cast) -> Packet { cast.curator.send(Server.lines.one("HV-1")).packet }

// How many of the bench North's six trays are committed.
pub fn committed(cast: Cast) -> Int { cast.manager.send(Server.benches.list())[0].committed }

// The position in the ledger of the test that a line goes by.
pub fn latest_entry(reader: TestClient, code: Str = "HV-1") -> Int {
  tests = reader.send(Server.ledger.of_line(code)).tests
  tests.first_where(it => not it.is_struck_out)?.entry else panic("every line has a test")
}

// A line's ledger, with the newest first. Each entry has who made it, its words and the new count.
pub fn entries(cast: Cast, code: Str = "HV-1") -> List<Text> {
  (cast.manager.send(Server.ledger.of_line(code)).entries else []).map(
    it => "{it.by}: {it.text}, {it.counted}"
  )
}
