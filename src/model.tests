// Plays generated runs against the real mutations and against a plain model of NOTES.md, which
// shares no code with them. They have to agree on what's refused, and on where everything stands.
import calls { Edit, Seen }
import random
import time
import server/backend { Tx, fake_user }
import server/members { Member }
import server/saved_state
import ../share/packet { Count, Reserve, Seeds }
import ../share/wording { day }
import ./access { Action }
import ./approvals
import ./benches
import ./curation
import ./grow_outs { Progress }
import ./hand_overs
import ./history
import ./history_words
import ./lines { new_line, new_reserve, scene_start, tested, utc }
import ./queue
import ./reading
import ./request { Key }
import ./requests
import ./roles { Role }
import ./rows { Line }
import ./shipping
import ./standing { Case, Stage, Terms }
import ./state { State }
import ./test_results
import ./testing

// The Ints are positions among the requests or the grow-outs.
type Move =
  | ask(Seeds)
  | approve(Int)
  | promise(Int)
  | book(Int)
  | ship(Int)
  | change(at: Int, seeds: Seeds)
  | hand_over(at: Int, to: Person)
  | reassign(at: Int, to: Person)  // the same, by a lab head
  | withdraw(Int)
  | decline(Int)
  | retest(sprouted: Count, days_ago: Int)
  | strike_out
  | start_test(seeds: Int)
  | finish_test(sprouted: Count)
  | abandon_test
  | pass(days: Int)
  | set_reserve(Reserve)
  | rescue
  | recount(Count)
  | sow(at: Int, seeds: Seeds)
  | harvest(Int)
  | stock(at: Int, seeds: Seeds, sprouted: Count)
  | give_up(Int)  // by a manager
  | waive(Int)    // the same, by a curator

// They're all in one lab, and each is given whatever role their next move needs.
type Person = ann | bo | cy | di | ed

const harvest_size = 70

// ## The model

type Phase = booked | sown | harvested | over
data Crop { trays: Int, wish: Int? = none, phase: Phase = :booked }

// `authors` has whoever asked for it or has changed its quantity. `approvers` has those whose
// approvals stand, in the order that they gave them.
data Wish {
  by: Person,
  authors: List<Person>,
  seeds: Int,
  approvers: List<Person> = [],
  crop: Int? = none,
  ending: Stage? = none,
  held_by: Blame? = none,  // the test that put it on hold
  step_by: Blame? = none,  // what last added or dropped its greenhouse step
}

// `words` name a cause, and `score` is its result, if it has one. The figures are of the time.
data Blame { words: Text, score: Score? = none, seeds: Int = 0, left: Int = 0 }

fn Wish.is_own(self, person: Person) -> Bool { person == @by or @authors.has(person) }

fn Wish.is_new_to(self, person: Person) -> Bool {
  not @is_own(person) and not @approvers.has(person)
}

data Score { on: time.Date, sown: Int, sprouted: Int }
data Trial { on: time.Date, seeds: Int }

fn shifted(date: time.Date, days: Int) -> time.Date {
  date.plus_days(days) else panic("runs are short")
}

// `promises` has the positions of the wishes whose seeds are promised, with the earliest first.
// `scores` has the tests that aren't struck out, with the latest last.
data Model {
  counted: Int = 200,
  today: time.Date = time.Date { year: 2027, month: 3, day: 1 },
  scores: List<Score> = [
    Score { on: time.Date { year: 2027, month: 1, day: 15 }, sown: 50, sprouted: 40 },
  ],
  trial: Trial? = none,
  reserve: Int = 60,
  wishes: List<Wish> = [],
  promises: List<Int> = [],
  crops: List<Crop> = [],
}

fn Model.latest(self) -> Score { @scores[@scores.size - 1] }

fn Model.promised(self) -> Int { @promises.sum(at => @wishes[at].seeds) }

fn Model.trays(self) -> Int {
  @crops.filter(crop => crop.phase is :booked | :sown).sum(crop => crop.trays)
}

fn Model.leaves(self, taken: Int, living: Int) -> Bool {
  (@counted - taken) * @latest().sprouted >= living * @latest().sown
}

fn Model.taken_through(self, at: Int) -> Int {
  ahead = @promises[..(@promises.find(at) else @promises.size)]
  ahead.sum(other => @wishes[other].seeds) + @wishes[at].seeds
}

fn Model.dips(self, at: Int) -> Bool { not @leaves(@taken_through(at), @reserve) }

fn Model.stage(self, at: Int) -> Stage {
  wish = @wishes[at]
  if wish.ending is some(ending) { return ending }
  if wish.approvers.is_empty() { return :lab_head }
  if not @promises.has(at) { return :curator }
  if @dips(at) and wish.crop is none { return :greenhouse }
  if @is_too_deep(at) { return :held }
  if @trial is not none or @is_due() { :awaiting_test } else { :ready }
}

fn Model.is_too_deep(self, at: Int) -> Bool { not @leaves(@taken_through(at), 10) }

// As text, a 29 February that doesn't exist still comes between the 28th and 1 March.
fn Model.is_due(self) -> Bool {
  years = if @latest().sprouted * 20 >= @latest().sown * 17 { 5 } else { 2 }
  "{@today}"
    >= "{@latest().on.year + years}-{@latest().on.month.zero_pad(2)}-{@latest().on.day.zero_pad(2)}"
}

fn Model.enter(edit self, score: Score) {
  @scores.insert(@scores.count(other => other.on <= score.on), score)
}

fn Model.left(self, at: Int) -> Int {
  max(@counted - @taken_through(at), 0) * @latest().sprouted / @latest().sown
}

// What the move that has just been made is to this wish.
fn Model.blame(self, move: Move, at: Int) -> Blame {
  is_result = move is :retest(_, _) | :strike_out | :finish_test(_) | :stock(_, _, _)
  words: Text = match move {
    _ if is_result => "at {@latest().sprouted * 100 / @latest().sown}%"
    :ask(_) if at == @wishes.size - 1 => "Its quantity is"
    :change(changed, _) if changed == at => "Its quantity is"
    :start_test(_) => "test started on {day(@today)}"
    :recount(_) => "recounted"
    :set_reserve(_) => "reserve was changed"
    :sow(_, _) => "was sown"
    else => "other promises"
  }

  score = if is_result { @latest() } else { none }
  Blame { words, score, seeds: @wishes[at].seeds, left: @left(at) }
}

fn Model.has_step(self, at: Int) -> Bool {
  at < @wishes.size and (@dips(at) or @wishes[at].crop is not none)
}

fn Model.note_causes(edit self, before: Model, move: Move) {
  for at in 0..@wishes.size {
    (blame, had_crop) = (@blame(move, at), before.wishes.get(at)?.crop is not none)
    if not @is_too_deep(at) {
      @wishes[at].held_by = none
    } else if had_crop and not before.is_too_deep(at) {
      @wishes[at].held_by = if blame.score is some(score) {
        Blame { ..blame, words: "test of {day(score.on)} came in {blame.words}" }
      } else if move is :start_test(_) {
        blame
      } else {
        none
      }
    }

    has_lapsed = had_crop and @wishes[at].crop is none and @promises.has(at) and not before.dips(at)
    if has_lapsed and not @has_step(at) {
      @wishes[at].step_by = Blame { words: "had stopped dipping" }
    } else if has_lapsed or @has_step(at) != before.has_step(at) {
      @wishes[at].step_by = blame
    }
  }
}

// What an unsown crop is for.
fn Model.unsown_for(self, crop: Int) -> Wish? {
  if @crops[crop].phase is not :booked { return none }
  @wishes[try @crops[crop].wish]
}

fn Model.release(edit self, at: Int) {
  @promises.retain(other => other != at)
  if @wishes[at].crop is some(crop) and @crops[crop].phase is :booked { @crops[crop].phase = :over }
}

fn Model.end_crop(edit self, crop: Int) {
  @crops[crop].phase = :over
  for edit wish in @wishes {
    if wish.crop != crop { continue }
    wish.crop = none
    _ = wish.approvers.pop()
  }
}

fn lifts_own_wish(before: Model, next: Model, by: Person) -> Bool {
  for at, wish in before.wishes {
    if wish.is_own(by) and wish.ending is none and before.dips(at) and not next.dips(at) {
      return true
    }
  }

  false
}

// Returns the model after the move, or none if that should be refused.
fn after(before: Model, by: Person, move: Move) -> Model? {
  var next = copy before
  is_allowed = match move {
    :ask(seeds) => {
      next.wishes.push(Wish { by, authors: [by], seeds })
      before.leaves(before.promised() + seeds, 10)
    }
    :approve(at) => {
      next.wishes[at].approvers.push(by)
      before.stage(at) is :lab_head and before.wishes[at].is_new_to(by)
    }
    :promise(at) => {
      next.promises.push(at)
      next.wishes[at].approvers.push(by)
      before.stage(at) is :curator
        and before.wishes[at].is_new_to(by)
        and next.leaves(next.promised(), 10)
    }
    :book(at) => {
      next.wishes[at].crop = before.crops.size
      next.crops.push(Crop { trays: (before.wishes[at].seeds + 49) / 50, wish: at })
      next.wishes[at].approvers.push(by)
      before.stage(at) is :greenhouse and before.wishes[at].is_new_to(by) and next.trays() <= 3
    }
    :ship(at) => {
      next.promises.retain(other => other != at)
      next.counted -= before.wishes[at].seeds
      next.wishes[at].ending = :shipped
      before.stage(at) is :ready
        and not before.wishes[at].is_own(by)
        and next.promises.all(
          other => before.stage(other) is :greenhouse or next.stage(other) is not :greenhouse
        )
    }
    :change(at, seeds) => {
      next.release(at)
      Wish { authors, step_by, .. } = before.wishes[at]
      next.wishes[at] = Wish { by, authors: authors + [by], seeds, step_by }
      before.wishes[at].ending is none
        and by == before.wishes[at].by
        and seeds != before.wishes[at].seeds
        and next.leaves(next.promised() + seeds, 10)
    }
    :hand_over(at, to) | :reassign(at, to) => {
      next.wishes[at].by = to
      before.wishes[at].ending is none
        and (by == before.wishes[at].by or move is :reassign(_, _))
        and to != before.wishes[at].by
        and not before.wishes[at].approvers.has(to)
    }
    :withdraw(at) | :decline(at) => {
      next.release(at)
      next.wishes[at].ending = if move is :withdraw(_) { :withdrawn } else { :declined }
      before.wishes[at].ending is none and (by == before.wishes[at].by) == (move is :withdraw(_))
    }
    :retest(sprouted, days_ago) => {
      next.enter(Score { on: shifted(before.today, -days_ago), sown: 50, sprouted })
      not lifts_own_wish(before, next, by)
    }
    :strike_out => {
      _ = next.scores.pop()
      not next.scores.is_empty() and not lifts_own_wish(before, next, by)
    }
    :start_test(seeds) => {
      next.counted -= seeds
      next.trial = Trial { on: before.today, seeds }
      before.trial is none and seeds >= 10 and 2 * seeds <= before.counted - before.promised() + 1
    }
    :finish_test(sprouted) => {
      trial = try next.trial.take()
      next.enter(Score { on: trial.on, sown: trial.seeds, sprouted })
      sprouted <= trial.seeds and not lifts_own_wish(before, next, by)
    }
    :abandon_test => next.trial.take() is not none
    :pass(days) => {
      next.today = shifted(before.today, days)
      true
    }
    :set_reserve(reserve) => {
      next.reserve = reserve
      not lifts_own_wish(before, next, by)
    }
    :rescue => {
      next.crops.push(Crop { trays: 1 })
      next.trays() <= 3
    }
    :recount(counted) => {
      next.counted = counted
      counted >= before.promised() and not lifts_own_wish(before, next, by)
    }
    :sow(at, seeds) => {
      next.counted -= seeds
      next.crops[at].phase = :sown
      before.crops[at].phase is :booked and 2 * seeds <= before.counted - before.promised() + 1
    }
    :harvest(at) => {
      next.crops[at].phase = :harvested
      before.crops[at].phase is :sown
    }
    :stock(at, seeds, sprouted) => {
      next.counted += seeds
      next.enter(Score { on: before.today, sown: 50, sprouted })
      next.end_crop(at)
      before.crops[at].phase is :harvested
        and before.trial is none
        and seeds <= harvest_size
        and not lifts_own_wish(before, next, by)
    }
    :give_up(at) => {
      next.end_crop(at)
      wish = before.unsown_for(at)
      before.crops[at].phase is not :over and wish?.ending != :shipped and wish?.is_own(by) != true
    }
    :waive(at) => {
      next.end_crop(at)
      before.unsown_for(at) is some(wish) and wish.ending == :shipped and not wish.is_own(by)
    }
  }

  if not is_allowed { return none }
  next.note_causes(before, move)
  next
}

// ## The real thing

fn tx_for(role: Role, person: Person = :ann, now: Moment = scene_start) -> Tx {
  saved_state.fake_tx(person.name, now, role.rank())
}

table mover(move: Move) -> Role {
  :ask(_) or :change(_, _) or :hand_over(_, _) or :withdraw(_) => :researcher
  :approve(_) or :reassign(_, _) => :lab_head
  :book(_) or :rescue or :sow(_, _) or :harvest(_) or :give_up(_) => :greenhouse
  else                           => :curator
}

fn account_of(person: Person) -> Member { Member { id: person.name, name: person.name, role: 0 } }

fn case_at(db: State, at: Int, today: time.Date) -> Case {
  key: Key = ("DRY", at + 1)
  queue.case_of(db, key, access.request(db, access.actor(db, tx_for(:curator)), key), today)
}

fn seen(db: State, at: Int, today: time.Date) -> Seen<Terms> {
  Seen.of(case_at(db, at, today).terms())
}

fn perform(edit db: State, edit tx: Tx, move: Move) {
  was = copy db
  Line { packet, running_test, .. } = lines.find(was, "HV-1")
  (today, test_id) = (time.date(tx.now), running_test?.id else "none")
  match move {
    :ask(seeds) => _ = requests.submit(edit db, edit tx, "HV-1", seeds, "A cross")
    :approve(at) => approvals.approve(edit db, edit tx, utc(), seen(was, at, today))
    :promise(at) => approvals.promise(edit db, edit tx, utc(), seen(was, at, today))
    :book(at) => approvals.book(edit db, edit tx, utc(), seen(was, at, today), "North")
    :ship(at) => shipping.ship(edit db, edit tx, utc(), seen(was, at, today))
    :change(at, seeds) =>
      requests.change_quantity(edit db, edit tx, utc(), seen(was, at, today), seeds)
    :hand_over(at, to) | :reassign(at, to) =>
      hand_overs.hand_to(edit db, tx, utc(), seen(was, at, today), account_of(to))
    :withdraw(at) => requests.withdraw(edit db, edit tx, utc(), seen(was, at, today))
    :decline(at) => requests.decline(edit db, edit tx, utc(), seen(was, at, today), "No")
    :set_reserve(reserve) =>
      _ = curation.edit_line(edit db, edit tx, "HV-1", new_reserve(packet.reserve, reserve))
    :rescue => grow_outs.rescue(edit db, edit tx, "HV-1", "North", 1)
    :retest(sprouted, days_ago) => {
      result = tested(sprouted, on: "{shifted(today, -days_ago)}")
      _ = curation.record_test(edit db, edit tx, utc(), "HV-1", result)
    }
    :strike_out => curation.strike_out(
      edit db,
      edit tx,
      "HV-1",
      test_results.standing(was, "HV-1")[0].entry,
      "Misdated",
    )
    :start_test(seeds) => testing.start(edit db, edit tx, utc(), "HV-1", seeds)
    :finish_test(sprouted) => _ = testing.finish(edit db, edit tx, utc(), "HV-1", test_id, sprouted)
    :abandon_test => testing.abandon(edit db, edit tx, "HV-1", test_id, "Mold")
    :pass(_) => {}
    :recount(count) =>
      _ = curation.recount(edit db, edit tx, "HV-1", Edit.of(packet.counted, count), "Yearly")
    :sow(at, seeds) => grow_outs.sow(edit db, edit tx, at + 1, seeds)
    :harvest(at) => grow_outs.harvest(edit db, edit tx, at + 1, harvest_size)
    :stock(at, seeds, sprouted) =>
      grow_outs.stock(edit db, edit tx, utc(), at + 1, seeds, tested(sprouted, on: "{today}"))
    :give_up(at) | :waive(at) => {
      growth = was.grow_outs.get(at + 1)?.growth else panic("the model has it")
      grow_outs.give_up(edit db, edit tx, Seen.of(Progress { number: at + 1, growth }), "Mildew")
    }
  }
}

fn new_vault() -> State {
  var db = State {}, curator = tx_for(:curator), manager = tx_for(:greenhouse)
  db.labs.put("DRY", "Drought")
  for person in Person.all { db.memberships.put(person.name, "DRY") }
  _ = lines.add(edit db, edit curator, utc(), new_line("HV-1"), tested(40))
  benches.add(edit db, edit manager, "North", 3)
  db
}

// ## Comparing them

// Most moves take one of the newest requests or grow-outs forward, so that runs get far.
fn pick(edit rng: random.Rng, model: Model) -> Move {
  seeds = Seeds.of(1 + rng.below(80)) else panic("that's in range")
  roll = rng.below(33)
  if model.wishes.is_empty() or roll < 3 { return :ask(seeds) }
  if roll < 7 and not model.crops.is_empty() {
    crop = model.crops.size - 1 - rng.below(min(model.crops.size, 2))
    moves: List<Move> = [
      :sow(crop, seeds),
      :harvest(crop),
      :stock(crop, seeds, [1, 15, 35, 35][rng.below(4)]),
      :give_up(crop),
      :waive(crop),
    ]
    return moves[if roll < 5 { Int(model.crops[crop].phase) } else { rng.below(5) }]
  }

  at = model.wishes.size - 1 - rng.below(min(model.wishes.size, 4))
  steps: List<Move> = [:approve(at), :promise(at), :book(at), :ship(at), :ship(at)]
  match roll {
    7 => :retest(rng.below(51), [0, 0, 1, 800][rng.below(4)])
    8 => :recount(rng.below(300))
    9 => :change(at, seeds)
    10 => :withdraw(at)
    11 => steps[rng.below(4)]
    12 => if rng.below(2) == 0 { :decline(at) } else { :rescue }
    13 => :set_reserve(Reserve.of(10 + seeds) else panic("that's in range"))
    14 => :pass([1, 1, 365, 730, 731, 1_826][rng.below(6)])
    15..=17 if model.trial is some(trial) => if rng.below(4) == 0 {
      :abandon_test
    } else {
      :finish_test(rng.below(trial.seeds + 2))
    }
    15 => :start_test(5 + seeds / 2)
    16 => if rng.below(2) == 0 { :abandon_test } else { :finish_test(0) }
    17 | 18 if model.is_due() => :retest(30 + rng.below(21), 0)
    18 => :start_test((model.counted - model.promised()) / 2 + rng.below(2))
    19 => :hand_over(at, Person.all[rng.below(Person.all.size)])
    20 => :reassign(at, Person.all[rng.below(Person.all.size)])
    21 | 22 => :strike_out
    else => steps[min(Int(model.stage(at)), 4)]
  }
}

// Most changes, hand-overs and withdrawals are by the requester, since anyone else's is refused.
fn pick_person(edit rng: random.Rng, model: Model, move: Move) -> Person {
  match move {
    :change(at, _) | :hand_over(at, _) | :withdraw(at) if rng.below(4) > 0 => model.wishes[at].by
    else => Person.all[rng.below(Person.all.size)]
  }
}

// The last word in a request's history on the greenhouse step says whether it has it, and why.
fn expect_true_history(db: State, model: Model, at: Int) {
  told = history_words.shown(db, access.actor(db, tx_for(:curator)), ("DRY", at + 1))
  word = told.last_where(it => it.text.starts_with("Greenhouse step"))?.text else ""
  expect word.starts_with("Greenhouse step added") == model.has_step(at)
  expect word.contains(model.wishes[at].step_by?.words else "")
}

// Each number that comes straight after these words.
fn figures_after(text: Str, words: Str) -> List<Int> {
  text.split_text(words)
    .list()[1..]
    .filter_map(rest => { rest.replace(",", " ").replace(".", " ").cut(' ').0.to_int() })
}

// A request's page gives a reason just when it dips, with the true cause and today's figures.
fn expect_true_reason(db: State, model: Model, at: Int) {
  shown = reading.one(fake_user("ann"), db, model.today.start_of_day(), utc(), "DRY", at + 1).reason
  expect (shown is not none) == model.dips(at)

  (reason, wish) = (shown else return, model.wishes[at])
  blame = wish.held_by else wish.step_by else panic("something made it dip")
  is_struck = blame.score is some(score) and not model.scores.has(score)
  expect reason.contains("on hold") == (wish.held_by is not none)
  expect reason.contains("has been struck out") == is_struck
  expect reason.contains(if is_struck { "test of {day(model.latest().on)}" } else { blame.words })

  // It only says "so" of a cause if nothing else has moved the figure since.
  if reason.contains(", so this request") and wish.seeds == blame.seeds {
    expect model.left(at) == blame.left
  }

  expect figures_after(reason, "quantity is ").all(seeds => seeds == wish.seeds)
  expect figures_after(reason, "reserve of ") == [model.reserve]
  expect figures_after(reason, "leave ") == [model.left(at)]
}

// Each has a button just when pressing it could work. If any quantity would, the smallest does.
fn expect_true_buttons(db: State, model: Model, person: Person, at: Int) {
  buttons: List<(Action, Move)> = [
    (:approve, :approve(at)),
    (:promise, :promise(at)),
    (:book, :book(at)),
    (:ship, :ship(at)),
    (:change_quantity, :change(at, if model.wishes[at].seeds == 1 { 2 } else { 1 })),
    (:withdraw, :withdraw(at)),
    (:decline, :decline(at)),
  ]

  for (action, move) in buttons {
    detail = reading.detail_for(
      db,
      access.actor(db, tx_for(mover(move), person: person)),
      ("DRY", at + 1),
      model.today,
    )
    expect (move, detail.actions.has(action)) == (move, after(model, person, move) is not none)
  }
}

// The form lists just those that it would go to.
fn expect_true_recipients(db: State, model: Model, person: Person, at: Int) {
  everyone = Person.all.map(account_of)
  listed =
    reading.recipients_among(everyone, fake_user(person.name), db, ("DRY", at + 1), model.today)
  able = Person.all.filter(to => after(model, person, :hand_over(at, to)) is not none)
  expect listed.map(it => it.id) == able.map(it => Text(it.name))
}

fn expect_agreement(db: State, model: Model, onlooker: Person) {
  packet = lines.find(db, "HV-1").packet
  expect (packet.counted, packet.promised) == (model.counted, model.promised())
  latest = packet.germination
  expect Score { on: latest.tested_on, sown: latest.sown, sprouted: latest.sprouted }
    == model.latest()
  curator = access.actor(db, tx_for(:curator, person: onlooker))
  expect (test_results.refusal_to_strike_out(db, curator, "HV-1") is none)
    == (after(model, onlooker, :strike_out) is not none)
  expect db.benches.get("North")?.committed == model.trays()
  for at, wish in model.wishes {
    case = case_at(db, at, model.today)
    expect case.stage() == model.stage(at) and case.request.requester == wish.by.name
    if wish.ending is none {
      expect case.ahead + wish.seeds == model.taken_through(at)
      expect_true_history(db, model, at)
      expect history.has_hold(db.events, case.key) == (wish.held_by is not none)
      expect_true_reason(db, model, at)
      expect_true_buttons(db, model, onlooker, at)
      expect_true_recipients(db, model, onlooker, at)
    }
  }
}

test "the vault agrees with a plain model, and no move breaks a rule" (seed: u32) {
  set_time_limit(120s)
  var rng = random.new(seed), db = new_vault(), model = Model {}
  for _ in 0..130 {
    move = pick(edit rng, model)
    person = pick_person(edit rng, model, move)
    var changed = copy db, tx = tx_for(mover(move), person: person, now: model.today.start_of_day())
    is_refused = perform(edit changed, edit tx, move) fails _
    expected = after(model, person, move)
    expect (person, move, is_refused) == (person, move, expected is none)

    model = expected else continue
    saved_state.run_rules(db, changed, edit tx)
    expect tx.broken_rule is none
    db = changed
    expect_agreement(db, model, Person.all[rng.below(Person.all.size)])
  }
}
