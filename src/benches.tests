import tasks
import test_tabs { css }
import server/saved_state
import server/scenarios
import ./approvals
import ./grow_outs
import ./lines
import ./people { invited }
import ./roles { Role }
import ./vault {
  approve, ask, book, booked, change_quantity, committed, decline, detail, play, promise, promised,
  promised_to, record_test, seen, stage, story, withdraw,
}

with scenarios

test "a request that dips into the reserve gets a tray for each 50 seeds, after the curator" {
  play(cast => {
    key = ask(cast.researcher, 151)
    approve(cast.head, key)
    expect book(cast.manager, key) fails e and e.message == "This request isn't at that step."
    expect decline(cast.manager, key) fails e
      and e.message == "This request isn't yours to decline."
    promise(cast.curator, key)
    expect book(cast.curator, key) fails e and e.message == "Only a greenhouse manager can do that."
    book(cast.manager, key)
    expect stage(cast, key) is :ready and committed(cast) == 4
    expect story(cast, key).last() == "Committed 4 trays on North, as greenhouse manager."
  })
}

test "a greenhouse manager can't commit space for their own request" {
  play(cast => {
    (manager, _) = invited("gia", :greenhouse, lab: "DRY")
    key = promised_to(cast, manager, 150)
    expect book(manager, key) fails e and e.message == "Nobody approves their own request."
  })
}

test "of two managers who commit the same trays at once, one succeeds" {
  play(cast => {
    managers = [cast.manager, invited("gia", :greenhouse).0]
    _ = cast.manager.send(Server.benches.resize("North", Edit.of(6, 1)))
    _ = promised(cast, 120)
    sent = [promised(cast, 20), promised(cast, 20)].map(
      key => Server.approvals.book(seen(cast.manager, key), "North")
    )
    replies = tasks.map_index(2, i => managers[i].post_call(sent[i]))
    expect replies.count(reply => reply.status() < 300) == 1 and committed(cast) == 1
    expect replies.any(reply => reply.contains("North has 0 trays free, and this needs 1."))
  })
}

test "changing or ending a request frees its trays" {
  play(cast => {
    key = booked(cast, 150)
    expect cast.manager.send(Server.benches.resize("North", Edit.of(6, 2))) fails e
      and e.message == "It has 3 trays committed, so it can't hold fewer."
    match each(0, 1, 2) {
      0 => change_quantity(cast.researcher, key, 149)
      1 => withdraw(cast.researcher, key)
      else => decline(cast.curator, key)
    }

    expect committed(cast) == 0
  })
}

test "committed trays stay when a better test arrives" {
  play(cast => {
    key = booked(cast, 130)
    record_test(cast, sprouted: 50)
    expect detail(cast.researcher, key).steps.greenhouse == "gus" and committed(cast) == 3
    expect not story(cast, key).any(text => text.contains("no longer needed"))
  })
}

test "only a manager runs the benches, and a researcher can't see them" {
  play(cast => {
    expect cast.curator.send(Server.benches.add("South", 4)) fails e and e.kind is :forbidden
    expect cast.curator.send(Server.benches.resize("North", Edit.of(6, 9))) fails e
      and e.kind is :forbidden
    expect cast.head.send(Server.benches.list()) fails e and e.kind is :forbidden
    expect cast.manager.send(Server.benches.add("North", 4)) fails e and e.kind is :invalid
  })
}

test "a bench can't be added twice by typing its name another way" {
  play(cast => {
    cast.manager.send(Server.benches.add("Été", 4))
    for name in ["north", "North ", "\u{a0}NORTH", "été", "E\u{301}te\u{301}"] {
      expect cast.manager.send(Server.benches.add(name, 6)) fails e
        and e.message == "There's already a bench with that name."
    }

    cast.manager.send(Server.benches.add("North 2", 6))
  })
}

test "a bench can't be added twice by changing the white space between its words" {
  play(cast => {
    cast.manager.send(Server.benches.add("North bench", 4))
    for name in ["North  bench", "North\tbench", "North\u{a0}bench"] {
      expect cast.manager.send(Server.benches.add(name, 6)) fails e
        and e.message == "There's already a bench with that name."
    }

    cast.manager.send(Server.benches.add("Northbench", 6))
  })
}

// These are all the characters that Unicode calls white space.
const spaces = "\t\n\u{b}\u{c}\r \u{85}\u{a0}\u{1680}\u{2028}\u{2029}\u{202f}\u{205f}\u{3000}"
  + "\u{2000}\u{2001}\u{2002}\u{2003}\u{2004}\u{2005}\u{2006}\u{2007}\u{2008}\u{2009}\u{200a}"

// A run of one to three of them, or nothing if it's `closed`.
type Gap = closed | one(u8) | two(u8, u8) | three(u8, u8, u8)

fn typed(gap: Gap) -> Text {
  choices: List<u8> = match gap {
    :closed => []
    :one(a) => [a]
    :two(a, b) => [a, b]
    :three(a, b, c) => [a, b, c]
  }

  all = spaces.chars.list()
  choices.map(choice => "{all[Int(choice) % all.size]}").join("")
}

data Spacing { start: Gap, middle: Gap, end: Gap }

fn spaced(spacing: Spacing) -> Name {
  Name.of("{typed(spacing.start)}North{typed(spacing.middle)}bench{typed(spacing.end)}")
    else panic("that's short, and isn't blank")
}

test "two names are one bench just when they have the same words" (saved: Spacing, added: Spacing) {
  var db = State {}, tx = saved_state.fake_tx("gus", Moment.epoch(), Role.greenhouse.rank())
  add(edit db, edit tx, spaced(saved), 4)
  is_refused = add(edit db, edit tx, spaced(added), 4) fails _
  expect is_refused == ((saved.middle is :closed) == (added.middle is :closed))
}

test "nobody is offered bench space that no bench has" with test_tabs {
  play(cast => {
    _ = promised(cast, 150)
    record_test(cast, sprouted: 12)
    cast.manager.send(Server.benches.add("South", 2))
    _ = cast.curator.send(Server.lines.add(lines.new_line("HV-2"), lines.tested(40)))
    cast.manager.send(Server.grow_outs.rescue("HV-2", "North", 4))

    // Four trays are free, but not on one bench.
    tab = cast.manager.open_tab("/requests/DRY/1")
    expect tab.texts(css(".actions button")) == ["Decline"]
    expect tab.has_text(css(".no-room"), "No bench has 3 trays free")
    tab.click("Greenhouse")
    expect tab.is_visible("Book a grow-out") and tab.is_visible("Rescue Bere (HV-1)")

    for bench in ["North", "South"] { cast.manager.send(Server.grow_outs.rescue("HV-2", bench, 2)) }
    tab.reload()
    expect tab.count(css(".neglected li")) == 1
    expect not tab.is_visible("Book a grow-out") and not tab.is_visible("Rescue Bere (HV-1)")
  })
}

test "a manager adds a bench, commits space on it, and sees its trays light up" with test_tabs {
  play(cast => {
    _ = promised(cast, 150)
    tab = cast.manager.open_tab("/greenhouse")
    tab.click("Add a bench")
    tab.type("Name", "South")
    tab.type("Trays", "2")
    tab.click("Add")

    tab.visit("/requests/DRY/1")
    tab.click("Commit 3 trays")
    tab.type("Bench", "South (2 free)")
    tab.click("Commit")
    expect tab.is_visible("South has 2 trays free, and this needs 3.")
    tab.type("Bench", "North (6 free)")
    tab.click("Commit")
    expect tab.texts(css(".steps small")) == ["hana", "cora", "gus", "Waiting"]

    tab.click("Greenhouse")
    expect tab.texts(css(".bench small")) == ["3 of 6 trays free", "2 of 2 trays free"]
    expect tab.count(css(".trays span")) == 8 and tab.count(css(".trays .committed")) == 3
  })
}
