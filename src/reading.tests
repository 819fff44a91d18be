import test_tabs { css }
import server/scenarios
import ./people { invited }
import ./requests
import ./vault {
  approve, ask, booked, detail, grow, play, promised, record_test, rescue, ship, withdraw,
}

with scenarios, test_tabs

// Each request is known by its number of seeds.
fn expect_console(person: scenarios.TestClient, yours: [Int], others: [Int], due: List<Text> = []) {
  tab = person.open_tab("/")
  expect tab.texts(css(".yours h3")) == yours.map(seeds => "{seeds} seeds of Bere (HV-1)")
  expect tab.texts(css(".others h3")) == others.map(seeds => "{seeds} seeds of Bere (HV-1)")
  expect tab.texts(css(".stats dd"))
    == ["{yours.size}", "{yours.size + others.size}", "1", "0"] + due
}

test "each console has just what's waiting for that person, with the oldest first" {
  play(cast => {
    ship(cast.curator, promised(cast, 20))
    withdraw(cast.researcher, ask(cast.researcher, 9))
    _ = (promised(cast, 100), promised(cast, 11), ask(cast.researcher, 2), ask(cast.head, 3))
    approve(cast.rival_head, ask(cast.rival, 4))

    expect_console(cast.researcher, yours: [], others: [100, 11, 2, 3])
    expect_console(cast.head, yours: [2], others: [100, 11, 3])
    expect_console(cast.rival_head, yours: [], others: [4])
    expect_console(cast.curator, yours: [100, 4], others: [11, 2, 3], due: ["0"])
    expect_console(cast.manager, yours: [11], others: [2, 3, 4])
    expect_console(cast.admin, yours: [], others: [])
  })
}

test "each card's gauge counts only the promises ahead of it" {
  play(cast => {
    _ = (promised(cast, 100), promised(cast, 30), ask(cast.researcher, 20))
    tab = cast.researcher.open_tab("/")
    expect tab.texts(css(".reading strong")) == ["80", "56", "40"]
    expect tab.texts(css(".request-card .stage"))
      == ["Ready to ship", "With the greenhouse", "With the lab head"]
    expect tab.count(css(".request-card small.warning")) == 2
  })
}

test "the curator's console shows weak lines and waiting harvests" {
  play(cast => {
    record_test(cast, sprouted: 10)
    rescue(cast)
    grow(cast, 1, sown: 10, harvested: 90)
    tab = cast.curator.open_tab("/")
    expect tab.texts(css(".stats dd")) == ["0", "0", "1", "1", "0"]
    expect tab.has_text(css(".alert"), "1 harvest is waiting to be tested and stocked.")
  })
}

test "a line's screen lists the open requests for it that the viewer may see" {
  play(cast => {
    _ = (ask(cast.researcher, 20), ask(cast.rival, 30))
    _ = cast.curator.send(Server.lines.add(lines.new_line("HV-2"), lines.tested(40)))
    _ = cast.researcher.send(Server.requests.submit("HV-2", 40, "Another cross"))
    expect cast.head.open_tab("/lines/HV-1").texts(css(".open-requests a")) == ["20 seeds for rui"]
  })
}

test "each screen that lists a request links to it, and gives its reference" {
  play(cast => {
    _ = booked(cast, 150)
    tab = cast.curator.open_tab("/")
    for path in ["/", "/requests", "/lines/HV-1", "/greenhouse"] {
      tab.visit(path)
      expect tab.has_text(css("main"), "DRY-1")
      tab.click(css("main a[href^='/requests/']"))
      expect tab.address() == "/requests/DRY/1"
    }
  })
}

test "the catalog counts every lab's promises" {
  play(cast => {
    _ = (promised(cast, 45), ask(cast.researcher, 20))
    tab = cast.rival.open_tab("/lines")
    expect tab.texts(css("tbody td"))[2..] == ["200", "80%", "160", "45", "80", "Jan 15, 2029"]
    expect tab.attribute(css(".strip"), "aria-label") == "124 left alive, with a reserve of 60"
  })
}

test "a line's gauge says that its figure is after the promises" {
  play(cast => {
    _ = promised(cast, 45)
    tab = cast.rival.open_tab("/lines/HV-1")
    expect tab.texts(css(".reading > *")) == ["124", "left alive after the promises"]
  })
}

test "each form whose reason a manager can read says so" {
  play(cast => {
    key = booked(cast, 140)
    ship(cast.curator, key)
    _ = (ask(cast.researcher, 5), vault.start_test(cast.curator, 10))
    (path, button) = each(
      ("/lines/HV-1", "Recount"),
      ("/lines/HV-1", "Abandon the test of HV-1"),
      ("/greenhouse", "Give up grow-out 1"),
      ("/requests/DRY/2", "Decline"),
    )

    tab = cast.curator.open_tab(path)
    tab.click(button)
    expect tab.has_text(css("dialog .muted"), "greenhouse manager")
  })
}

test "only its own lab and the curators read what a request is for, and why it was declined" {
  play(cast => {
    key = cast.researcher.send(Server.requests.submit("HV-1", 140, "Secret cross"))
    cast.head.send(Server.requests.decline(vault.seen(cast.head, key), "Secret scoop"))
    for outsider in [cast.manager, invited("gia", :greenhouse, lab: "RUST").0] {
      expect not outsider.post_call(Server.reading.one("DRY", 1)).contains("Secret")
      tab = outsider.open_tab("/requests/DRY/1")
      expect tab.texts(css(".history .prose")).last() == "Declined the request."
      expect (tab.texts(css(".history small")).last() else "").starts_with("hana")
      expect not tab.is_visible("What it's for")
    }

    for insider in [cast.researcher, invited("gil", :greenhouse, lab: "DRY").0, cast.curator] {
      tab = insider.open_tab("/requests/DRY/1")
      expect tab.is_visible("Secret cross") and tab.is_visible("Declined: Secret scoop")
    }
  })
}

test "a manager reads their own reason for declining, and not another manager's" {
  play(cast => {
    key = promised(cast, 140)
    vault.decline(cast.manager, key)
    expect detail(cast.manager, key).history.last()?.text == "Declined: Not now"
    expect detail(cast.manager, key).purpose is none
    expect detail(invited("gia", :greenhouse).0, key).history.last()?.text
      == "Declined the request."
  })
}
