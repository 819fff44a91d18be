import tasks
import test_tabs { css }
import server/scenarios { TestClient }
import ./ledger
import ./lines { bere_details, gauge_figures, new_line, tested }
import ./main { play }
import ./people { invited }
import ./request { Key }
import ./roles { Role }
import ./vault {
  Cast, ask, book, detail, entries, grow, packet_of, play_on_9_january, promised_to, set_reserve,
  ship, stage, stock, story,
}

with scenarios

fn curator_with_line() -> TestClient {
  (cora, _) = invited("cora", :curator)
  _ = cora.send(Server.lines.add(new_line("HV-1"), tested(40)))
  cora
}

test "a test, a recount and a new reserve move the gauge, and go in the ledger" with test_tabs {
  play(() => {
    tab = curator_with_line().open_tab("/lines/HV-1")
    tab.click("Record a test done elsewhere")
    tab.type("Seeds sown", "20")
    tab.type("Seeds sprouted", "11")
    tab.type("Tested on", "2027-03-01")
    tab.click("Record")
    tab.click("Recount")
    tab.type("Seeds counted", "180")
    tab.type("Why", "Used in the test")
    tab.click("Save")
    tab.click("Edit")
    tab.type("Reserve, in living seeds", "9")
    tab.click("Save")
    expect tab.is_visible("Enter a reserve from 10 to 1,000,000 living seeds.")
    tab.type("Reserve, in living seeds", "75")
    tab.click("Save")

    expect gauge_figures(tab) == ["180", "99", "0", "75", "99"]
    expect tab.texts(css(".tests .figure")) == ["55%", "80%"]
    expect tab.texts(css(".ledger .figure")) == ["180", "180", "200", "200"]
    expect tab.texts(css(".ledger .prose")) == [
      "Reserve changed from 60 to 75",
      "Recounted from 200: Used in the test",
      "Tested at 55%",
      "Added to the vault",
    ]
  })
}

test "the gauge goes by the latest date, and on a tie by the test that was entered last" {
  play(() => {
    cora = curator_with_line()
    expect not cora.send(Server.curation.record_test("HV-1", tested(5, on: "2027-01-14")))
    expect cora.send(Server.lines.one("HV-1")).packet.alive() == 160
    expect cora.send(Server.curation.record_test("HV-1", tested(30, on: "2027-01-15")))
    expect cora.send(Server.lines.one("HV-1")).packet.alive() == 120
    expect cora.send(Server.ledger.of_line("HV-1")).tests.map(it => it.germination.sprouted)
      == [30, 40, 5]
    expect cora.send(Server.curation.record_test("HV-1", tested(50, on: "2999-01-01"))) fails e
      and e.message == "A test can't be dated after today, which is Mar 1, 2027 in the vault."
  })
}

test "a recount from a screen that's out of date is refused" {
  play(() => {
    cora = curator_with_line()
    _ = cora.send(Server.curation.recount("HV-1", Edit.of(200, 150), "Spilled"))
    expect cora.send(Server.curation.recount("HV-1", Edit.of(200, 198), "Yearly count")) fails e
      and e.code == "changed_elsewhere"
  })
}

test "only a curator looks after a line, and only the vault's staff read its ledger"
    with test_tabs {
  play(() => {
    _ = curator_with_line()
    role = each(Role.researcher, Role.lab_head, Role.greenhouse, Role.admin)
    (ann, _) = invited("ann", role)
    expect not ann.open_tab("/lines/HV-1").is_visible("Record a test done elsewhere")
    expect (ann.send(Server.ledger.of_line("HV-1")).entries is not none) == (role is :greenhouse)

    expect set_reserve(ann, 60, 10) fails e and e.kind is :forbidden
    expect ann.send(Server.curation.record_test("HV-1", tested(50))) fails e
      and e.kind is :forbidden
    expect ann.send(Server.curation.recount("HV-1", Edit.of(200, 900), "More")) fails e
      and e.kind is :forbidden
  })
}

// ## A curator's own request

const leave_it =
  "That would take your own request DRY-1 out of the reserve, so another curator has to do it."

// Returns a curator in the lab DRY, whose colleague has promised them 140. That leaves 48 alive.
fn requesting_curator(cast: Cast) -> TestClient {
  (cy, _) = invited("cy", :curator, lab: "DRY")
  _ = promised_to(cast, cy, 140)
  cy
}

test "a colleague has to take a curator's own request out of the reserve, and ship it" {
  vault.play(cast => {
    cy = requesting_curator(cast)
    key: Key = ("DRY", 1)
    (packet, told) = (packet_of(cast), story(cast, key))
    expect cy.send(Server.curation.recount("HV-1", Edit.of(200, 215), "Found some")) fails e
      and e.message == leave_it
    expect cy.send(Server.curation.record_test("HV-1", tested(50))) fails e
      and e.message == leave_it
    expect set_reserve(cy, 60, 48) fails e and e.message == leave_it
    expect packet_of(cast) == packet and story(cast, key) == told
    expect cy.send(Server.ledger.of_line("HV-1")).entries?.size == 1

    // The request still dips after these.
    expect not cy.send(Server.curation.record_test("HV-1", tested(50, on: "2026-01-01")))
    set_reserve(cy, 60, 50)
    expect stage(cast, key) is :greenhouse

    set_reserve(cast.curator, 50, 48)
    expect stage(cast, key) is :ready and not detail(cy, key).actions.has(:ship)
    expect ship(cy, key) fails e and e.kind is :forbidden
    ship(cast.curator, key)
    expect packet_of(cast).counted == 60
  })
}

fn renaming(reserve: Reserve) -> Edit<Details> {
  Edit.of(bere_details, Details { ..bere_details, name: "Orkney Bere", reserve })
}

test "a new name is refused with a reserve that ends one's own dip, and alone leaves no entry" {
  play_on_9_january(cast => {
    cy = requesting_curator(cast)
    key: Key = ("DRY", 1)
    (entered, told) = (entries(cast), story(cast, key))
    expect cy.send(Server.curation.edit_line("HV-1", renaming(48))) fails e
      and e.message == leave_it
    expect detail(cy, key).summary.line_name == "Bere"

    _ = cy.send(Server.curation.edit_line("HV-1", renaming(60)))
    expect detail(cy, key).summary.line_name == "Orkney Bere"
    expect entries(cast) == entered and story(cast, key) == told
  })
}

test "a colleague has to stock a harvest that ends a curator's own dip, even with bench space"
    with test_tabs {
  vault.play(cast => {
    cy = requesting_curator(cast)
    book(cast.manager, ("DRY", 1))
    grow(cast, 1, sown: 10, harvested: 300)
    tab = cy.open_tab("/greenhouse")
    tab.click("Stock grow-out 1")
    tab.type("Seeds sown", "50")
    tab.type("Seeds sprouted", "40")
    tab.type("Tested on", "2027-03-01")
    tab.click("Add to the packet")
    expect tab.is_visible(leave_it) and packet_of(cast).counted == 190
    stock(cast, 1, 300, tested(40))
    expect packet_of(cast).counted == 490
  })
}

test "a curator can't slip a recount in as a colleague's poor result arrives" {
  vault.play(cast => {
    (cy, _) = invited("cy", :curator, lab: "DRY")
    key = ask(cy, 100)

    // At 50%, the request leaves 50 alive of 200 seeds, and 60 of 220.
    replies = tasks.map_index(2, i => if i == 0 {
      cy.post_call(Server.curation.recount("HV-1", Edit.of(200, 220), "Found some"))
    } else {
      cast.curator.post_call(Server.curation.record_test("HV-1", tested(25)))
    })

    // Either the recount came first, and the request never dipped, or it was refused.
    expect replies[1].status() < 300
    expect (replies[0].status(), packet_of(cast).counted, story(cast, key).size) is (200, 220, 1)
      | (403, 200, 2)
  })
}
