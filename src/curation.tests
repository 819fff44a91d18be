import test_tabs { css }
import server/scenarios { TestClient }
import ./lines { gauge_figures, new_line, tested }
import ./main { play }
import ./people { invited }
import ./roles { Role }

with scenarios

fn curator_with_line() -> TestClient {
  (cora, _) = invited("cora", :curator)
  _ = cora.send(Server.lines.add(new_line("HV-1"), tested(40)))
  cora
}

test "a test, a recount and a new reserve move the gauge, and go in the ledger" with test_tabs {
  play(() => {
    tab = curator_with_line().open_tab("/lines/HV-1")
    tab.click("Record a test")
    tab.type("Seeds sown", "20")
    tab.type("Seeds sprouted", "11")
    tab.click("Record")
    tab.click("Recount")
    tab.type("Seeds counted", "180")
    tab.type("Why", "Used in the test")
    tab.click("Save")
    tab.click("Edit")
    tab.type("Reserve, in living seeds", "9")
    tab.click("Save")
    expect tab.is_visible("Enter a reserve from 10 to 1,000,000 living seeds.")
    tab.type("Reserve, in living seeds", "75")
    tab.click("Save")

    expect gauge_figures(tab) == ["180", "99", "0", "75", "99"]
    expect tab.texts(css(".tests .figure")) == ["55%", "80%"]
    expect tab.texts(css(".ledger .figure")) == ["180", "180", "200", "200"]
    expect tab.texts(css(".ledger .prose")) == [
      "Reserve changed from 60 to 75",
      "Recounted from 200: Used in the test",
      "Tested at 55%",
      "Added to the vault",
    ]
  })
}

test "the gauge goes by the latest date, and on a tie by the test that was entered last" {
  play(() => {
    cora = curator_with_line()
    expect not cora.send(Server.curation.record_test("HV-1", tested(5, on: "2027-01-14")))
    expect cora.send(Server.lines.one("HV-1")).packet.alive() == 160
    expect cora.send(Server.curation.record_test("HV-1", tested(30, on: "2027-01-15")))
    expect cora.send(Server.lines.one("HV-1")).packet.alive() == 120
    expect cora.send(Server.ledger.of_line("HV-1")).tests.map(it => it.sprouted) == [30, 40, 5]
    expect cora.send(Server.curation.record_test("HV-1", tested(50, on: "2999-01-01"))) fails e
      and e.message == "A test can't be dated after today, which is Mar 1, 2027 in the vault."
  })
}

test "a recount from a screen that's out of date is refused" {
  play(() => {
    cora = curator_with_line()
    _ = cora.send(Server.curation.recount("HV-1", Edit.of(200, 150), "Spilled"))
    expect cora.send(Server.curation.recount("HV-1", Edit.of(200, 198), "Yearly count")) fails e
      and e.code == "changed_elsewhere"
  })
}

test "only a curator looks after a line, and only the vault's staff read its ledger"
    with test_tabs {
  play(() => {
    _ = curator_with_line()
    role = each(Role.researcher, Role.lab_head, Role.greenhouse, Role.admin)
    (ann, _) = invited("ann", role)
    expect not ann.open_tab("/lines/HV-1").is_visible("Record a test")
    expect (ann.send(Server.ledger.of_line("HV-1")).entries is not none) == (role is :greenhouse)

    was = Details { name: "Bere", origin: "Orkney", traits: "Six-row", reserve: 60 }
    lowering = Edit.of(was, Details { ..was, reserve: 10 })
    expect ann.send(Server.curation.edit_line("HV-1", lowering)) fails e and e.kind is :forbidden
    expect ann.send(Server.curation.record_test("HV-1", tested(50))) fails e
      and e.kind is :forbidden
    expect ann.send(Server.curation.recount("HV-1", Edit.of(200, 900), "More")) fails e
      and e.kind is :forbidden
  })
}
