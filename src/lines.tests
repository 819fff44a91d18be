import calls { Edit }
import test_tabs { BrowserTab, css }
import zone { Zone }
import server/scenarios { anonymous }
import ./curation { Details }
import ./main { play }
import ./people { invited }
import ./roles { Role }
import ./test_results { TestResult }

with scenarios

pub fn tested(sprouted: Count, on: Str = "2027-01-15") -> TestResult {
  TestResult { tested_on: time.Date.parse(on) else panic("not a date"), sown: 50, sprouted }
}

// For a test that calls a mutation directly.
pub fn utc() -> ServerZone { Zone.new_utc() }

// When a scene starts, which is at 09:00 on 1 March 2027.
pub const scene_start = Moment.from_ms(1_803_891_600_000)

pub fn new_line(code: Code, counted: Count = 200) -> NewLine {
  NewLine { code, name: "Bere", origin: "Orkney", traits: "Six-row", counted, reserve: 60 }
}

pub const bere_details = Details { name: "Bere", origin: "Orkney", traits: "Six-row", reserve: 60 }

// An edit of such a line that changes only its reserve.
pub fn new_reserve(from: Reserve, to: Reserve) -> Edit<Details> {
  Edit.of(Details { ..bere_details, reserve: from }, Details { ..bere_details, reserve: to })
}

test "a curator adds a line, and the catalog shows its figures" with test_tabs {
  play(() => {
    tab = invited("cora", :curator).0.open_tab("/lines")
    expect tab.is_visible("The vault has no lines yet.")
    tab.click("Add a line")
    tab.type("Code", "HV-1")
    tab.type("Name", "Bere")
    tab.type("Origin", "Orkney")
    tab.type("Seeds counted", "210")
    tab.type("Seeds sown", "40")
    tab.type("Seeds sprouted", "41")
    tab.type("Tested on", "2027-03-01")
    tab.click("Add to the vault")
    expect tab.is_visible("More seeds can't sprout than were sown.")
    tab.type("Seeds sprouted", "30")
    tab.click("Add to the vault")

    // It takes 67 seeds to keep 50 alive at 75%.
    expect tab.texts(css("tbody td"))[2..] == ["210", "75%", "157", "0", "143", "Mar 1, 2029"]
  })
}

test "a line needs a code of its own, and a test that has happened" {
  play(() => {
    (cora, _) = invited("cora", :curator)
    _ = cora.send(Server.lines.add(new_line("HV-1"), tested(40)))
    expect cora.send(Server.lines.add(new_line("HV-1"), tested(40))) fails e
      and e.message == "There's already a line HV-1."
    expect cora.send(Server.lines.add(new_line("HV-2"), tested(40, on: "2027-03-02"))) fails e
      and e.message == "A test can't be dated after today, which is Mar 1, 2027 in the vault."
  })
}

test "only a curator adds a line, and a visitor can't read the catalog" with test_tabs {
  play(() => {
    (ann, _) = invited("ann", each(Role.researcher, Role.lab_head, Role.greenhouse, Role.admin))
    expect not ann.open_tab("/lines").is_visible("Add a line")
    expect ann.send(Server.lines.add(new_line("HV-1"), tested(40))) fails e
      and e.message == "Only a curator can do that."
    expect anonymous().send(Server.lines.list()) fails e and e.kind is :signed_out
  })
}

// The gauge's legend, and then the figure at its center.
pub fn gauge_figures(tab: BrowserTab) -> List<Text> {
  tab.texts(css(".gauge dd")) + tab.texts(css(".gauge .reading strong"))
}

// How many degrees one of the gauge's rings sweeps, out of 270.
pub fn sweep(tab: BrowserTab, ring: Str) -> Text {
  dashes = tab.attribute(css("circle.{ring}"), "stroke-dasharray") else panic("it isn't drawn")
  dashes.cut(' ').0
}

test "a line's gauge is drawn to scale" with test_tabs {
  play(() => {
    (cora, _) = invited("cora", :curator)
    _ = cora.send(Server.lines.add(new_line("HV-1"), tested(40)))
    tab = invited("rui").0.open_tab("/lines")
    expect tab.attribute(css(".strip"), "aria-label") == "160 left alive, with a reserve of 60"
    tab.click(css(".row-link"))
    expect gauge_figures(tab) == ["200", "160", "0", "60", "160"]
    expect [sweep(tab, "counted"), sweep(tab, "alive"), sweep(tab, "promised")]
      == ["270.0", "216.0", "0.0"]
    expect tab.attribute(css("line.reserve"), "transform") == "rotate(81.0)"
    expect tab.has_text(css(".summary"), "Up to 125 seeds can go without touching the reserve.")
  })
}

test "an empty packet has a gauge too, and an unknown line is explained" with test_tabs {
  play(() => {
    (cora, _) = invited("cora", :curator)
    _ = cora.send(Server.lines.add(new_line("HV-1", counted: 0), tested(0)))
    tab = cora.open_tab("/lines/HV-1")
    expect gauge_figures(tab) == ["0", "0", "0", "60", "0"]
    expect tab.has_text(css(".summary"), "No seed can go until the line has been regrown.")
    tab.visit("/lines/HV-2")
    expect tab.is_visible("There's no such line in the vault.")
  })
}
