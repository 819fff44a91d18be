import test_tabs { BrowserTab, css }
import server/scenarios { TestClient, anonymous, as_user, kill, start, wait }
import ./account { signed_in }
import ./lines { gauge_figures }
import ./main { play }
import ./people { invited }
import ./reading

with scenarios

pub fn load_sample() {
  signed_in("admin").send(Server.sample.load("a-password"))
  wait(1m)
}

pub fn character(name: Str) -> TestClient {
  as_user(name)
    .with_login(anonymous().post_call(Server.account.sign_in("{name}@vault.example", "a-password")))
}

fn stages() -> List<Text> {
  character("marit")
    .send(Server.reading.list())
    .map(it => "{it.reference} {it.stage.name}")
    .sorted()
}

const whole_story: List<Text> = [
  "DRY-1 shipped", "DRY-2 ready", "DRY-3 lab_head", "DRY-4 awaiting_test",
  "RUST-1 greenhouse", "RUST-2 curator", "RUST-3 declined", "RUST-4 ready", "RUST-5 lab_head",
]

test "the admin loads the sample, which has a request at each step" with test_tabs {
  play(() => {
    tab = signed_in("admin").open_tab("/")
    tab.type("A password for the sample's people", "a-password")
    tab.click("Load the sample")
    wait(1m)
    expect tab.count(css("tbody tr")) == 8 and stages() == whole_story
    tab.click("Console")
    expect not tab.is_visible("Load the sample")
    expect tab.texts(css(".stats dd")) == ["0", "0", "9", "2"]
  })
}

// The link is on the console of whoever's turn it is.
fn open_the_example(name: Str) -> BrowserTab {
  tab = character(name).open_tab("/", browser: name)
  tab.click("260 seeds of Orkney Bere 7 (HV-0112)")
  tab
}

test "README.md's example takes a request from asking to shipping" with test_tabs {
  play(() => {
    load_sample()
    priya = character("priya").open_tab("/lines")
    priya.click(css("a[href='/lines/HV-0112']"))
    expect gauge_figures(priya) == ["360", "331", "0", "100", "331"]
    priya.type("How many seeds", "260")
    priya.type("What it's for", "A field trial")
    priya.click("Send the request")
    expect priya.address() == "/requests/DRY/5" and priya.has_text(css(".reason"), "leave 92 alive")

    open_the_example("adaeze").click("Approve 260 seeds")
    open_the_example("marit").click("Promise 260 seeds")
    tomas = open_the_example("tomas")
    tomas.click("Commit 6 trays")
    tomas.type("Bench", "North bench (9 free)")
    tomas.click("Commit")

    marit = open_the_example("marit")
    marit.click("Ship 260 seeds")
    marit.click("It has shipped")
    expect marit.texts(css(".stage")) == ["Shipped"] and gauge_figures(marit)[0] == "100"
    marit.click("Greenhouse")
    expect marit.has_text(css("tbody tr", showing: "DRY-5"), "Booked")
  })
}

test "the sample has a test under way, and a line that's due" with test_tabs {
  play(() => {
    load_sample()
    tab = character("marit").open_tab("/testing")
    expect tab.texts(css("tbody .code")) == ["HV-0856", "HV-0931"]
    expect tab.texts(css("tbody .badge")) == ["Under way", "Due"]
  })
}

test "the sample finishes loading after a crash" {
  play(() => {
    signed_in("admin").send(Server.sample.load("a-password"))
    kill()
    start([])
    wait(1m)
    expect stages() == whole_story
  })
}

test "only the admin loads the sample, and only into an empty vault" {
  play(() => {
    (cora, _) = invited("cora", :curator)
    expect cora.send(Server.sample.load("a-password")) fails e and e.kind is :forbidden
    load_sample()
    expect load_sample() fails e and e.message == "The sample only goes into an empty vault."
  })
}

// A `time` has its exact value as a title, and that's in the request's history too.
test "no screen says anything just in a title, which needs a mouse" with test_tabs {
  play(() => {
    load_sample()
    tab = character("marit").open_tab("/")
    for path in [
      "/", "/lines", "/lines/HV-0347", "/requests/RUST/1", "/requests", "/testing", "/greenhouse",
    ] {
      tab.visit(path)
      expect tab.texts(css("main [title]:not(time):not([aria-label])")) == []
    }
  })
}
