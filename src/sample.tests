import test_tabs { css }
import server/scenarios { TestClient, anonymous, as_user, kill, start, wait }
import ./account { signed_in }
import ./main { play }
import ./people { invited }
import ./reading

with scenarios

pub fn load_sample() {
  signed_in("admin").send(Server.sample.load("a-password"))
  wait(1m)
}

pub fn character(name: Str) -> TestClient {
  as_user(name)
    .with_login(anonymous().post_call(Server.account.sign_in("{name}@vault.example", "a-password")))
}

fn stages() -> List<Text> {
  character("marit")
    .send(Server.reading.list())
    .map(it => "{it.reference} {it.stage.name}")
    .sorted()
}

const whole_story: List<Text> = [
  "DRY-1 shipped", "DRY-2 ready", "DRY-3 lab_head", "DRY-4 awaiting_test",
  "RUST-1 greenhouse", "RUST-2 curator", "RUST-3 declined", "RUST-4 ready", "RUST-5 lab_head",
]

test "the admin loads the sample, which has a request at each step" with test_tabs {
  play(() => {
    tab = signed_in("admin").open_tab("/")
    tab.type("A password for the sample's people", "a-password")
    tab.click("Load the sample")
    wait(1m)
    expect tab.count(css("tbody tr")) == 8 and stages() == whole_story
    tab.click("Console")
    expect not tab.is_visible("Load the sample")
    expect tab.texts(css(".stats dd")) == ["0", "0", "9", "2"]
  })
}

test "the sample has a test under way, and a line that's due" with test_tabs {
  play(() => {
    load_sample()
    tab = character("marit").open_tab("/testing")
    expect tab.texts(css("tbody .code")) == ["HV-0856", "HV-0931"]
    expect tab.texts(css("tbody .badge")) == ["Under way", "Due"]
  })
}

test "the sample finishes loading after a crash" {
  play(() => {
    signed_in("admin").send(Server.sample.load("a-password"))
    kill()
    start([])
    wait(1m)
    expect stages() == whole_story
  })
}

test "only the admin loads the sample, and only into an empty vault" {
  play(() => {
    (cora, _) = invited("cora", :curator)
    expect cora.send(Server.sample.load("a-password")) fails e and e.kind is :forbidden
    load_sample()
    expect load_sample() fails e and e.message == "The sample only goes into an empty vault."
  })
}

// A `time` has its exact value as a title, and that's in the request's history too.
test "no screen says anything just in a title, which needs a mouse" with test_tabs {
  play(() => {
    load_sample()
    tab = character("marit").open_tab("/")
    for path in [
      "/", "/lines", "/lines/HV-0347", "/requests/RUST/1", "/requests", "/testing", "/greenhouse",
    ] {
      tab.visit(path)
      expect tab.texts(css("main [title]:not(time):not([aria-label])")) == []
    }
  })
}
