import calls { Edit }
import test_tabs { css }
import server/scenarios { anonymous, kill, start }
import ./lines { gauge_figures, sweep }
import ./people { Post, id_of }
import ./vault { ask, detail, play }
import ./reading

with scenarios

test "each lab numbers its own requests, and sees only those" {
  play(cast => {
    keys = [ask(cast.researcher, 10), ask(cast.rival, 20), ask(cast.head, 30)]
    expect keys.map(key => request.reference(key)) == ["DRY-1", "RUST-1", "DRY-2"]
    expect cast.researcher.send(Server.reading.list()).map(it => it.seeds) == [30, 10]
    expect cast.rival_head.send(Server.reading.list()).map(it => it.seeds) == [20]
    expect cast.curator.send(Server.reading.list()).size == 3

    for outsider in [cast.rival, cast.rival_head, cast.manager, cast.admin] {
      expect detail(outsider, keys[0]) fails e and e.kind is :not_found
    }

    expect detail(anonymous(), keys[0]) fails e and e.kind is :signed_out
  })
}

test "someone who moves to another lab no longer sees their old requests" {
  play(cast => {
    key = ask(cast.researcher, 10)
    move = Edit.of(Post { role: :researcher, lab: "DRY" }, Post { role: :researcher, lab: "RUST" })
    _ = cast.admin.send(Server.people.set_post(id_of(cast.admin, "rui"), move))
    expect detail(cast.researcher, key) fails e and e.kind is :not_found
    expect cast.rival.send(Server.reading.list()).is_empty()
    expect detail(cast.head, key).summary.requester == "rui"
  })
}

test "a request needs a lab and a line, and can't take a line's last seeds" {
  play(cast => {
    expect ask(cast.curator, 10) fails e and e.message == "You need to be in a lab to request seed."
    expect cast.researcher.send(Server.requests.submit("HV-9", 10, "A cross")) fails e
      and e.kind is :not_found
    expect ask(cast.researcher, 188) fails e
      and e.message == "A line keeps its last 10 living seeds, so this one can spare 187."
    _ = ask(cast.researcher, 187)
  })
}

test "a request is made once, even if it's sent again after the server is killed" {
  play(cast => {
    same_call = cast.researcher.with_header("idempotency-key", "k1")
    first = ask(same_call, 10)
    kill()
    start([])
    expect ask(same_call, 10) == first
    expect cast.researcher.send(Server.reading.list()).size == 1
  })
}

// ## Through the page

test "the gauge and the forecast follow the quantity as it's typed" with test_tabs {
  play(cast => {
    tab = cast.researcher.open_tab("/lines/HV-1")
    tab.type("How many seeds", "125")
    expect gauge_figures(tab) == ["200", "160", "0", "125", "60", "60"]
    expect tab.has_text(
      css(".forecast"),
      "That leaves 60 alive. It needs your lab head, then the curator.",
    )
    tab.type("How many seeds", "150")
    expect tab.has_text(css(".forecast"), "That leaves 40 alive, under the reserve of 60.")
    expect [sweep(tab, "asked"), sweep(tab, "left")] == ["202.5", "54.0"]
    expect tab.attribute(css(".gauge"), "data-depth") == "into_reserve"

    tab.type("How many seeds", "188")
    tab.type("What it's for", "A cross")
    tab.click("Send the request")
    expect tab.has_text(css("form"), "so this one can spare 187.")
    expect not cast.curator.open_tab("/lines/HV-1", browser: "curator").is_visible("Request seed")
  })
}

test "a request is made once whatever the network does, and is then listed" with test_tabs {
  play(cast => {
    _ = ask(cast.rival, 33)
    tab = cast.researcher.open_tab("/lines/HV-1")
    tab.type("How many seeds", "20")
    tab.type("What it's for", "Root angles")
    tab.set_network(each(:ok, :lost_request(1), :lost_reply(1)))
    tab.click("Send the request")
    test_tabs.wait(45s)
    expect tab.address() == "/requests/DRY/1" and tab.is_visible("Root angles")
    expect gauge_figures(tab) == ["200", "160", "0", "20", "60", "144"]
    expect tab.texts(css(".history .prose")) == ["Asked for 20 seeds."]

    tab.click("Requests")
    expect tab.texts(css("tbody td"))[1..4] == ["rui", "Drought", "20"]
      and tab.count(css("tbody tr")) == 1
    tab.visit("/requests/RUST/1")
    expect tab.is_visible("There's no such request, or it isn't yours to see.")
  })
}
