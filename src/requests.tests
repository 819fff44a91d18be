import calls { Edit }
import test_tabs { css }
import server/scenarios { anonymous, kill, start }
import ../share/wording { reference }
import ./approvals
import ./lines { gauge_figures, sweep }
import ./people { Post, id_of }
import ./reading
import ./vault {
  approve, ask, change_quantity, decline, detail, packet_of, play, promised, seen, stage, story,
  withdraw,
}

with scenarios

test "each lab numbers its own requests, and sees only those" {
  play(cast => {
    keys = [ask(cast.researcher, 10), ask(cast.rival, 20), ask(cast.head, 30)]
    expect keys.map(key => reference(key)) == ["DRY-1", "RUST-1", "DRY-2"]
    expect cast.researcher.send(Server.reading.list()).map(it => it.seeds) == [30, 10]
    expect cast.rival_head.send(Server.reading.list()).map(it => it.seeds) == [20]
    expect cast.curator.send(Server.reading.list()).size == 3

    for outsider in [cast.rival, cast.rival_head, cast.manager, cast.admin] {
      expect detail(outsider, keys[0]) fails e and e.kind is :not_found
    }

    expect detail(anonymous(), keys[0]) fails e and e.kind is :signed_out
  })
}

test "someone who moves to another lab no longer sees their old requests" {
  play(cast => {
    key = ask(cast.researcher, 10)
    move = Edit.of(Post { role: :researcher, lab: "DRY" }, Post { role: :researcher, lab: "RUST" })
    _ = cast.admin.send(Server.people.set_post(id_of(cast.admin, "rui"), move))
    expect detail(cast.researcher, key) fails e and e.kind is :not_found
    expect cast.rival.send(Server.reading.list()).is_empty()
    expect detail(cast.head, key).summary.requester == "rui"
  })
}

test "a request needs a lab and a line, and can't take a line's last seeds" {
  play(cast => {
    expect ask(cast.curator, 10) fails e and e.message == "You need to be in a lab to request seed."
    expect cast.researcher.send(Server.requests.submit("HV-9", 10, "A cross")) fails e
      and e.kind is :not_found
    expect ask(cast.researcher, 188) fails e
      and e.message == "A line keeps its last 10 living seeds, so this one can spare 187."
    _ = ask(cast.researcher, 187)
  })
}

test "a request is made once, even if it's sent again after the server is killed" {
  play(cast => {
    same_call = cast.researcher.with_header("idempotency-key", "k1")
    first = ask(same_call, 10)
    kill()
    start([])
    expect ask(same_call, 10) == first
    expect cast.researcher.send(Server.reading.list()).size == 1
  })
}

test "changing the quantity clears the approvals and frees the seeds, but keeps the history" {
  play(cast => {
    key = promised(cast, 100)
    expect change_quantity(cast.researcher, key, 100) fails e
      and e.message == "That's the quantity already."
    expect change_quantity(cast.researcher, key, 188) fails e
      and e.message.ends_with("can spare 187.")
    expect stage(cast, key) is :ready and packet_of(cast).promised == 100

    change_quantity(cast.researcher, key, 90)
    steps = detail(cast.head, key).steps
    expect steps.lab_head is none and steps.curator is none
    expect stage(cast, key) is :lab_head and packet_of(cast).promised == 0
    expect story(cast, key) == [
      "Asked for 100 seeds.",
      "Approved 100 seeds, as lab head.",
      "Promised 100 seeds, as curator.",
      "Changed the quantity from 100 to 90, which cleared 2 approvals.",
    ]
  })
}

test "a lab head who saw one quantity can't approve another" {
  play(cast => {
    key = ask(cast.researcher, 10)
    approving = Server.approvals.approve(seen(cast.head, key))
    change_quantity(cast.researcher, key, 100)
    expect cast.head.send(approving) fails e and e.code == "changed_elsewhere"
  })
}

test "ending a request frees its seeds, once, and closes it for good" {
  play(cast => {
    (_, key) = (promised(cast, 30), promised(cast, 50))
    match each(0, 1, 2) {
      0 => withdraw(cast.researcher, key)
      1 => decline(cast.head, key)
      else => decline(cast.curator, key)
    }

    expect withdraw(cast.researcher, key) fails e and e.message == "This request has been closed."
    expect decline(cast.curator, key) fails e and e.message == "This request has been closed."
    expect change_quantity(cast.researcher, key, 5) fails e
      and e.message == "This request has been closed."
    expect packet_of(cast).promised == 30
  })
}

test "only its requester changes or withdraws a request, and a colleague can't decline it" {
  play(cast => {
    key = ask(cast.head, 20)
    for other in [cast.researcher, cast.curator] {
      expect change_quantity(other, key, 5) fails e
        and e.message == "Only its requester can do that."
      expect withdraw(other, key) fails e and e.message == "Only its requester can do that."
    }

    expect decline(cast.researcher, key) fails e
      and e.message == "This request isn't yours to decline."
  })
}

// ## Through the page

test "the gauge and the forecast follow the quantity as it's typed" with test_tabs {
  play(cast => {
    tab = cast.researcher.open_tab("/lines/HV-1")
    tab.type("How many seeds", "125")
    expect gauge_figures(tab) == ["200", "160", "0", "125", "60", "60"]
    expect tab.has_text(
      css(".forecast"),
      "That leaves 60 alive. It needs your lab head, then the curator.",
    )
    tab.type("How many seeds", "150")
    expect tab.has_text(css(".forecast"), "That leaves 40 alive, under the reserve of 60.")
    expect [sweep(tab, "asked"), sweep(tab, "left")] == ["202.5", "54.0"]
    expect tab.attribute(css(".gauge"), "data-depth") == "into_reserve"

    tab.type("How many seeds", "188")
    tab.type("What it's for", "A cross")
    tab.click("Send the request")
    expect tab.has_text(css("form"), "so this one can spare 187.")
    expect not cast.curator.open_tab("/lines/HV-1", browser: "curator").is_visible("Request seed")
  })
}

test "a request is made once whatever the network does, and is then listed" with test_tabs {
  play(cast => {
    _ = ask(cast.rival, 33)
    tab = cast.researcher.open_tab("/lines/HV-1")
    tab.type("How many seeds", "20")
    tab.type("What it's for", "Root angles")
    tab.set_network(each(:ok, :lost_request(1), :lost_reply(1)))
    tab.click("Send the request")
    test_tabs.wait(45s)
    expect tab.address() == "/requests/DRY/1" and tab.is_visible("Root angles")
    expect gauge_figures(tab) == ["200", "160", "0", "20", "60", "144"]
    expect tab.texts(css(".history .prose")) == ["Asked for 20 seeds."]

    tab.click("Requests")
    expect tab.texts(css("tbody td"))[1..4] == ["rui", "Drought", "20"]
      and tab.count(css("tbody tr")) == 1
    tab.visit("/requests/RUST/1")
    expect tab.is_visible("There's no such request, or it isn't yours to see.")
  })
}

test "a requester changes the quantity, and then withdraws the request" with test_tabs {
  play(cast => {
    (_, key) = (promised(cast, 25), promised(cast, 60))
    tab = cast.researcher.open_tab("/requests/DRY/2")
    tab.click("Change the quantity")
    tab.type("How many seeds", "50")

    // Its own 60 seeds would be freed, so only the other 25 count against it.
    expect tab.has_text(css(".forecast"), "That leaves 100 alive.")
    tab.click("Start again with this quantity")
    expect tab.texts(css(".steps small")) == ["Waiting", "", ""]
    expect gauge_figures(tab) == ["200", "160", "25", "50", "60", "100"]

    tab.click("Withdraw")
    tab.click("Withdraw it")
    expect stage(cast, key) is :withdrawn and tab.count(css(".actions button")) == 0
  })
}

test "the forecast for a new quantity frees no seeds if none were promised" with test_tabs {
  play(cast => {
    _ = promised(cast, 25)
    approve(cast.head, ask(cast.researcher, 60))
    tab = cast.researcher.open_tab("/requests/DRY/2")
    tab.click("Change the quantity")
    tab.type("How many seeds", "50")
    expect tab.has_text(css(".forecast"), "That leaves 100 alive.")
  })
}

test "a lab head has to say why they decline a request" with test_tabs {
  play(cast => {
    key = ask(cast.researcher, 20)
    tab = cast.head.open_tab("/requests/DRY/1")
    tab.click("Decline")
    tab.type("Why", " ")
    tab.click("Decline the request")
    expect stage(cast, key) is :lab_head
    tab.type("Why", "We have some in the fridge")
    tab.click("Decline the request")
    expect story(cast, key).last() == "Declined: We have some in the fridge"
  })
}

test "nobody is offered a quantity of a line that can spare none" with test_tabs {
  play(cast => {
    _ = (ask(cast.rival, 20), promised(cast, 187))
    tab = cast.rival.open_tab("/requests/RUST/1")
    expect tab.texts(css(".actions button")) == ["Hand over", "Withdraw"]
    tab.visit("/lines/HV-1")
    expect tab.has_text(css(".summary"), "No seed can go")
      and not tab.is_visible("Send the request")
    expect detail(cast.researcher, ("DRY", 1)).actions == [:change_quantity, :hand_over, :withdraw]
  })
}
