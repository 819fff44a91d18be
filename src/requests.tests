import calls { Edit }
import server/scenarios { anonymous, kill, start }
import ./people { Post, id_of }
import ./vault { ask, detail, play }
import ./reading

with scenarios

test "each lab numbers its own requests, and sees only those" {
  play(cast => {
    keys = [ask(cast.researcher, 10), ask(cast.rival, 20), ask(cast.head, 30)]
    expect keys.map(key => request.reference(key)) == ["DRY-1", "RUST-1", "DRY-2"]
    expect cast.researcher.send(Server.reading.list()).map(it => it.seeds) == [30, 10]
    expect cast.rival_head.send(Server.reading.list()).map(it => it.seeds) == [20]
    expect cast.curator.send(Server.reading.list()).size == 3

    for outsider in [cast.rival, cast.rival_head, cast.manager, cast.admin] {
      expect detail(outsider, keys[0]) fails e and e.kind is :not_found
    }

    expect detail(anonymous(), keys[0]) fails e and e.kind is :signed_out
  })
}

test "someone who moves to another lab no longer sees their old requests" {
  play(cast => {
    key = ask(cast.researcher, 10)
    move = Edit.of(Post { role: :researcher, lab: "DRY" }, Post { role: :researcher, lab: "RUST" })
    _ = cast.admin.send(Server.people.set_post(id_of(cast.admin, "rui"), move))
    expect detail(cast.researcher, key) fails e and e.kind is :not_found
    expect cast.rival.send(Server.reading.list()).is_empty()
    expect detail(cast.head, key).summary.requester == "rui"
  })
}

test "a request needs a lab and a line, and can't take a line's last seeds" {
  play(cast => {
    expect ask(cast.curator, 10) fails e and e.message == "You need to be in a lab to request seed."
    expect cast.researcher.send(Server.requests.submit("HV-9", 10, "A cross")) fails e
      and e.kind is :not_found
    expect ask(cast.researcher, 188) fails e
      and e.message == "A line keeps its last 10 living seeds, so this one can spare 187."
    _ = ask(cast.researcher, 187)
  })
}

test "a request is made once, even if it's sent again after the server is killed" {
  play(cast => {
    same_call = cast.researcher.with_header("idempotency-key", "k1")
    first = ask(same_call, 10)
    kill()
    start([])
    expect ask(same_call, 10) == first
    expect cast.researcher.send(Server.reading.list()).size == 1
  })
}
