// A request's page and history never give a false cause.
import calls { Edit }
import test_tabs { css }
import server/scenarios
import ../share/packet { Count }
import ./curation
import ./lines { tested }
import ./vault {
  Cast, book, booked, committed, give_up, grow, packet_of, play_on_9_january, promised, reason,
  record_test, set_reserve, stage, stock, story, strike_out,
}

with scenarios

// Sows 20 on the first grow-out's trays, and stocks the 20 that they yield.
fn grow_and_stock(cast: Cast, sprouted: Count) {
  grow(cast, 1, sown: 20, harvested: 20)
  stock(cast, 1, 20, tested(sprouted, on: "2027-01-09"))
}

const poor_test = "The germination test of Jan 9, 2027 came in at 10%"

test "a poor test of a request's own harvest is named, also once it has trays again"
    with test_tabs {
  play_on_9_january(cast => {
    key = booked(cast, 150)
    expect stage(cast, key) is :ready
    grow_and_stock(cast, 5)
    named = "{poor_test}, which put this request on hold. It would now leave 5 alive"
    tab = cast.researcher.open_tab("/requests/DRY/1")
    expect tab.texts(css(".stage")) == ["With the greenhouse"]
    expect tab.has_text(css(".reason"), named)
    expect tab.texts(css(".history .prose"))[5..] == [
      "Took the harvest into stock, which ends the greenhouse's commitment.",
      "Put on hold. {poor_test}, so this request would leave 5 alive, and a line keeps its last 10.",
    ]

    book(cast.manager, key)
    tab.reload()
    expect tab.texts(css(".stage")) == ["Held"] and committed(cast) == 3
    expect tab.has_text(css(".reason"), named)
  })
}

test "the test that holds a request is still named once its grow-out is given up" {
  play_on_9_january(cast => {
    key = booked(cast, 150)
    record_test(cast, sprouted: 5, on: "2027-01-09")
    give_up(cast.manager, 1)
    expect stage(cast, key) is :greenhouse and reason(cast, key).starts_with(poor_test)
  })
}

test "a request's own harvest's test is named if it takes that request back into the reserve" {
  play_on_9_january(cast => {
    key = booked(cast, 150)
    set_reserve(cast.curator, 60, 24)
    expect reason(cast, key) == ""
    grow_and_stock(cast, 20)
    named = "A harvest was mixed in, and the packet tested at 40%, so this request would leave 20 alive, under the reserve of 24."
    expect stage(cast, key) is :greenhouse and reason(cast, key) == named
    expect story(cast, key).last() == "Greenhouse step added. {named}"
  })
}

test "one harvest's test adds a lapsed step afresh and holds the next request, until it's struck" {
  play_on_9_january(cast => {
    (first, second) = (booked(cast, 140), booked(cast, 10))
    set_reserve(cast.curator, 60, 20)
    grow_and_stock(cast, 9)
    expect stage(cast, first) is :greenhouse
    expect story(cast, first)[6..] == [
      "Greenhouse step no longer needed. It had stopped dipping into the reserve before its grow-out ended.",
      "Greenhouse step added. A harvest was mixed in, and the packet tested at 18%, so this request would leave 10 alive, under the reserve of 20.",
    ]
    expect stage(cast, second) is :held
    expect story(cast, second).last()
      == "Put on hold. The germination test of Jan 9, 2027 came in at 18%, so this request would leave 9 alive, and a line keeps its last 10."

    strike_out(cast.curator)
    expect stage(cast, first) is :ready and stage(cast, second) is :ready
    expect packet_of(cast).counted == 200
  })
}

test "a packet that has got worse isn't said to have recovered, or to have ended the step" {
  play_on_9_january(cast => {
    key = booked(cast, 140)
    record_test(cast, sprouted: 25, on: "2027-01-09")
    set_reserve(cast.curator, 60, 20)
    if each(true, false) { give_up(cast.manager, 1) } else { grow_and_stock(cast, 20) }
    expect story(cast, key).last()
      == "Greenhouse step no longer needed. It had stopped dipping into the reserve before its grow-out ended."
  })
}

test "a quantity isn't blamed for what has happened to the line since" {
  play_on_9_january(cast => {
    key = booked(cast, 150)
    _ = cast.curator.send(Server.curation.recount("HV-1", Edit.of(200, 155), "Mice"))
    expect stage(cast, key) is :held
    expect reason(cast, key)
      == "Its quantity is 150, and the line has changed since this step was added. The request would now leave 4 alive, under the reserve of 60."
  })
}

test "a test that's struck out is no longer given as the reason for a step or a hold" {
  play_on_9_january(cast => {
    is_held = each(true, false)
    key = if is_held { booked(cast, 150) } else { promised(cast, 100) }
    record_test(cast, sprouted: 5, on: "2027-01-09")
    record_test(cast, sprouted: 6, on: "2026-12-01")
    told = story(cast, key)
    strike_out(cast.curator)
    (deed, left) = if is_held { ("put this request on hold", 6) } else { ("added this step", 12) }
    expect reason(cast, key)
      == "The test that {deed} has been struck out. The germination test of Dec 1, 2026 came in at 12%, and the request would now leave {left} alive, under the reserve of 60."
    expect story(cast, key) == told
  })
}
