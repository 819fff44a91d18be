// A request that a test puts on hold names that test.
import calls { Edit }
import test_tabs { css }
import server/scenarios { wait }
import ./curation
import ./lines { tested }
import ./vault {
  abandon_test, book, booked, change_quantity, committed, finish_test, grow, packet_of,
  play_on_9_january, promised, reason, record_test, rescue, stage, start_test, stock, story,
  withdraw,
}

with scenarios

test "a poor result holds a request with bench space, whose history and page name it"
    with test_tabs {
  play_on_9_january(cast => {
    key = promised(cast, 100)
    id = start_test(cast.curator, 50)
    book(cast.manager, key)
    wait(24h * 7)
    finish_test(cast.curator, id, 5)
    expect "{packet_of(cast).germination.due_on()}" == "2029-01-09"

    tab = cast.researcher.open_tab("/requests/DRY/1")
    expect tab.texts(css(".stage")) == ["Held"]
    expect tab.texts(css(".history .prose")).last()
      == "Put on hold. The germination test of Jan 9, 2027 came in at 10%, so this request would leave 5 alive, and a line keeps its last 10."
    expect (tab.texts(css(".history small")).last() else "").starts_with("The vault")
    expect tab.has_text(
      css(".reason"),
      "The germination test of Jan 9, 2027 came in at 10%, which put this request on hold. It would now leave 5 alive",
    )
  })
}

test "a test's start holds a request with bench space, which then isn't just waiting for it" {
  play_on_9_january(cast => {
    key = booked(cast, 180)
    _ = start_test(cast.curator, 10)
    expect stage(cast, key) is :held
    expect reason(cast, key)
      == "The germination test started on Jan 9, 2027 took 10 seeds, which put this request on hold. It would now leave 8 alive, under the reserve of 60."
    expect (story(cast, key).last() else "").starts_with(
      "Put on hold. The germination test started on Jan 9, 2027"
    )
  })
}

test "a result from elsewhere, or a harvest's, holds a request with bench space and is named" {
  play_on_9_january(cast => {
    key = booked(cast, 150)
    poor = tested(5, on: "2027-01-08")
    if each(true, false) {
      _ = cast.curator.send(Server.curation.record_test("HV-1", poor))
    } else {
      rescue(cast)
      grow(cast, 2, sown: 10, harvested: 10)
      stock(cast, 2, 10, poor)
    }

    named = "The germination test of Jan 8, 2027 came in at 10%,"
    expect reason(cast, key).starts_with(named)
      and (story(cast, key).last() else "").contains(named)
  })
}

test "a hold is told once, and its test isn't blamed for a later one" {
  play_on_9_january(cast => {
    key = booked(cast, 150)
    for sprouted in [5, 4] { record_test(cast, sprouted: sprouted, on: "2027-01-09") }
    expect reason(cast, key)
      .contains("at 10%, which put this request on hold. It would now leave 4 alive")
    record_test(cast, sprouted: 10, on: "2027-01-09")
    expect stage(cast, key) is :ready

    // The recount holds it, so the result that follows doesn't.
    _ = cast.curator.send(Server.curation.recount("HV-1", Edit.of(200, 199), "Mice"))
    record_test(cast, sprouted: 9, on: "2027-01-09")
    expect stage(cast, key) is :held and not reason(cast, key).contains("germination test")
    expect story(cast, key)[5..].map(it => Text(it.cut('.').0))
      == ["Put on hold", "No longer on hold"]
  })
}

test "a hold outlasts the abandoned test that caused it, until a recount ends it" {
  play_on_9_january(cast => {
    key = booked(cast, 180)
    expect stage(cast, key) is :ready and committed(cast) == 4
    abandon_test(cast.curator, start_test(cast.curator, 10))
    expect stage(cast, key) is :held
    expect reason(cast, key)
      == "The germination test started on Jan 9, 2027 took 10 seeds, which put this request on hold. It would now leave 8 alive, under the reserve of 60."

    _ = cast.curator.send(Server.curation.recount("HV-1", Edit.of(190, 193), "Found some"))
    expect stage(cast, key) is :ready
    expect story(cast, key).last() == "No longer on hold. The packet was recounted."
  })
}

test "a smaller quantity ends a hold" {
  play_on_9_january(cast => {
    key = booked(cast, 150)
    record_test(cast, sprouted: 5, on: "2027-01-09")
    change_quantity(cast.researcher, key, 100)
    expect story(cast, key).last() == "No longer on hold. Its quantity is 100."
    expect reason(cast, key).starts_with("Its quantity is 100")
  })
}

test "a hold ends when a promise that's ahead of the request does" {
  play_on_9_january(cast => {
    (ahead, key) = (promised(cast, 50), booked(cast, 100))
    record_test(cast, sprouted: 5, on: "2027-01-09")
    withdraw(cast.researcher, ahead)
    expect stage(cast, key) is :ready
    expect story(cast, key).last() == "No longer on hold. The other promises on this line changed."
  })
}
