import calls { Edit }
import test_tabs { css }
import server/scenarios { becomes_true }
import ./curation
import ./reading
import ./vault {
  ask, change_quantity, detail, play, promised, reason, record_test, set_reserve, stage, story,
  withdraw,
}

with scenarios

test "a poor result adds the step to just the requests that now need it, and says why" {
  play(cast => {
    (small, large, waiting) = (promised(cast, 40), promised(cast, 50), ask(cast.rival, 5))
    record_test(cast, sprouted: 25)

    // At 50%, the three would leave 80, 55 and 52 alive.
    expect stage(cast, small) is :ready and detail(cast.researcher, small).reason is none
    expect stage(cast, large) is :greenhouse
    expect detail(cast.researcher, large).reason
      == "The germination test of Mar 1, 2027 came in at 50%, so this request would leave 55 alive, under the reserve of 60."

    unapproved = detail(cast.rival, waiting)
    expect unapproved.terms.stage is :lab_head and unapproved.steps.has_greenhouse
    expect (unapproved.reason else "").contains("would leave 52 alive")
  })
}

test "the step is added once, goes when it's no longer needed, and can come back" {
  play(cast => {
    key = promised(cast, 90)
    for sprouted in [25, 24] { record_test(cast, sprouted: sprouted) }
    expect detail(cast.researcher, key).reason
      == "The germination test of Mar 1, 2027 came in at 50%, which added this step. The request would now leave 52 alive, under the reserve of 60."
    for sprouted in [45, 20] { record_test(cast, sprouted: sprouted) }
    expect story(cast, key)[3..].map(it => Text(it.cut('.').0))
      == ["Greenhouse step added", "Greenhouse step no longer needed", "Greenhouse step added"]
    expect reason(cast, key).contains("came in at 40%")
  })
}

test "a result leaves closed requests alone, and an old one changes nothing" {
  play(cast => {
    closed = ask(cast.researcher, 90)
    withdraw(cast.researcher, closed)
    open = promised(cast, 90)
    record_test(cast, sprouted: 25, on: "2020-01-01")
    expect stage(cast, open) is :ready
    record_test(cast, sprouted: 25)
    expect story(cast, closed) == ["Asked for 90 seeds.", "Withdrew the request."]
  })
}

test "a recount, a new reserve or a new quantity adds the step too" {
  play(cast => {
    key = ask(cast.researcher, 100)
    cause =
      each("The packet was recounted", "The line's reserve was changed", "Its quantity is 126")
    match cause {
      "The packet was recounted" =>
        _ = cast.curator.send(Server.curation.recount("HV-1", Edit.of(200, 174), "Mice"))
      "Its quantity is 126" => change_quantity(cast.researcher, key, 126)
      else => set_reserve(cast.curator, 60, 81)
    }

    expect reason(cast, key).starts_with(cause)
  })
}

test "the reason doesn't give a quantity that the request no longer has" {
  play(cast => {
    key = ask(cast.researcher, 150)
    change_quantity(cast.researcher, key, 140)
    expect detail(cast.researcher, key).reason
      == "Its quantity is 140, so this request would leave 48 alive, under the reserve of 60."
  })
}

test "the reason doesn't give a reserve that the line no longer has" {
  play(cast => {
    key = promised(cast, 90)
    record_test(cast, sprouted: 25)
    set_reserve(cast.curator, 60, 100)
    record_test(cast, sprouted: 40)
    expect reason(cast, key).ends_with("leave 88 alive, under the reserve of 100.")
  })
}

test "another lab's promise adds the step without naming anyone, and its end removes it" {
  play(cast => {
    rivals = ask(cast.rival, 50)
    key = promised(cast, 100)
    if each(true, false) {
      withdraw(cast.researcher, key)
    } else {
      vault.decline(cast.curator, key)
    }

    expect detail(cast.rival, rivals).history[1..].map(it => (it.by, it.text)) == [
      (
        none,
        "Greenhouse step added. The other promises on this line changed, so this request would leave 40 alive, under the reserve of 60.",
      ),
      (none, "Greenhouse step no longer needed. The other promises on this line changed."),
    ]
  })
}

test "the greenhouse manager sees just the requests that have ever needed the step" {
  play(cast => {
    (ordinary, deep) = (ask(cast.researcher, 10), ask(cast.rival, 150))
    change_quantity(cast.rival, deep, 15)
    expect cast.manager.send(Server.reading.list()).map(it => it.reference) == ["RUST-1"]
    expect detail(cast.manager, ordinary) fails e and e.kind is :not_found
    expect detail(cast.manager, deep).history.size == 4
  })
}

test "an open screen shows the new step and its reason" with test_tabs {
  play(cast => {
    _ = promised(cast, 90)
    tab = cast.researcher.open_tab("/requests/DRY/1")
    expect tab.texts(css(".steps strong")) == ["Lab head", "Curator", "Shipping"]
    record_test(cast, sprouted: 25)
    expect becomes_true(15s, () => tab.is_visible("With the greenhouse"))
    expect tab.texts(css(".steps strong")) == ["Lab head", "Curator", "Greenhouse", "Shipping"]
    expect tab.has_text(css(".reason"), "came in at 50%, so this request would leave 55 alive")
  })
}
