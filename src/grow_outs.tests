import tasks
import test_tabs { css }
import server/scenarios
import ./curation
import ./lines { tested }
import ./people { invited }
import ./shipping
import ./vault {
  Cast, approve, book, booked, change_quantity, committed, give_up, grow, harvest, packet_of, play,
  promise, promised, promised_to, reason, record_test, rescue, ship, sow, stage, stock, story,
}

with scenarios

test "a harvest frees its trays, and only counts once the curator has stocked it" {
  play(cast => {
    key = booked(cast, 150)
    expect harvest(cast, 1, 400) fails e and e.kind is :invalid
    expect sow(cast, 1, 26) fails e
      and e.message
        == "One sowing takes at most 25 seeds, which is half of those that nobody has been promised."
    ship(cast.curator, key)
    sow(cast, 1, 15)
    expect sow(cast, 1, 15) fails e and e.kind is :invalid
    expect packet_of(cast).counted == 35 and committed(cast) == 3

    harvest(cast, 1, 400)
    expect packet_of(cast).counted == 35 and committed(cast) == 0
    expect stock(cast, 1, 365, tested(47, on: "2027-01-14")) fails e
      and e.message == "The mix's test can't be older than the packet's, of Jan 15, 2027."

    stocking = Server.grow_outs.stock(1, 365, tested(47, on: "2027-03-01"))
    cast.curator.send(stocking)
    expect cast.curator.send(stocking) fails e and e.message == "This grow-out isn't at that step."
    expect packet_of(cast).counted == 400 and packet_of(cast).alive() == 376
    expect cast.rival.send(Server.ledger.of_line("HV-1")).tests.map(it => it.germination.sprouted)
      == [47, 40]
  })
}

test "a sowing takes at most half of the unpromised seeds, and no more is stocked than grew" {
  play(cast => {
    _ = promised(cast, 99)
    rescue(cast)
    expect sow(cast, 1, 52) fails e and e.message.starts_with("One sowing takes at most 51 seeds,")
    sow(cast, 1, 51)
    expect packet_of(cast).counted == 149

    // The mix's test is dated before the harvest was recorded, as late paperwork is.
    harvest(cast, 1, 380)
    expect stock(cast, 1, 381, tested(40, on: "2027-02-01")) fails e
      and e.message.starts_with("The harvest was 380 seeds.")
    stock(cast, 1, 380, tested(40, on: "2027-02-01"))
    expect packet_of(cast).counted == 529
  })
}

test "a harvest releases a held request, and takes the step away from another" {
  play(cast => {
    (held, behind) = (promised(cast, 120), promised(cast, 5))
    record_test(cast, sprouted: 5)
    book(cast.manager, held)
    grow(cast, 1, sown: 38, harvested: 300)
    expect stage(cast, held) is :held and stage(cast, behind) is :greenhouse
    stock(cast, 1, 300, tested(35, on: "2027-03-01"))
    expect stage(cast, held) is :ready and stage(cast, behind) is :ready
    expect story(cast, behind).last()
      == "Greenhouse step no longer needed. A harvest was mixed in, and the packet tested at 70%."
  })
}

test "a request that still dips after its harvest needs bench space again" {
  play(cast => {
    key = booked(cast, 150)
    grow(cast, 1, sown: 10, harvested: 12)
    expect stage(cast, key) is :ready
    stock(cast, 1, 12, tested(40, on: "2027-03-01"))
    expect stage(cast, key) is :greenhouse
  })
}

test "sowing a rescue can add the step to a request" {
  play(cast => {
    key = promised(cast, 120)
    rescue(cast, trays: 6)
    expect rescue(cast) fails e and e.kind is :invalid
    sow(cast, 1, 10)
    expect reason(cast, key).starts_with("Some seed was sown")
  })
}

test "a grow-out that's given up sends its unshipped request back to the greenhouse" {
  play(cast => {
    key = booked(cast, 150)
    sow(cast, 1, 10)
    expect give_up(cast.manager, 1) fails e and e.code == "changed_elsewhere"
    give_up(cast.manager, 1, growth: :sown(10))
    expect stage(cast, key) is :greenhouse and committed(cast) == 0
    expect story(cast, key).last()
      == "Gave up the grow-out, which takes back the greenhouse's approval: Mildew"
  })
}

test "sown trays outlive their request's booking, and don't stand in for a new one" {
  play(cast => {
    key = booked(cast, 150)
    sow(cast, 1, 10)
    change_quantity(cast.researcher, key, 140)
    approve(cast.head, key)
    promise(cast.curator, key)
    expect stage(cast, key) is :greenhouse and committed(cast) == 3

    book(cast.manager, key)
    give_up(cast.manager, 1, growth: :sown(10))
    expect stage(cast, key) is :ready and committed(cast) == 3
  })
}

test "the manager grows, the curator stocks, and a lab does neither" {
  play(cast => {
    rescue(cast, trays: 2)
    other = each(cast.curator, cast.head)
    expect other.send(Server.grow_outs.rescue("HV-1", "North", 1)) fails e and e.kind is :forbidden
    expect other.send(Server.grow_outs.sow(1, 5)) fails e and e.kind is :forbidden
    expect other.send(Server.grow_outs.harvest(1, 5)) fails e and e.kind is :forbidden
    expect give_up(other, 1) fails e and e.kind is :forbidden
    expect cast.manager.send(Server.grow_outs.stock(1, 5, tested(40))) fails e
      and e.kind is :forbidden
    expect cast.head.send(Server.grow_outs.list()) fails e and e.kind is :forbidden
  })
}

test "before a shipment, the manager can give up its grow-out and a curator can't" {
  play(cast => {
    _ = booked(cast, 140)
    expect give_up(cast.curator, 1) fails e
      and e.message == "Only a greenhouse manager can do that."
    give_up(cast.manager, 1)
    expect committed(cast) == 0
  })
}

test "after a shipment, only a curator other than the requester gives up its unsown grow-out" {
  play(cast => {
    (requester, _) = invited("cy", :curator, lab: "DRY")
    key = promised_to(cast, requester, 140)
    book(cast.manager, key)
    ship(cast.curator, key)
    expect give_up(cast.manager, 1) fails e
      and e.message == "Its request has shipped, so only a curator can give it up unsown."
    expect give_up(requester, 1) fails e
      and e.message == "It's for your own request, so another curator has to do that."
    expect not requester.send(Server.grow_outs.list())[0].may_give_up and committed(cast) == 3

    if each(true, false) {
      give_up(cast.curator, 1)
    } else {
      sow(cast, 1, 10)
      expect give_up(cast.curator, 1, growth: :sown(10)) fails e and e.kind is :forbidden
      give_up(cast.manager, 1, growth: :sown(10))
    }

    expect committed(cast) == 0 and story(cast, key).last() == "Shipped 140 seeds."
  })
}

test "if the manager backs out as the curator ships, just one of them succeeds" {
  play(cast => {
    key = booked(cast, 140)
    shipment = Server.shipping.ship(vault.seen(cast.curator, key))
    backing_out = Server.grow_outs.give_up(Seen.of(Progress { number: 1, growth: :booked }), "No")
    shipper = each(0, 1)
    replies = tasks.map_index(2, i => if i == shipper {
      cast.curator.post_call(shipment)
    } else {
      cast.manager.post_call(backing_out)
    })

    expect replies.map(reply => reply.status()).sorted()[1] == 403
    expect (stage(cast, key), committed(cast)) is (:shipped, 3) | (:greenhouse, 0)
  })
}

// ## Through the page

test "a weak line is rescued, sown, harvested and stocked" with test_tabs {
  play(cast => {
    record_test(cast, sprouted: 10)
    tab = cast.manager.open_tab("/greenhouse")
    expect tab.texts(css(".neglected small")) == ["HV-1 · 40 alive, with a reserve of 60"]
    tab.click("Rescue Bere (HV-1)")
    tab.type(css("select[name=bench]"), "North (6 free)")
    tab.type("Trays", "2")
    tab.click("Book")
    expect tab.count(css(".neglected")) == 0 and tab.is_visible("4 of 6 trays free")

    tab.click("Sow grow-out 1")
    tab.type("Seeds taken from the packet", "30")
    tab.click("Record the sowing")
    tab.click("Harvest grow-out 1")
    tab.type("Seeds harvested", "330")
    tab.click("Record the harvest")
    expect tab.is_visible("6 of 6 trays free") and not tab.is_visible("Stock grow-out 1")

    vault_tab = cast.curator.open_tab("/greenhouse", browser: "cora")
    expect not vault_tab.is_visible("Give up grow-out 1")
    vault_tab.click("Stock grow-out 1")
    vault_tab.type("Seeds sown", "50")
    vault_tab.type("Seeds sprouted", "35")
    vault_tab.type("Tested on", "2027-03-01")
    vault_tab.click("Add to the packet")
    expect vault_tab.texts(css("tbody .badge")) == ["In stock"]
    expect (packet_of(cast).counted, packet_of(cast).alive()) == (500, 350)
  })
}

test "a manager is told how much they can sow, and can give a grow-out up" with test_tabs {
  play(cast => {
    key = booked(cast, 150)
    tab = cast.manager.open_tab("/greenhouse")
    tab.click("Sow grow-out 1")
    expect tab.texts(css(".sowing-hint")) == [
      "The packet has 50 seeds that nobody has been promised, at 80%. One sowing takes at most 25, in case the crop fails.",
    ]
    record_test(cast, sprouted: 15)
    scenarios.wait(15s)
    expect tab.texts(css(".sowing-hint")) == [
      "The packet has 50 seeds that nobody has been promised, at 30%. One sowing takes at most 25, in case the crop fails. Sowing more than 16 holds up a promised shipment until the harvest.",
    ]
    tab.click("Cancel")
    tab.click("Give up grow-out 1")
    tab.type("Why", "The heating failed")
    tab.click("Give it up")
    expect tab.is_visible("The heating failed") and stage(cast, key) is :greenhouse
  })
}

test "a last single seed can be sown, and then nobody is offered Sow" with test_tabs {
  play(cast => {
    _ = cast.curator.send(Server.curation.recount("HV-1", calls.Edit.of(200, 1), "Mice"))
    for _ in 0..2 { rescue(cast) }

    tab = cast.manager.open_tab("/greenhouse")
    tab.click("Sow grow-out 1")
    tab.type("Seeds taken from the packet", "1")
    tab.click("Record the sowing")
    expect packet_of(cast).counted == 0
    expect tab.is_visible("No seed to sow") and not tab.is_visible("Sow grow-out 2")
  })
}

test "Stock isn't offered for a full packet, or one whose saved test is dated ahead"
    with test_tabs {
  play(cast => {
    rescue(cast)
    grow(cast, 1, sown: 10, harvested: 90)
    obstacle = each("Its packet is full", "Stock it from Mar 1, 2027")
    if obstacle == "Its packet is full" {
      _ = cast.curator.send(Server.curation.recount("HV-1", calls.Edit.of(190, 1_000_000), "More"))
    } else {
      record_test(cast, sprouted: 45, on: "2027-03-01")
      scenarios.move_clock(-10h)
    }

    tab = cast.curator.open_tab("/greenhouse")
    expect tab.is_visible(obstacle) and not tab.is_visible("Stock grow-out 1")
  })
}

test "once its request ships, Give up moves from the manager's screen to the curator's"
    with test_tabs {
  play(cast => {
    key = booked(cast, 140)
    manager = cast.manager.open_tab("/greenhouse", browser: "gus")
    curator = cast.curator.open_tab("/greenhouse", browser: "cora")
    expect manager.texts(css(".cell-buttons button")) == ["Sow", "Give up"]
    expect curator.count(css(".cell-buttons button")) == 0

    ship(cast.curator, key)
    scenarios.wait(15s)
    expect manager.texts(css(".cell-buttons button")) == ["Sow"]
    curator.click("Give up grow-out 1")
    curator.type("Why", "Another bank has this line")
    curator.click("Give it up")
    expect curator.is_visible("Another bank has this line")
      and curator.is_visible("6 of 6 trays free")
  })
}

test "a line whose rescue has failed is listed as weak again" with test_tabs {
  play(cast => {
    record_test(cast, sprouted: 10)
    rescue(cast, trays: 4)
    give_up(cast.manager, 1)
    tab = cast.manager.open_tab("/greenhouse")
    expect tab.is_visible("Rescue Bere (HV-1)")
    expect tab.texts(css("tbody small")) == ["HV-1 · A rescue", "4 trays", "Mildew"]
  })
}

test "a manager finds a line by typing, and books a grow-out for it" with test_tabs {
  play(cast => {
    _ = cast.curator.send(Server.lines.add(lines.new_line("HV-2"), tested(40)))
    tab = cast.manager.open_tab("/greenhouse")
    tab.click("Book a grow-out")
    tab.type(css("[role=combobox]"), "hv-2")
    tab.click(css("[role=option]", text: "Bere (HV-2)"))
    tab.type(css("select[name=bench]"), "North (6 free)")
    tab.click("Book")
    expect cast.manager.send(Server.grow_outs.list()).map(it => it.line) == ["HV-2"]
  })
}

test "two lines with one name are told apart by their codes, in each row and form" with test_tabs {
  play(cast => {
    vault.add_line(cast, "HV-2", tested(40))
    for code in ["HV-1", "HV-2"] { cast.manager.send(Server.grow_outs.rescue(code, "North", 2)) }
    tab = cast.manager.open_tab("/greenhouse")
    expect tab.texts(css("tbody td:first-child small")) == ["HV-2 · A rescue", "HV-1 · A rescue"]
    tab.type("Search", "HV-2")
    scenarios.wait(2s)
    expect tab.texts(css("tbody td:first-child small")) == ["HV-2 · A rescue"]

    title = css("dialog h2")
    tab.click("Give up grow-out 2")
    expect tab.texts(title) == ["Give up on Bere (HV-2)"]
    tab.click("Cancel")
    tab.click("Sow grow-out 2")
    expect tab.texts(title) == ["Sow Bere (HV-2)"]
    tab.type("Seeds taken from the packet", "30")
    tab.click("Record the sowing")
    tab.click("Harvest grow-out 2")
    expect tab.texts(title) == ["Harvest Bere (HV-2)"]
    tab.type("Seeds harvested", "330")
    tab.click("Record the harvest")

    vault_tab = cast.curator.open_tab("/greenhouse", browser: "cora")
    vault_tab.click("Stock grow-out 2")
    expect vault_tab.texts(title) == ["Take Bere (HV-2) into stock"]
    vault_tab.visit("/lines/HV-2")
    vault_tab.click("Start a test of HV-2")
    expect vault_tab.texts(title) == ["Start a test of Bere (HV-2)"]
  })
}

// 150 seeds have shipped, 20 are sown, and 380 are harvested.
fn harvest_380(cast: Cast) {
  key = booked(cast, 150)
  ship(cast.curator, key)
  grow(cast, 1, sown: 20, harvested: 380)
}

test "the row and the ledger keep the number harvested, beside the number stocked" with test_tabs {
  play(cast => {
    harvest_380(cast)
    stock(cast, 1, 38, tested(40, on: "2027-03-01"))
    tab = cast.curator.open_tab("/greenhouse")
    expect tab.texts(css("tbody .badge + small")) == ["38 of the 380 harvested"]
    tab.visit("/lines/HV-1")
    expect tab.texts(css(".ledger .prose"))[0]
      == "Mixed in 38 from a harvest of 380, and tested at 80%"
    expect packet_of(cast).counted == 68
  })
}

test "the row and the ledger keep the number harvested, beside who gave it up and why"
    with test_tabs {
  play(cast => {
    harvest_380(cast)
    tab = cast.manager.open_tab("/greenhouse")
    tab.click("Give up grow-out 1")
    tab.type("Why", "Mold")
    tab.click("Give it up")
    expect tab.texts(css("tbody .badge + small")) == ["gus gave up a harvest of 380: Mold"]
    tab.visit("/lines/HV-1")
    expect tab.texts(css(".ledger .prose"))[0] == "Gave up a harvest of 380: Mold"
    expect tab.texts(css(".ledger small"))[0].starts_with("gus")
    expect tab.texts(css(".ledger .figure"))[0] == "30" and packet_of(cast).counted == 30
  })
}
