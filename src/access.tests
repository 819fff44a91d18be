import calls { Seen }
import server/access_test { Customer }
import server/scenarios { anonymous }
import server/two_worlds
import ./account { signed_in }
import ./lines { new_line, tested }
import ./main { play }
import ./people { Post, id_of, invited }
import ./rows { Code }
import ./standing { Terms }
import ./vault
import ./requests
import ./labs
import ./benches
import ./approvals
import ./grow_outs
import ./hand_overs

// This finds each export by itself, and fails if someone in one lab can see or change what's
// another's, or use what's only for the vault's staff.
test "each route keeps users apart" with scenarios {
  set_time_limit(5m)
  access_test.run(with_staff, set_up_users, [
    :shared("/_calls/reset/*"),
    :shared("/_calls/lines/list"),
    :shared("/_calls/lines/one"),
    :shared_input("/_calls/requests/submit", "code"),
    :shared("/_calls/ledger/of_line"),
  ])
}

// The test above lets a `:shared` route send anything. This one plays a scene twice, changing only
// a secret, and fails if any route then sends an outsider something different.
test "only an admin can tell what a member's email address is" with scenarios {
  set_time_limit(5m)
  two_worlds.run(play, worlds => {
    (admin, (bo, _)) = (signed_in("admin"), invited("bo"))
    _ = worlds.secretly_either(
      owner: admin,
      outsiders: [bo, anonymous()],
      () => admin.post_call(Server.people.invite("Ann", "ann@example.com", Post {
        role: :researcher,
      })),
      () => admin.post_call(Server.people.invite("Ann", "amy@example.com", Post {
        role: :researcher,
      })),
    )
  })
}

test "nobody outside a lab can tell that it has made a request" with scenarios {
  set_time_limit(5m)
  two_worlds.run(play, worlds => {
    cast = vault.set_up()
    _ = worlds.secretly(
      owner: cast.researcher,
      outsiders: [cast.rival, cast.rival_head, anonymous()],
      () => cast.researcher.post_call(Server.requests.submit("HV-1", 150, "A secret cross")),
    )
    _ = vault.ask(cast.rival, 20)
  })
}

test "the admin and the greenhouse manager can't tell that an ordinary request was made"
    with scenarios {
  set_time_limit(5m)
  two_worlds.run(
    play,
    worlds => {
      cast = vault.set_up()
      _ = worlds.secretly(
        owner: cast.researcher,
        outsiders: [cast.manager, cast.admin],
        () => cast.researcher.post_call(Server.requests.submit("HV-1", 20, "A secret cross")),
      )
      _ = vault.ask(cast.rival, 150)
      terms = Terms {
        lab: "DRY",
        number: 1,
        seeds: 20,
        stage: :lab_head,
        depth: :ordinary,
        hand_overs: 0,
      }

      handing = Server.hand_overs.hand_over(Seen.of(terms), id_of(cast.admin, "hana"))
      for outsider in [cast.manager, cast.admin] { _ = outsider.post_call(handing) }
    },
    except: ["POST /_calls/sample/load"],  // That only works on an empty vault.
  )
}

test "a promise moves every gauge, but doesn't tell another lab what it's for" with scenarios {
  set_time_limit(5m)
  two_worlds.run(play, worlds => {
    cast = vault.set_up()
    _ = worlds.secretly_either(
      owner: cast.head,
      outsiders: [cast.rival],
      () => cast.researcher.post_call(Server.requests.submit("HV-1", 150, "A secret cross")),
      () => cast.researcher.post_call(Server.requests.submit("HV-1", 150, "Brewing")),
    )
    _ = vault.ask(cast.rival, 20)
    vault.approve(cast.head, ("DRY", 1))
    vault.promise(cast.curator, ("DRY", 1))
    vault.book(cast.manager, ("DRY", 1))
  })
}

test "a manager outside a lab can't tell what its request is for, even by booking it"
    with scenarios {
  set_time_limit(5m)
  two_worlds.run(play, worlds => {
    cast = vault.set_up()
    (gia, gia_id) = invited("gia", :greenhouse, lab: "RUST")
    _ = worlds.secretly_either(
      owner: cast.head,
      outsiders: [cast.manager, gia],
      () => cast.researcher.post_call(Server.requests.submit("HV-1", 140, "Secret cross")),
      () => cast.researcher.post_call(Server.requests.submit("HV-1", 140, "Brewing")),
    )
    for outsider in [cast.manager, gia] {
      _ = outsider.post_call(Server.hand_overs.hand_over(vault.seen(outsider, ("DRY", 1)), gia_id))
    }

    vault.approve(cast.head, ("DRY", 1))
    vault.promise(cast.curator, ("DRY", 1))
    vault.book(cast.manager, ("DRY", 1))
  })
}

test "a manager outside a lab can't tell why someone else declined its request" with scenarios {
  set_time_limit(5m)
  two_worlds.run(play, worlds => {
    cast = vault.set_up()
    seen = vault.seen(cast.head, vault.ask(cast.researcher, 140))
    _ = worlds.secretly_either(
      owner: cast.researcher,
      outsiders: [cast.manager, invited("gia", :greenhouse, lab: "RUST").0],
      () => cast.head.post_call(Server.requests.decline(seen, "Secret scoop")),
      () => cast.head.post_call(Server.requests.decline(seen, "Too rare")),
    )
  })
}

// The vault's staff serve every lab, so they aren't part of either's set-up. Nor are the first labs
// and lines, since a call that only works once has to be tried on people who are already there.
fn with_staff(scene: fn()) {
  play(() => {
    _ = (invited("cora", :curator), invited("gus", :greenhouse))
    for name in access_test.names {
      signed_in("admin").send(Server.labs.add(code_of(name), "The lab"))
      _ = signed_in("cora").send(Server.lines.add(new_line(code_of(name)), tested(40)))
    }

    scene()
  })
}

fn code_of(name: Str) -> Code {
  Code.of(name.upper_ascii()) else panic("the names are short")
}

const admins_routes = "/_calls/people/* /_calls/labs/* /_calls/sample/*"

const curators_routes =
  "/_calls/lines/add /_calls/curation/* /_calls/grow_outs/stock /_calls/testing/*"

// This is called for each of two labs, on one server.
fn set_up_users(name: Str) -> Customer {
  (admin, lab) = (signed_in("admin"), code_of(name))
  ((user, user_id), (head, _)) =
    (invited(name, lab: lab), invited("head-{name}", :lab_head, lab: lab))
  (signed_out, _) = invited("old-{name}")
  expect signed_out.post("/_calls/sign_out", "").status() == 204
  (curator, manager) = (signed_in("cora"), signed_in("gus"))
  manager.send(Server.benches.add(lab, 20))

  // Every lab is told which curators its requests wait for, so this one isn't named after theirs.
  (leaver, leaver_id) =
    invited("left-{access_test.names.find(name) else panic("not listed")}", :curator, lab: lab)
  manager.send(Server.grow_outs.rescue(lab, lab, 1))
  _ = user.send(Server.requests.submit(lab, 5, "A plan of {name}"))
  _ = leaver.send(Server.requests.submit(lab, 5, "A hope of {name}"))
  key = user.send(Server.requests.submit(lab, 150, "A cross by {name}"))
  vault.approve(head, key)
  vault.promise(curator, key)
  manager.send(Server.approvals.book(vault.seen(manager, key), lab))
  vault.change_quantity(user, key, 12)
  vault.approve(head, key)
  vault.promise(curator, key)
  vault.ship(curator, key)
  vault.withdraw(user, user.send(Server.requests.submit(lab, 10, "A slip by {name}")))
  vault.decline(head, leaver.send(Server.requests.submit(lab, 10, "A whim of {name}")))
  vault.hand_over(head, leaver.send(Server.requests.submit(lab, 5, "A gift of {name}")), user_id)
  _ = curator.send(Server.lines.add(new_line(code_of("new-{name}")), tested(40)))
  tested_line = code_of("new-{name}")
  vault.finish_test(curator, vault.start_test(curator, 10, code: tested_line), 9, code: tested_line)
  vault.abandon_test(curator, vault.start_test(curator, 10, code: tested_line), code: tested_line)
  _ = vault.start_test(curator, 10, code: tested_line)
  admin.send(Server.labs.add(code_of("new-{name}"), "A new lab"))
  vault.strike_out(leaver, code: tested_line)
  Customer {
    people: [head, user],
    staff: [copy admin, copy curator, copy manager],
    staff_only: [
      "/_calls/people/*",
      "/_calls/labs/*",
      "/_calls/lines/add",
      "/_calls/curation/*",
      "/_calls/approvals/* except /_calls/approvals/approve",
      "/_calls/benches/*",
      "/_calls/grow_outs/*",
      "/_calls/shipping/*",
      "/_calls/testing/*",
      "/_calls/sample/*",
    ],
    refused: [
      (signed_out, "/_calls/account/me"),
      (curator, "{admins_routes} /_calls/benches/* except /_calls/benches/list"),
      (manager, "{admins_routes} {curators_routes}"),
      (copy admin, "/_calls/curation/* /_calls/benches/* /_calls/grow_outs/* /_calls/testing/*"),
    ],
    leavers: [(leaver, admin.new_call(Server.people.set_disabled(leaver_id, true)))],
  }
}
