// These break each of the greenhouse's rules on purpose.
import ./rows { Bench, GrowOut, Growth }
import ./rule_kit {
  booked, breaks, broken_rule, commit_tray, growing, holding, is_allowed, past_ties, plant,
  promised, record, rescue, save, settle, stocked, with_step,
}

// DRY-1 has all three approvals, and its grow-out hasn't been sown.
fn ready_to_ship() -> State {
  var state = with_step(booked())
  commit_tray(edit state, 1)
  state
}

fn end_grow_out(edit state: State, growth: Growth) {
  _ = state.grow_outs.update(1, grow_out => { grow_out.growth = growth })
  state.benches.put("North", Bench { trays: 6 })
}

test "only a greenhouse manager adds or resizes a bench, and none is removed" {
  (role, name) = (each(Role.all), each("South", "East"))
  broken =
    broken_rule(growing(:booked), "gus", role, state => state.benches.put(name, Bench { trays: 9 }))
  expect if role is :greenhouse { broken == "" } else { broken.contains("resizes a bench") }
  expect breaks(
    "resizes a bench",
    growing(:booked),
    "gus",
    role,
    state => state.benches.remove("South"),
  )
}

test "a grow-out keeps its line, bench, trays and request, and none is removed" {
  sown = rescue(:sown(5))
  altered = each(
    GrowOut { ..sown, line: "HV-2" },
    GrowOut { ..sown, bench: "South" },
    GrowOut { ..sown, trays: 1 },
    GrowOut { ..sown, request: ("DRY", 1) },
  )
  expect breaks("keeps its line", growing(:sown(5)), "gus", :greenhouse, state => {
    plant(edit state, GrowOut { ..altered, growth: :harvested(90) })
  })

  expect breaks(
    "keeps its line",
    growing(:harvested(90)),
    "gus",
    :greenhouse,
    state => state.grow_outs.remove(1),
  )
}

const steps: List<(Growth, Growth, Role)> = [
  (:booked, :sown(5), :greenhouse),
  (:sown(5), :harvested(90), :greenhouse),
  (:harvested(90), :stocked(90), :curator),
  (:booked, :given_up("Mildew"), :greenhouse),
  (:sown(5), :given_up("Mildew"), :greenhouse),
  (:harvested(90), :given_up("Mildew"), :greenhouse),
]

const growths: List<Growth> = [
  :booked, :sown(5), :harvested(90), :stocked(90), :canceled, :given_up("Mildew"),
]

test "a grow-out takes its steps in order, each by the right person" {
  for role in Role.all {
    for now in growths {
      is_booked = is_allowed(stocked(), "gus", role, state => plant(edit state, rescue(now)))
      expect is_booked == (role is :greenhouse and now is :booked)

      for was in growths {
        broken = broken_rule(growing(was), "gus", role, state => {
          plant(edit state, GrowOut { ..rescue(now), since: Moment.epoch() + 1h })
        })

        expect broken.contains("steps in order") == not steps.has((was, now, role))
      }
    }
  }
}

test "no more is stocked than was harvested" {
  seeds = each(89, 90, 91)
  is_refused = breaks("steps in order", growing(:harvested(90)), "cora", :curator, state => {
    plant(edit state, rescue(:stocked(seeds)))
  })

  expect is_refused == (seeds == 91)
}

test "a request's grow-out is canceled if the request is withdrawn, but not once it has shipped" {
  expect is_allowed(ready_to_ship(), "rui", :researcher, state => {
    settle(edit state, Request { ..booked(), status: :withdrawn })
    end_grow_out(edit state, :canceled)
  })

  var before = holding(Request { ..booked(), status: :shipped })
  commit_tray(edit before, 1)
  expect breaks(
    "steps in order",
    before,
    "rui",
    :researcher,
    state => end_grow_out(edit state, :canceled),
  )
}

test "a shipment's unsown grow-out is only given up by a curator who didn't request it" {
  var shipped = holding(Request { ..booked(), status: :shipped })
  commit_tray(edit shipped, 1)
  (user_id, role) = (each("rui", "cora"), each(Role.all))
  broken = broken_rule(shipped, user_id, role, state => end_grow_out(edit state, :given_up("No")))
  expect match (user_id, role) {
    ("cora", :curator) => broken == ""
    (_, :curator) => broken.contains("their own request")
    else => broken.contains("steps in order")
  }

  expect breaks("steps in order", ready_to_ship(), user_id, :curator, state => {
    end_grow_out(edit state, :given_up("No"))
  })
}

test "nobody gives up the unsown grow-out of a request that was ever theirs to size" {
  (tie, has_shipped) = (each(past_ties), each(true, false))
  var before = with_step(Request { ..booked(), status: if has_shipped { :shipped } else { :open } })
  commit_tray(edit before, 1)
  record(edit before, "bo", tie.0)
  role: Role = if has_shipped { :curator } else { :greenhouse }
  expect tie.1 == breaks("grow-out of their own", before, "bo", role, state => {
    end_grow_out(edit state, :given_up("No"))
  })
}

test "an open request's booking ends with its grow-out" {
  growth: Growth = each(:given_up("Mildew"), :canceled)
  expect breaks(
    "a grow-out of its own",
    ready_to_ship(),
    "gus",
    :greenhouse,
    state => end_grow_out(edit state, growth),
  )
  expect is_allowed(ready_to_ship(), "gus", :greenhouse, state => {
    end_grow_out(edit state, :given_up("Mildew"))
    save(edit state, promised())
    record(edit state, none, :step_dropped(:grow_out_ended))
  })
}

test "a booking can't rest on a grow-out that names another request, or none" {
  request: Key? = each(some(("DRY", 2)), none)
  expect breaks("a grow-out of its own", with_step(promised()), "gus", :greenhouse, state => {
    save(edit state, booked())
    plant(edit state, GrowOut { ..rescue(:booked), request })
  })
}
