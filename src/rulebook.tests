// These break the rules on who changes the people and the lines. The mutations never break a rule,
// so nothing else would notice if one were weakened or removed. The other rules have such tests in
// the files named *_rules.tests.
import ./rule_kit { bere, breaks, enter, is_allowed, stocked }

test "only an admin can set someone else's name" {
  expect is_allowed(stocked(), "ann", :researcher, state => state.names.put("ann", "Ann"))
  expect breaks(
    "someone else's name",
    stocked(),
    "bo",
    :curator,
    state => state.names.put("ann", "Ann"),
  )
  expect is_allowed(stocked(), "bo", :admin, state => state.names.put("ann", "Ann"))
}

test "only a curator adds a line, and none is removed" {
  expect is_allowed(stocked(), "cora", :curator, state => {
    state.lines.put("HV-2", bere())
    enter(edit state, "cora", :added(bere().packet.germination), code: "HV-2")
  })

  expect breaks(
    "only a curator changes a line",
    stocked(),
    "ann",
    :admin,
    state => state.lines.put("HV-2", bere()),
  )
  expect breaks(
    "only a curator changes a line",
    stocked(),
    "cora",
    :curator,
    state => state.lines.remove("HV-1"),
  )

  var altered = bere()
  if each(true, false) { altered.packet.counted = 900 } else { altered.packet.reserve = 10 }
  expect breaks(
    "only a curator changes a line",
    stocked(),
    "gus",
    :greenhouse,
    state => state.lines.put("HV-1", altered),
  )
}

test "only an admin changes the labs or who is in them" {
  role = each(Role.all)
  expect is_allowed(stocked(), "ann", role, state => state.labs.put("NEW", "New"))
    == (role is :admin)
  expect is_allowed(stocked(), "ann", role, state => state.memberships.put("ann", "NEW"))
    == (role is :admin)
}
