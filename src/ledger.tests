import server/saved_state
import ./lines { scene_start, tested, utc }
import ./roles { Role }
import ./rule_kit { enter, stocked }
import ./curation

test "a harvest that an earlier release stocked reads as it did, and its test still counts" {
  var db = stocked(), tx = saved_state.fake_tx("cora", scene_start, Role.curator.rank())
  germination = lines.find(db, "HV-1").packet.germination
  enter(edit db, "cora", :restocked(38, germination))
  expect shown_entries(db, "HV-1")[0].text == "Mixed in a harvest of 38, and tested at 50%"

  _ = curation.record_test(edit db, edit tx, utc(), "HV-1", tested(45))
  before = copy db
  curation.strike_out(edit db, edit tx, "HV-1", 1, "Misdated")
  saved_state.run_rules(before, db, edit tx)
  expect tx.broken_rule is none and lines.find(db, "HV-1").packet.germination == germination
}
