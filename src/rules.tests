// These tests break each rule on purpose. The mutations never do, so nothing else would notice if a
// rule were weakened or removed.
import server/saved_state
import ./state { Team }

fn sample_state() -> State {
  var sample = State {}
  sample.teams.insert("girls", Team { name: "MO12-1" })
  sample
}

// Returns the rule that this edit breaks, or "" if it's allowed.
fn broken_by(user_id: Str, role: Role = :member, make_edit: fn(edit State)) -> Text {
  before = sample_state()
  var after = copy before, tx = saved_state.fake_tx(user_id, Moment.epoch(), role.rank())
  make_edit(edit after)
  saved_state.run_rules(before, after, edit tx)
  if tx.broken_rule is some(rule) { "{rule.text()}" } else { "" }
}

test "only staff can set someone else's name" {
  expect broken_by("ann", db => db.names.put("ann", "Ann")) == ""
  expect broken_by("bo", :staff, db => db.names.put("ann", "Ann")) == ""
  expect broken_by("bo", db => db.names.put("ann", "Ann"))
    == "only staff can set someone else's name"
}

test "only staff can change a team" {
  rule = "only staff can change a team"
  expect broken_by("bo", :staff, db => db.teams.remove("girls")) == ""
  expect broken_by("bo", db => db.teams.remove("girls")) == rule
  expect broken_by("bo", db => db.teams.put(each("girls", "new"), Team { name: "Ours" })) == rule
}
