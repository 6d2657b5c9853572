// These tests break each rule in `State.rules` on purpose. The mutations never do, so nothing else
// would notice if a rule were weakened or removed.
import ./fixtures { steel }

// Returns the rule that stops `user_id` from making this edit, or none. Sam is the only steward.
fn broken_rule(before: State, user_id: Str, make_edit: fn(edit State)) -> Text? {
  role = if user_id == "sam" { Role.steward } else { Role.member }
  var after = copy before, tx = saved_state.fake_tx(user_id, Moment.epoch(), role.rank())
  make_edit(edit after)
  saved_state.run_rules(before, after, edit tx)
  tx.broken_rule.map(rule => "{rule.text()}")
}

test "only a steward can set someone else's name" {
  expect broken_rule(State {}, each("ann", "sam"), db => db.names.put("ann", "Ann")) is none
  expect broken_rule(State {}, "bo", db => db.names.put("ann", "Ann"))
    == "only a steward can set someone else's name"
}

test "only a steward opens a sheet" {
  sheet = Sheet { terms: steel(), opened_at: Moment.epoch() }
  expect broken_rule(State {}, "sam", db => db.sheets.put("1", sheet)) is none
  expect broken_rule(State {}, "ann", db => db.sheets.put("1", sheet))
    == "only a steward sets a sheet's terms"
}
