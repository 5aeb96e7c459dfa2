// These tests break each rule in `State.rules` on purpose. The mutations never do, so nothing else
// would notice if a rule were weakened or removed.
import ./budget { budget_of }

const setup_rule = "only the treasurer changes people, households and budgets"

// Returns the rule that stops someone in this role from making the edit, if one does.
fn broken_rule(role: Role, make_edit: fn(edit State)) -> Text? {
  before = State {}
  var after = copy before, tx = saved_state.fake_tx("ann", Moment.epoch(), role.rank())
  make_edit(edit after)
  saved_state.run_rules(before, after, edit tx)
  tx.broken_rule.map(error => "{error.text()}")
}

test "only the treasurer changes people, households and budgets" {
  role = each(Role.member, Role.rabbi, Role.treasurer)
  expected: Text? = if role is :treasurer { none } else { setup_rule }
  expect broken_rule(role, db => db.households.put("1", Household { name: "Adler" })) == expected
  expect broken_rule(role, db => db.people.put("ann", Person { name: "Ann" })) == expected
  expect broken_rule(role, db => db.years.put(1, Year { budget: budget_of(900) })) == expected
}
