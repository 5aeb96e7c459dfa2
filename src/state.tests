// These tests break each rule in `State.rules` on purpose. The mutations never do, so nothing else
// would notice if a rule were weakened or removed.
import ./helpers { at_limit, budget_of, stretching }

const first = RoundId { year: 1, number: 1 }
const second = RoundId { year: 1, number: 2 }
const deadline = Moment.epoch() + 24h
const only_its_own = "only a household changes its pledge, unless the treasurer records it"
const own_stands = "nothing is recorded or taken back for a household that has answered for itself"

// The budget is $900, and the first round is open. Ann's household has pledged $300.
fn open_state() -> State {
  var db = State {}
  for (person_id, household_id) in [("ann", "adler"), ("bo", "baum")] {
    db.households.put(household_id, Household { name: "A household" })
    db.people.put(person_id, Person { name: "Someone", household_id })
  }

  db.years.put(1, Year { budget: budget_of(900) })
  db.rounds.put(first, Round { budget: 900, closes_at: deadline })
  answer(edit db, "adler", 300)
  db
}

fn closed_state() -> State {
  var db = open_state()
  close(edit db, 300, 300)
  db
}

fn answer(
  edit db: State,
  household_id: Str,
  amount: Dollars,
  by: Str = "ann",
  at: Moment = Moment.epoch(),
) {
  given = Answer { person_id: by, at }
  db.pledges.put((first, household_id), Pledge {
    figures: Private(household_id, stretching(amount)),
    answer: given,
  })
}

fn record(edit db: State, id: RoundId, household_id: Str, amount: Dollars) {
  given = Answer { person_id: "ann", at: Moment.epoch() }
  figures = Private(household_id, stretching(amount))
  db.pledges.put((id, household_id), Pledge { figures, answer: given, recorded: given })
}

fn mark_left(edit db: State, household_id: Str) {
  db.households.put(household_id, Household { name: "A household", has_left: true })
}

fn close(edit db: State, pledged: Size, stretchable: Size) {
  outcome = Outcome { closed_at: deadline, totals: Totals { pledged, stretchable }, households: 2 }
  db.rounds.put(first, Round { budget: 900, closes_at: deadline, outcome })
}

fn open_second(edit db: State, carried: Figures?, budget: Dollars = 900) {
  db.rounds.put(second, Round { budget, closes_at: deadline })
  if carried is some(figures) { db.pledges.put((second, "adler"), kept(figures)) }
}

fn kept(figures: Figures) -> Pledge { Pledge { figures: Private("adler", figures), answer: none } }

// Returns the name of the rule that stops Ann from making the edit, or "" if none does.
fn broken_rule(
  before: State,
  role: Role,
  make_edit: fn(edit State),
  now: Moment = Moment.epoch(),
) -> Text {
  var after = copy before, tx = saved_state.fake_tx("ann", now, role.rank())
  make_edit(edit after)
  saved_state.run_rules(before, after, edit tx)
  if tx.broken_rule is some(error) { "{error.text()}" } else { "" }
}

test "only the treasurer changes people, households and budgets" {
  (db, role) = (closed_state(), each(Role.member, Role.rabbi, Role.treasurer))
  rule = if role is :treasurer {
    ""
  } else {
    "only the treasurer changes people, households and budgets"
  }

  expect broken_rule(db, role, it => it.households.put("1", Household { name: "Adler" })) == rule
  expect broken_rule(db, role, it => it.people.put("ann", Person { name: "Ann" })) == rule
  expect broken_rule(db, role, it => it.years.put(1, Year { budget: budget_of(1) })) == rule
}

test "only the treasurer or the deadline changes a round" {
  rule = "only the treasurer or the deadline changes a round"
  expect broken_rule(open_state(), :member, it => close(edit it, 300, 300)) == rule
  expect broken_rule(open_state(), :member, it => close(edit it, 300, 300), now: deadline) == ""
  expect broken_rule(open_state(), :treasurer, it => close(edit it, 300, 300)) == ""
  expect broken_rule(closed_state(), :rabbi, it => open_second(edit it, stretching(300))) == rule
}

test "rounds go one at a time, until the budget is covered" {
  rule = "rounds go one at a time, until the budget is covered"
  expect broken_rule(open_state(), :treasurer, it => open_second(edit it, stretching(300))) == rule
  expect broken_rule(open_state(), :treasurer, it => it.rounds.remove(first)) == rule
  expect broken_rule(
    closed_state(),
    :treasurer,
    it => open_second(edit it, stretching(300), budget: 901),
  ) == rule

  expect broken_rule(closed_state(), :treasurer, it => {
    open_second(edit it, stretching(300))
    it.rounds.put(RoundId { year: 1, number: 3 }, Round { budget: 900, closes_at: deadline })
  }) == rule

  var next_year = closed_state()
  next_year.years.put(2, Year { budget: budget_of(900) })
  expect broken_rule(next_year, :treasurer, it => open_second(edit it, stretching(300))) == rule

  var covered = closed_state()
  covered.years.put(1, Year { budget: budget_of(300) })
  expect broken_rule(covered, :treasurer, it => open_second(edit it, stretching(300), budget: 300))
    == rule
}

test "a round isn't closed before anyone could answer it" {
  var db = closed_state()
  mark_left(edit db, "adler")
  totals = Totals { pledged: 0, stretchable: 0 }
  outcome = Outcome { closed_at: deadline, totals, households: 1 }
  closed = Round { budget: 900, closes_at: deadline, outcome }
  expect broken_rule(db, :treasurer, it => it.rounds.put(second, closed))
    == "rounds go one at a time, until the budget is covered"
}

test "the budget doesn't change during a round, or as one opens" {
  (rule, year) = ("the budget doesn't change during a round", each(1, 2))
  revised = Year { budget: budget_of(1) }
  expect broken_rule(open_state(), :treasurer, it => it.years.put(year, revised)) == rule
  expect broken_rule(closed_state(), :treasurer, it => {
    open_second(edit it, stretching(300))
    it.years.put(year, revised)
  }) == rule
}

test "an earlier year never changes" {
  var db = closed_state()
  db.years.put(2, Year { budget: budget_of(900) })
  revised = Year { budget: budget_of(1) }
  expect broken_rule(db, :treasurer, it => it.years.put(2, revised)) == ""
  expect broken_rule(db, :treasurer, it => it.years.put(1, revised))
    == "an earlier year never changes"
}

test "a new round keeps every last pledge, just as it was" {
  expect broken_rule(closed_state(), :treasurer, it => open_second(edit it, stretching(300))) == ""
  expect broken_rule(closed_state(), :treasurer, it => open_second(edit it, none))
    == "a new round keeps every last pledge"
  altered = each(stretching(900), at_limit(300))
  expect broken_rule(closed_state(), :treasurer, it => open_second(edit it, altered))
    == only_its_own
}

test "the pledge of a household that has left isn't carried over" {
  var db = closed_state()
  mark_left(edit db, "adler")
  expect broken_rule(db, :treasurer, it => open_second(edit it, none)) == ""
  expect broken_rule(db, :treasurer, it => open_second(edit it, stretching(300)))
    == "a household that has left doesn't pledge"
}

test "a household that's back in time for the open round has its last pledge there" {
  var db = closed_state()
  mark_left(edit db, "adler")
  open_second(edit db, none)
  (carried, now, rule) = each<(Figures?, Moment, Str)>(
    (some(stretching(300)), Moment.epoch(), ""),
    (none, Moment.epoch(), "a household that comes back keeps its last pledge"),
    (some(at_limit(300)), Moment.epoch(), only_its_own),
    (none, deadline, ""),
    (some(stretching(300)), deadline, "a late change is refused"),
  )
  expect broken_rule(db, :treasurer, it => {
    it.households.put("adler", Household { name: "A household" })
    open_second(edit it, carried)
  }, now: now) == rule
}

test "the pledge that's kept is the household's last, however many rounds ago that was" {
  var db = closed_state()
  for number in 2..=3 {
    db.rounds.put(RoundId { year: 1, number }, db.rounds.get(first) else panic("it's closed"))
  }

  db.pledges.put((second, "adler"), kept(at_limit(200)))
  (carried, rule) = each<(Figures?, Str)>(
    (some(at_limit(200)), ""),
    (some(stretching(300)), only_its_own),
    (none, "a new round keeps every last pledge"),
  )
  expect broken_rule(db, :treasurer, it => {
    fourth = RoundId { year: 1, number: 4 }
    it.rounds.put(fourth, Round { budget: 900, closes_at: deadline })
    if carried is some(figures) { it.pledges.put((fourth, "adler"), kept(figures)) }
  }) == rule
}

test "a kept pledge never takes the place of an answer" {
  var db = closed_state()
  open_second(edit db, none)
  given = Answer { person_id: "ann", at: Moment.epoch() }
  db.pledges.put((second, "adler"), Pledge { ..kept(at_limit(1)), answer: given })
  expect broken_rule(db, :treasurer, it => open_second(edit it, stretching(300))) == only_its_own
}

test "a closed round never changes, and a deadline that has passed stays put" {
  rule = "a closed round never changes"
  extended = Round { budget: 900, closes_at: deadline + 24h }
  expect broken_rule(open_state(), :treasurer, it => it.rounds.put(first, extended)) == ""
  expect broken_rule(open_state(), :treasurer, it => it.rounds.put(first, extended), now: deadline)
    == rule
  expect broken_rule(closed_state(), :treasurer, it => it.rounds.put(first, extended)) == rule
}

test "a late change is refused" {
  rule = "a late change is refused"
  (now, broken) = each((deadline - 1ms, ""), (deadline, rule))
  expect broken_rule(open_state(), :member, it => answer(edit it, "adler", 1, at: now), now: now)
    == broken
  expect broken_rule(closed_state(), :member, it => answer(edit it, "adler", 1)) == rule
}

test "only a household changes its pledge" {
  rule = only_its_own
  expect broken_rule(open_state(), each(:member, :treasurer), it => answer(edit it, "baum", 1))
    == rule
  expect broken_rule(open_state(), :rabbi, it => answer(edit it, "adler", 1)) == rule
  expect broken_rule(open_state(), :treasurer, it => it.pledges.remove((first, "adler"))) == rule
}

test "only the treasurer records an answer, and it says who did" {
  (role, rule) = each((Role.treasurer, ""), (Role.member, only_its_own), (Role.rabbi, only_its_own))
  expect broken_rule(open_state(), role, it => record(edit it, first, "baum", 1)) == rule
  expect broken_rule(open_state(), :treasurer, it => {
    record(edit it, first, "baum", 1)
    _ = it.pledges.update((first, "baum"), pledge => {
      pledge.recorded = Answer { person_id: "bo", at: Moment.epoch() }
    })
  }) == only_its_own
}

test "a recorded pledge is still marked as one when it's kept" {
  var db = closed_state()
  record(edit db, first, "adler", 300)
  (recorded, rule) =
    each<(Answer?, Str)>((db.pledges.get((first, "adler"))?.recorded, ""), (none, only_its_own))
  expect broken_rule(db, :treasurer, it => {
    open_second(edit it, none)
    it.pledges.put((second, "adler"), Pledge { ..kept(stretching(300)), recorded })
  }) == rule
}

test "nothing is recorded for a household that has answered for itself this year" {
  expect broken_rule(open_state(), :treasurer, it => record(edit it, first, "adler", 1))
    == own_stands
  var db = closed_state()
  (id, rule) = each((second, own_stands), (RoundId { year: 2, number: 1 }, ""))
  db.rounds.put(id, Round { budget: 900, closes_at: deadline })
  expect broken_rule(db, :treasurer, it => record(edit it, id, "adler", 1)) == rule
}

test "the treasurer takes back a first answer that was recorded, and it leaves no pledge" {
  var db = open_state()
  record(edit db, first, "baum", 1)
  (role, now, rule) = each<(Role, Moment, Str)>(
    (:treasurer, Moment.epoch(), ""),
    (:member, Moment.epoch(), only_its_own),
    (:treasurer, deadline, "a late change is refused"),
  )
  expect broken_rule(db, role, it => it.pledges.remove((first, "baum")), now: now) == rule
}

test "taking back a later answer leaves exactly the last pledge, unless that was its own" {
  var db = closed_state()
  is_own = each(false, true)
  if not is_own { record(edit db, first, "adler", 300) }
  open_second(edit db, none)
  record(edit db, second, "adler", 900)
  last = Pledge { ..(db.pledges.get((first, "adler")) else panic("it has pledged")), answer: none }
  altered = Pledge { ..last, figures: Private("adler", at_limit(300)) }
  key = (second, Text("adler"))
  expect broken_rule(db, :treasurer, it => it.pledges.put(key, last))
    == if is_own { own_stands } else { "" }
  expect broken_rule(db, :treasurer, it => it.pledges.put(key, altered)) == only_its_own
  expect broken_rule(db, :treasurer, it => it.pledges.remove(key)) == only_its_own
}

test "a household that has left doesn't pledge" {
  var db = open_state()
  db.pledges.remove((first, "adler"))
  expect broken_rule(db, :member, it => answer(edit it, "adler", 1)) == ""
  mark_left(edit db, "adler")
  expect broken_rule(db, each(:member, :treasurer), it => answer(edit it, "adler", 1))
    == "a household that has left doesn't pledge"
}

test "a household doesn't leave while it has a pledge in the open round" {
  expect broken_rule(open_state(), :treasurer, it => mark_left(edit it, "baum")) == ""
  expect broken_rule(closed_state(), :treasurer, it => mark_left(edit it, "adler")) == ""
  expect broken_rule(open_state(), :treasurer, it => mark_left(edit it, "adler"))
    == "a household doesn't leave while it has a pledge in the open round"
}

test "a household can't pledge and go in the same change" {
  var db = open_state()
  db.pledges.remove((first, "adler"))
  is_removed = each(true, false)
  expect broken_rule(db, :treasurer, it => {
    answer(edit it, "adler", 1)
    if is_removed { it.households.remove("adler") } else { mark_left(edit it, "adler") }
  }) == "a household that has left doesn't pledge"
}

test "an answer says who gave it, and when" {
  rule = "an answer says who gave it, and when"
  expect broken_rule(open_state(), :member, it => answer(edit it, "adler", 1, by: "bo")) == rule
  expect broken_rule(open_state(), :member, it => answer(edit it, "adler", 1, at: deadline)) == rule
}

test "a household that has pledged isn't removed" {
  db = each(open_state(), closed_state())
  expect broken_rule(db, :treasurer, it => it.households.remove("baum")) == ""
  expect broken_rule(db, :treasurer, it => it.households.remove("adler"))
    == "a household that has pledged isn't removed"
}

test "a year that has had a round isn't removed" {
  var db = closed_state()
  db.years.put(2, Year { budget: budget_of(1) })
  expect broken_rule(db, :treasurer, it => it.years.remove(2)) == ""
  expect broken_rule(each(db, closed_state()), :treasurer, it => it.years.remove(1))
    == "a year that has had a round isn't removed"
}

test "a round's total is the sum of its pledges" {
  (pledged, stretchable) = each((301, 300), (300, 0))
  expect broken_rule(open_state(), :treasurer, it => close(edit it, pledged, stretchable))
    == "a round's total is the sum of its pledges"
}

test "a total has only its own round's pledges, and only some of them can stretch" {
  var db = open_state()
  db.pledges.put((first, "baum"), Pledge { figures: Private("baum", at_limit(200)), answer: none })
  db.pledges.put((second, "baum"), Pledge { figures: Private("baum", stretching(9)), answer: none })
  expect broken_rule(db, :treasurer, it => close(edit it, 500, 300)) == ""
  (pledged, stretchable) = each((300, 300), (500, 500), (500, 200), (509, 309))
  expect broken_rule(db, :treasurer, it => close(edit it, pledged, stretchable))
    == "a round's total is the sum of its pledges"
}
