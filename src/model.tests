// Plays random years against the real server, and compares what each household is told with a
// plain model of the brief, and of the rules for recording and letters. The model shares no code
// with the server.
import calls { Edit, Seen }
import server/scenarios
import server/scenarios { TestClient, kill, start, wait }
import ./budget
import ./helpers {
  add_household, at_limit, budget_of, close_round, entry_of, id_of_household, invited, open_round,
  ours_of, overall, pledge, record_for, set_disabled, start_year, stretching, treasurer,
}
import ./households
import ./ledger
import ./letters
import ./main { play }
import ./pledges
import ./progress { NextRound, OpenRound }
import ./recording { Recorded }
import ./rounds
import ./shares { Figures }

type Amount = Int where 0 <= it <= 600
data Said { amount: Amount, can_stretch: Bool }

// What each household says in a round, if it answers. The last has nobody who can sign in, so the
// treasurer records its answers.
type Answers = [Said?; 4]

const on_paper = 3

const first_budget = 1_000

fn Said.figures(self) -> Figures {
  if @can_stretch { stretching(@amount) } else { at_limit(@amount) }
}

fn total(standing: [Said?]) -> Int { standing.sum(said => Int(said?.amount else 0)) }

// Counts up a dollar at a time, until the household's share is its proportion of the gap.
fn expected_suggestion(standing: [Said?], ours: Said?, target: Int = first_budget) -> Int? {
  said = try ours
  gap = target - total(standing)
  if not said.can_stretch or said.amount == 0 or gap <= 0 { return none }
  flexible = total(standing.filter(it => it?.can_stretch == true))
  var extra = 0
  while extra * flexible < gap * said.amount { extra += 1 }
  said.amount + extra
}

test "totals and suggestions match a plain model" (year: [Answers; 3]) with scenarios {
  set_time_limit(3m)
  play(() => {
    members = ["ann", "bo", "cy"].map(name => invited(name).0)
    _ = add_household("di")
    start_year(first_budget)
    var standing: Answers = [none; 4]
    for answers in year {
      if total(standing) >= first_budget { break }
      open_round()
      for i, answer in answers {
        said = answer else continue
        if i == on_paper {
          record_for("di", said.figures())
        } else {
          pledge(members[i], said.figures())
        }

        standing[i] = said
      }

      close_round()
      compare(members, standing)
    }
  })
}

fn compare(members: [TestClient], standing: [Said?]) {
  shown = overall()
  expect (shown.pledged, shown.gap) == (total(standing), max(0, first_budget - total(standing)))
  expect (shown.stage is :covered) == (total(standing) >= first_budget)
  for i, member in members {
    ours = ours_of(member)
    expect (ours.latest?.figures.amount else -1) == (standing[i]?.amount else -1)
    expect ours.suggestion?.amount == expected_suggestion(standing, standing[i])
  }

  expect entry_of("di").suggested == expected_suggestion(standing, standing[on_paper])
}

// ## Steps in any order
// These come whether or not they're allowed, so the model also says which are refused.

type Who = Int where 0 <= it < 4
type Target = Int where 1 <= it <= 2_000

type Step =
  | answer(Answers)
  | open_and_answer(Answers)
  | record(Who, Said)
  | take_back(Who)
  | close
  | pass_deadline
  | leave_or_return(Who)
  | revise(Target)
  | new_year(Target)
  | restart

data Model {
  year: Int = 1,
  target: Target = first_budget,
  closed: List<Answers> = [],  // this year's rounds
  open: Answers? = none,
  last_said: Answers = [none; 4],          // this year
  said_before: Answers = [none; 4],        // this year, when the newest round opened
  has_answered: [Bool; 4] = [false; 4],    // in the newest round
  has_own_answer: [Bool; 4] = [false; 4],  // this year
  deadline: Moment = Moment.epoch(),
  has_left: [Bool; 4] = [false; 4],
}

fn Model.last_closed(self) -> Answers { @closed.last() else [none; 4] }
fn Model.latest(self) -> Answers { @open else @last_closed() }

fn Model.round(self) -> Size {
  @closed.size + (if @open is none { 0 } else { 1 })
}

fn Model.suggestion(self, who: Int) -> Int? {
  if @has_left[who] or @latest()[who]?.can_stretch != true { return none }
  expected_suggestion(@last_closed(), @last_closed()[who], target: @target)
}

fn Model.may_record(self, who: Int) -> Bool {
  @open is not none and not @has_left[who] and not @has_own_answer[who]
}

fn Model.set_pledge(edit self, who: Int, said: Said?, has_answered: Bool) {
  if edit @open is some(pledges) { pledges[who] = said }
  @last_said[who] = said
  @has_answered[who] = has_answered
}

data Congregation { office: TestClient, members: List<TestClient>, household_ids: List<Text> }

test "any steps match a plain model, and just the right ones are refused" (steps: [Step; 14])
    with scenarios {
  set_time_limit(5m)
  play(() => {
    names: List<Text> = ["ann", "bo", "cy"]
    shul = Congregation {
      office: treasurer(),
      members: names.map(name => invited(name).0),
      household_ids: names.map(name => id_of_household(name)) + [add_household("di")],
    }

    start_year(first_budget)
    var model = Model {}
    for step in steps {
      take_step(edit model, shul, step)
      compare_all(model, shul)
    }

    for name in names { set_disabled(name, true) }
    open(edit model, shul)
    compare_letters(model, shul, [0, 1, 2, on_paper])
  })
}

fn expect_accepted(is_allowed: Bool, reply: scenarios.Reply) -> Bool {
  expect if is_allowed { reply.status() < 300 } else { 400 <= reply.status() < 500 }
  is_allowed
}

fn take_step(edit model: Model, shul: Congregation, step: Step) {
  (office, is_open) = (shul.office, model.open is not none)
  match step {
    :answer(answers) => answer_all(edit model, shul, answers)
    :open_and_answer(answers) => {
      open(edit model, shul)
      answer_all(edit model, shul, answers)
    }
    :record(who, said) => record(edit model, shul, who, said)
    :take_back(who) => take_back(edit model, shul, who)
    :close => {
      round = OpenRound { year: model.year, number: model.round(), closes_at: model.deadline }
      _ = expect_accepted(is_open, office.post_call(Server.rounds.close_now(Seen.of(round))))
      if model.open.take() is some(pledges) { model.closed.push(pledges) }
    }
    :pass_deadline => {
      wait(11m)
      if model.open.take() is some(pledges) { model.closed.push(pledges) }
    }
    :leave_or_return(who) => {
      is_leaving = not model.has_left[who]
      call = Server.households.set_left(shul.household_ids[who], is_leaving)
      if expect_accepted(
        not is_leaving or not is_open or model.latest()[who] is none,
        office.post_call(call),
      ) {
        model.has_left[who] = is_leaving
        if not is_leaving and edit model.open is some(pledges) {
          pledges[who] = model.last_said[who]
        }
      }
    }
    :revise(target) => {
      call = Server.budget.revise(model.year, Edit.of(budget_of(model.target), budget_of(target)))
      if expect_accepted(not is_open, office.post_call(call)) { model.target = target }
    }
    :new_year(target) => {
      call = Server.budget.start_year(model.year + 1, budget_of(target))
      if expect_accepted(not is_open and model.round() > 0, office.post_call(call)) {
        model = Model { year: model.year + 1, target, has_left: model.has_left }
      }
    }
    :restart => {
      kill()
      start([])
    }
  }
}

fn open(edit model: Model, shul: Congregation) {
  next = NextRound { year: model.year, number: model.round() + 1, budget: model.target }
  deadline = Clock.now() + 10m
  is_allowed =
    model.open is none and total(model.last_closed()) < model.target and model.has_left.has(false)
  if not expect_accepted(
    is_allowed,
    shul.office.post_call(Server.rounds.open(Seen.of(next), deadline)),
  ) {
    return
  }

  var kept = model.last_said
  for who in 0..4 {
    if model.has_left[who] { kept[who] = none }
  }

  (model.open, model.deadline) = (kept, deadline)
  (model.said_before, model.has_answered) = (model.last_said, [false; 4])
}

fn answer_all(edit model: Model, shul: Congregation, answers: Answers) {
  for who, answer in answers {
    said = answer else continue
    if who == on_paper {
      record(edit model, shul, who, said)
      continue
    }

    change = Edit.of(model.latest()[who].map(it => it.figures()), some(said.figures()))
    call = Server.pledges.answer(shul.household_ids[who], model.year, model.round(), change)
    reply = shul.members[who].post_call(call)
    if expect_accepted(model.open is not none and not model.has_left[who], reply) {
      model.set_pledge(who, said, true)
      model.has_own_answer[who] = true
    }
  }
}

fn record(edit model: Model, shul: Congregation, who: Int, said: Said) {
  change = Edit.of(model.latest()[who].map(it => it.figures()), some(said.figures()))
  call = Server.recording.record(shul.household_ids[who], model.year, model.round(), change)
  if expect_accepted(model.may_record(who), shul.office.post_call(call)) {
    model.set_pledge(who, said, true)
  }
}

fn take_back(edit model: Model, shul: Congregation, who: Int) {
  listed = shul.office.send(Server.ledger.of_round(none, none))
  entry = listed?.entries.first_where(it => it.id == shul.household_ids[who])
  call = Server.recording.take_back(Seen.of(Recorded {
    household_id: shul.household_ids[who],
    year: model.year,
    round: model.round(),
    amount: entry?.amount else 0,
    at: entry?.recorded_by?.at else Moment.epoch(),
  }))

  if expect_accepted(
    model.may_record(who) and model.has_answered[who],
    shul.office.post_call(call),
  ) {
    model.set_pledge(who, model.said_before[who], false)
  }
}

fn compare_all(model: Model, shul: Congregation) {
  shown = shul.office.send(Server.progress.current()) else panic("there's a budget")
  expect shown.closed.map(it => it.pledged) == model.closed.map(it => total(it))
  expect shown.gap == max(0, model.target - total(model.last_closed()))
  ledger = shul.office.send(Server.ledger.of_round(none, none))
  expect shown.answered == if model.open is none { 0 } else { model.has_answered.count(it => it) }
  compare_letters(model, shul, [on_paper])
  compare_billing(model, shul)
  compare_leavers(model, shul)
  for who, id in shul.household_ids {
    entry = ledger?.entries.first_where(it => it.id == id)
    is_recorded = model.latest()[who] is not none and not model.has_own_answer[who]
    expect (entry?.recorded_by is not none) == is_recorded
    expect (entry?.amount else -1) == (model.latest()[who]?.amount else -1)
    expect entry?.suggested == model.suggestion(who)
    expect entry is none or entry?.has_left == model.has_left[who]
    member = shul.members.get(who) else continue
    if model.has_left[who] {
      expect ours_of(member) fails e and e.kind is :forbidden
    } else {
      ours = ours_of(member)
      expect ours.latest?.figures == model.latest()[who].map(it => it.figures())
      expect ours.suggestion?.amount == model.suggestion(who)
      expect (ours.latest?.recorded_by is not none) == is_recorded
    }
  }
}

// Whichever round is billed, each household is there for what it pledged, and is marked just if it
// has now left.
fn compare_billing(model: Model, shul: Congregation) {
  for index, pledges in model.closed {
    var rows: List<Text> = ["Household,Year,Pledge,Status"]
    for who, name in ["ann", "bo", "cy", "di"] {
      said = pledges[who] else continue
      rows.push("{name},5788,{said.amount},{if model.has_left[who] { "Left" } else { "" }}")
    }

    expect shul.office.get("/downloads/{model.year}/{index + 1}").body.lines().map(it => Text(it))
      == rows
  }
}

fn compare_leavers(model: Model, shul: Congregation) {
  var counted = List<Said?>()
  for who, said in model.last_closed() {
    if model.open is none and model.has_left[who] and said is not none { counted.push(said) }
  }

  notice = shul.office.send(Server.ledger.leavers())
  expect (notice is none) == counted.is_empty()
  if notice is some(shown) {
    expect (shown.round, shown.households, shown.pledged)
      == (model.closed.size, counted.size, total(counted))
  }
}

// `offline` are those who have nobody who can sign in.
fn compare_letters(model: Model, shul: Congregation, offline: [Int]) {
  printed = shul.office.send(Server.letters.to_print())?.letters else []
  addressees = offline.filter(who => model.round() > 0 and not model.has_left[who])
  expect printed.map(it => copy it.household_id)
    == addressees.map(who => copy shul.household_ids[who])
  for i, who in addressees {
    (letter, is_open, said) = (printed[i], model.open is not none, model.last_said[who])
    suggested = if is_open and model.has_answered[who] { none } else { model.suggestion(who) }
    is_asked = is_open and (said is none or suggested is not none)
    expect letter.pledge?.figures == said.map(it => it.figures())
    expect letter.was_away == (said is not none and model.latest()[who] is none)
    expect letter.suggestion?.amount == suggested
    expect letter.has_slip == (is_asked and model.may_record(who))
    expect letter.needs_sign_in == (is_asked and model.has_own_answer[who])
  }
}
