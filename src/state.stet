// What the server saves. Rows are held in memory, and each change is synced to a log on disk before
// the reply is sent.
part rules, saved_pledges

import server/backend { Staff, User }
import server/members
import server/private_rows { Private }
import server/saved_state { Tx }
import server/store
import ../share/money { Budget, Dollars }
import ./access
import ./roles { Role }
import ./shares { Figures, Stretch, Totals }

// A form shows the message that follows each `where`.
pub type Name = Text
  where not it.is_blank() and it.char_count() <= 100, "Enter a name of up to 100 characters."

// A household that has left is kept, since its pledges are part of past rounds.
pub data Household { name: Name, has_left: Bool = false }

// The rabbi has no household, and a treasurer needn't have one. `invited_by` is the account that
// last sent them an invitation, which earlier versions didn't save.
pub data Person { name: Name, household_id: Text? = none, invited_by: Text? = none }

pub data PersonIndexes { household: store.Index<Text> }

pub PersonIndexes is store.Indexes<Text, Person> {
  fn add_keys(edit self, _id: Text, person: Person) {
    if person.household_id is some(household_id) { @household.add(household_id) }
  }
}

pub data Year { budget: Budget }

// Each year's rounds are numbered from 1.
pub data RoundId { year: Int, number: Size }
pub RoundId is Ordered

// This keeps the budget that it was opened with, since that may be revised after it has closed.
pub data Round {
  budget: Dollars,
  closes_at: Moment,
  reminded_at: Moment? = none,
  outcome: Outcome? = none,
}

// No total exists until a round closes, so no query can give one away early.
pub data Outcome { closed_at: Moment, totals: Totals, households: Size }

// The deadline counts even if the job that closes the round is running late.
pub fn Round.takes_answers(self, now: Moment) -> Bool { @outcome is none and now < @closes_at }

pub data RoundIndexes { closing: store.Due }

pub RoundIndexes is store.Indexes<RoundId, Round> {
  fn add_keys(edit self, _id: RoundId, round: Round) {
    if round.outcome is none { @closing.add(round.closes_at) }
  }
}

// A household's pledge in one round. It owns the figures. Opening a round copies each
// household's last pledge, with no `answer`, and that copy stands unless it's replaced.
//
// If the treasurer recorded the figures, `recorded` is that answer. A copy keeps it, so that it
// never passes for the household's own.
pub data Pledge { figures: Private<Figures>, answer: Answer?, recorded: Answer? = none }

pub data Answer { person_id: Text, at: Moment }

pub data PledgeIndexes { answered: store.Index<RoundId> }

pub PledgeIndexes is store.Indexes<(RoundId, Text), Pledge> {
  fn add_keys(edit self, key: (RoundId, Text), pledge: Pledge) {
    if pledge.answer is not none { @answered.add(key.0) }
  }
}

pub type State {
  // By account id.
  pub people: store.Table<Text, Person, store.InMemory, PersonIndexes> = store.Table(),
  pub households: store.Table<Text, Household> = store.Table(),  // by id
  pub years: store.Table<Int, Year> = store.Table(),             // by number, counting from 1
  pub rounds: store.Table<RoundId, Round, store.InMemory, RoundIndexes> = store.Table(),

  // By round and household. Other modules go through saved_pledges.stet.
  pledges: store.Table<(RoundId, Text), Pledge, store.InMemory, PledgeIndexes> = store.Table(),
}

pub State is store.Tables

// This is 0 until the first budget has been entered.
pub fn State.current_year(self) -> Int {
  claim every year: Int {
    if @years.row(year) is not none { year <= result }
  }

  claim @years.row(result) is not none or (result == 0 and @years.size() == 0)

  @years.all().keys().max() else 0
}

pub fn State.still_belongs(self, household_id: Str) -> Bool {
  @households.get(household_id)?.has_left == false
}

pub fn State.household_count(self) -> Size {
  @households.all().values().count(it => not it.has_left)
}

pub fn State.people_in(self, household_id: Str) -> List<Text> {
  @people.all_with_key(it => it.household, household_id).keys()
}

pub fn State.round_ids(self, year: Int) -> List<RoundId> {
  claim every id: RoundId {
    result.has(id) == (id.year == year and @rounds.row(id) is not none)
  }

  claim every i in 0..result.size {
    every j in 0..i { result[j].number < result[i].number }
  }

  @rounds.all().keys().filter(id => id.year == year)
}

// The year's newest round, which may be open.
pub fn State.newest_round(self, year: Int) -> RoundId? {
  claim every id: RoundId { (result == id) == (id.year == year and @is_newest(id)) }
  claim if result is none {
    every id: RoundId { id.year != year or @rounds.row(id) is none }
  }

  @round_ids(year).last()
}

pub spec fn State.is_newest(self, id: RoundId) -> Bool {
  @rounds.row(id) is not none and every other: RoundId {
    if other.year == id.year and other.number > id.number { @rounds.row(other) is none }
  }
}

// The year's last closed round, and what came of it.
pub fn State.last_outcome(self, year: Int) -> (RoundId, Outcome)? {
  claim every id: RoundId {
    (result?.0 == id) == (id.year == year and @is_last_closed(id))
  }

  claim if result is some((id, outcome)) {
    @rounds.row(id)?.outcome == outcome
  } else {
    every id: RoundId { id.year != year or @rounds.row(id)?.outcome is none }
  }

  last = try @round_ids(year).last_where(id => @rounds.get(id)?.outcome is not none)
  (last, try @rounds.get(last)?.outcome)
}

pub spec fn State.is_last_closed(self, id: RoundId) -> Bool {
  @rounds.row(id)?.outcome is not none and every other: RoundId {
    if other.year == id.year and other.number > id.number { @rounds.row(other)?.outcome is none }
  }
}

pub fn State.is_open(self, id: RoundId) -> Bool {
  @rounds.get(id) is some(round) and round.outcome is none
}

pub fn State.open_round(self) -> RoundId? {
  claim if result is some(id) {
    @is_open(id)
  } else {
    every id: RoundId { not @is_open(id) }
  }

  @rounds.all().keys().last_where(id => @is_open(id))
}

pub fn RoundId.previous(self) -> RoundId? {
  if @number > 1 { RoundId { year: @year, number: @number - 1 } } else { none }
}

pub const database = saved_state.Database<State>.new()

// People sign in with an email address that they've shown is theirs. Their session is in a cookie.
pub const store_options: saved_state.Options = saved_state.Options {
  members: members.Options {
    token_transport: :cookie,
    names: :confirmed_emails,
    top_role: Role.treasurer.rank(),  // so that a new treasurer can remove the last one
  },
}

pub State is saved_state.Stored {
  keeps_members = true
  keeps_jobs = true
  staff_role = Role.treasurer.rank()

  // This runs after every change, whichever mutation or job made it, and nothing is saved if a rule
  // is broken. `stet prove` also shows that no change can break one that has a `proved require`.
  fn rules(before: State, after: State, edit tx: Tx) {
    // The rules don't call the helpers that the mutations do, so a slip in one is caught.
    claim never uses Budget.total
    claim never uses Round.takes_answers
    claim never uses RoundId.previous
    claim never uses State.current_year
    claim never uses State.has_own_answer
    claim never uses State.is_open
    claim never uses State.round_ids
    claim never uses State.still_belongs
    claim never uses shares.add_up

    State { people: _, households: _, years: _, rounds: _, pledges: _ } = after
    is_treasurer = tx.role >= Role.treasurer.rank()

    own_setup = tx.keeps_rule(
      "only the treasurer changes people, households and budgets",
      is_treasurer or setup_is_unchanged(before, after),
    )
    proved require own_setup

    own_rounds = tx.keeps_rule(
      "only the treasurer or the deadline changes a round",
      is_treasurer or only_deadlines_close_rounds(before, after, tx.now),
    )
    proved require own_rounds

    in_turn = tx.keeps_rule(
      "rounds go one at a time, until the budget is covered",
      rounds_are_in_turn(before, after),
    )
    proved require in_turn

    steady =
      tx.keeps_rule("the budget doesn't change during a round", budget_holds_still(before, after))
    proved require steady

    all_kept =
      tx.keeps_rule("a new round keeps every last pledge", last_pledges_are_kept(before, after))
    proved require all_kept

    kept_on_return = tx.keeps_rule(
      "a household that comes back keeps its last pledge",
      returners_keep_their_pledges(before, after, tx.now),
    )
    proved require kept_on_return

    stays_closed =
      tx.keeps_rule("a closed round never changes", closed_rounds_stay(before, after, tx.now))
    proved require stays_closed

    in_time = tx.keeps_rule("a late change is refused", pledges_are_in_time(before, after, tx.now))
    proved require in_time

    own_pledge = tx.keeps_rule(
      "only a household changes its pledge, unless the treasurer records it",
      pledges_are_their_own(before, after, tx.user_id, tx.role),
    )
    proved require own_pledge

    own_stands = tx.keeps_rule(
      "nothing is recorded or taken back for a household that has answered for itself",
      own_answers_stand(before, after),
    )
    proved require own_stands

    signed = tx.keeps_rule(
      "an answer says who gave it, and when",
      answers_are_signed(before, after, tx.user_id, tx.now),
    )
    proved require signed

    year_stays = tx.keeps_rule(
      "a year that has had a round isn't removed",
      years_with_rounds_stay(before, after),
    )
    proved require year_stays

    past_stays = tx.keeps_rule("an earlier year never changes", earlier_years_stay(before, after))
    proved require past_stays

    household_stays = tx.keeps_rule(
      "a household that has pledged isn't removed",
      households_with_pledges_stay(before, after),
    )
    proved require household_stays

    no_leavers = tx.keeps_rule(
      "a household that has left doesn't pledge",
      leavers_do_not_pledge(before, after),
    )
    proved require no_leavers

    sees_it_out = tx.keeps_rule(
      "a household doesn't leave while it has a pledge in the open round",
      pledgers_do_not_leave(before, after),
    )
    proved require sees_it_out

    adds_up =
      tx.keeps_rule("a round's total is the sum of its pledges", totals_add_up(before, after))
    proved require adds_up
  }
}
