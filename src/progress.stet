// The overall progress, which everyone may see. Nothing here looks inside a pledge: each total is
// the one that was saved when its round closed.
import fields
import server/backend { User }
import ../share/money { Dollars }
import ./access
import ./roles { Role }
import ./shares
import ./state { Outcome, Round, RoundId, State }

pub data ClosedRound {
  key number: Int,
  closed_at: Moment,
  budget: Int,
  pledged: Int,
  gap: Int,
  answered: Int,
  households: Int,
}

pub ClosedRound is fields.Fields

// The treasurer's page sends one of these two back, to show what a decision was made on.
pub data OpenRound { year: Int, number: Size, closes_at: Moment }
pub data NextRound { year: Int, number: Size, budget: Dollars }

pub fn OpenRound.id(self) -> RoundId { RoundId { year: @year, number: @number } }
pub fn NextRound.id(self) -> RoundId { RoundId { year: @year, number: @number } }

pub type Stage = awaiting(NextRound) | open(OpenRound) | covered

pub data Progress {
  key year: Int,
  name: Text,
  budget: Int,
  stage: Stage,
  closed: List<ClosedRound>,
  // These two set the last closed round against the budget as it is now.
  pledged: Int,
  gap: Int,
  answered: Int,  // in the open round
  households: Int,
}

// This is none until the first budget has been entered.
export query current(user: User, db: State) -> Progress? {
  claim succeeds
    == (user.role >= Role.rabbi.rank() or access.household_of(db, user.id, user.role) is not none)
  claim if succeeds { result == of_year(db, db.current_year()) }

  _ = access.viewer(db, user)
  of_year(db, db.current_year())
}

// Newest first.
export query past_years(user: User, db: State) -> List<Progress> {
  _ = access.viewer(db, user)
  earlier_years(db).map(year => of_year(db, year)).filter_map(it => it)
}

pub fn earlier_years(db: State) -> List<Int> {
  current_year = db.current_year()
  db.years.all().reversed().keys().filter(year => year < current_year)
}

pub fn of_year(db: State, year: Int) -> Progress? {
  claim result?.budget == db.years.row(year)?.budget.lines.sum(line => line.amount)

  // The total is the last closed round's, and $0 until there's been one.
  claim if result is some(shown) {
    shown.pledged == (db.last_outcome(year)?.1.totals.pledged else 0)
      and shown.gap == max(0, shown.budget - shown.pledged)
      and shown.stage == stage_of(db, year, shown.budget)
  }

  // The list has every closed round of the year, and no open one.
  claim if result is some(shown) {
    every number: Size {
      shown.closed.any(it => it.number == number)
        == (db.rounds.row(RoundId { year, number })?.outcome is not none)
    }
  }

  budget = try db.years.get(year)?.budget
  closed = closed_rounds(db, year)
  pledged = db.last_outcome(year)?.1.totals.pledged else 0
  stage = stage_of(db, year, budget.total())
  Progress {
    year,
    name: budget.name,
    budget: budget.total(),
    closed,
    pledged,
    gap: shares.gap(budget.total(), pledged),
    answered: if stage is :open(round) { db.answers_in(round.id()) } else { 0 },
    households: db.household_count(),
    stage,
  }
}

pub fn stage_of(db: State, year: Int, budget: Dollars) -> Stage {
  spec is_open = db.open_round()?.year == year
  spec last = db.last_outcome(year)
  claim (result is :open(_)) == is_open
  claim (result is :covered)
    == (not is_open and last is some((_, outcome)) and outcome.totals.pledged >= budget)
  claim if result is :awaiting(next) {
    next.year == year and next.budget == budget and next.number == (last?.0.number else 0) + 1
  }

  if db.open_round() is some(id) and id.year == year and db.rounds.get(id) is some(round) {
    return :open(OpenRound { year, number: id.number, closes_at: round.closes_at })
  }

  (last, outcome) =
    db.last_outcome(year) else return :awaiting(NextRound { year, number: 1, budget })
  if outcome.totals.pledged >= budget { return :covered }
  :awaiting(NextRound { year, number: last.number + 1, budget })
}

// The proofs in privacy.stet can follow a `map` that reads the pledges, but not a `filter_map`.
pub fn closed_rounds(db: State, year: Int) -> List<ClosedRound> {
  claim every it in result {
    db.rounds.row(RoundId { year, number: it.number })?.outcome is not none
  }

  claim every id: RoundId {
    if id.year == year and closed_round(db, id) is some(shown) { result.has(shown) }
  }

  db.round_ids(year).map(id => closed_round(db, id)).filter_map(it => it)
}

pub fn closed_round(db: State, id: RoundId) -> ClosedRound? {
  claim result?.pledged == db.rounds.row(id)?.outcome?.totals.pledged
  claim if result is some(shown) {
    shown.number == id.number
      and db.rounds.row(id)?.budget == shown.budget
      and shown.gap == max(0, shown.budget - shown.pledged)
  }

  round = try db.rounds.get(id)
  outcome = try round.outcome
  ClosedRound {
    number: id.number,
    closed_at: outcome.closed_at,
    budget: round.budget,
    pledged: outcome.totals.pledged,
    gap: shares.gap(round.budget, outcome.totals.pledged),
    answered: db.answers_in(id),
    households: outcome.households,
  }
}
