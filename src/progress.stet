// The overall progress, which everyone may see. Nothing here looks inside a pledge: each total is
// the one that was saved when its round closed.
import fields
import server/backend { User }
import ../share/money { Dollars }
import ./access
import ./shares
import ./state { Outcome, Round, RoundId, State }

pub data ClosedRound {
  key number: Int,
  closed_at: Moment,
  budget: Int,
  pledged: Int,
  gap: Int,
  answered: Int,
  households: Int,
}

pub ClosedRound is fields.Fields

// The treasurer's page sends one of these two back, to show what a decision was made on.
pub data OpenRound { year: Int, number: Size, closes_at: Moment }
pub data NextRound { year: Int, number: Size, budget: Dollars }

pub fn OpenRound.id(self) -> RoundId { RoundId { year: @year, number: @number } }
pub fn NextRound.id(self) -> RoundId { RoundId { year: @year, number: @number } }

pub type Stage = awaiting(NextRound) | open(OpenRound) | covered

pub data Progress {
  key year: Int,
  name: Text,
  budget: Int,
  stage: Stage,
  closed: List<ClosedRound>,
  // These two set the last closed round against the budget as it is now.
  pledged: Int,
  gap: Int,
  answered: Int,  // in the open round
  households: Int,
}

// This is none until the first budget has been entered.
export query current(user: User, db: State) -> Progress? {
  _ = access.viewer(db, user)
  of_year(db, db.current_year())
}

// Newest first.
export query past_years(user: User, db: State) -> List<Progress> {
  _ = access.viewer(db, user)
  db.years.all()
    .reversed()
    .keys()
    .filter(year => year < db.current_year())
    .filter_map(year => of_year(db, year))
}

fn of_year(db: State, year: Int) -> Progress? {
  budget = try db.years.get(year)?.budget
  closed = db.round_ids(year).filter_map(id => closed_round(db, id))
  pledged = db.last_outcome(year)?.1.totals.pledged else 0
  stage = stage_of(db, year, budget.total())
  Progress {
    year,
    name: budget.name,
    budget: budget.total(),
    closed,
    pledged,
    gap: shares.gap(budget.total(), pledged),
    answered: if stage is :open(round) { db.answers_in(round.id()) } else { 0 },
    households: db.household_count(),
    stage,
  }
}

pub fn stage_of(db: State, year: Int, budget: Dollars) -> Stage {
  if db.open_round() is some(id) and id.year == year and db.rounds.get(id) is some(round) {
    return :open(OpenRound { year, number: id.number, closes_at: round.closes_at })
  }

  (last, outcome) =
    db.last_outcome(year) else return :awaiting(NextRound { year, number: 1, budget })
  if outcome.totals.pledged >= budget { return :covered }
  :awaiting(NextRound { year, number: last.number + 1, budget })
}

fn closed_round(db: State, id: RoundId) -> ClosedRound? {
  round = try db.rounds.get(id)
  outcome = try round.outcome
  ClosedRound {
    number: id.number,
    closed_at: outcome.closed_at,
    budget: round.budget,
    pledged: outcome.totals.pledged,
    gap: shares.gap(round.budget, outcome.totals.pledged),
    answered: db.answers_in(id),
    households: outcome.households,
  }
}
