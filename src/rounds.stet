// Opening and closing rounds. The treasurer does both, and a round also closes at its deadline.
import calls { Seen }
import server/backend { Staff, Tx }
import server/jobs
import ./budget
import ./notices
import ./progress { NextRound, OpenRound }
import ./state { database, Outcome, Round, RoundId, State }

export mutation open(
  _: Staff,
  edit db: State,
  edit tx: Tx,
  seen: Seen<NextRound>,
  closes_at: Moment,
) {
  if db.open_round() is some(id) { fail calls.invalid("Round {id.number} is already open.") }
  year = seen.value.year
  :awaiting(next) = progress.stage_of(db, year, budget.current_budget(db, year).total())
    else fail calls.invalid("The budget is covered, so there's no need for another round.")
  seen.check_unchanged(next)
  check_in_future(closes_at, tx.now)
  if db.household_count() == 0 {
    fail calls.invalid("Add some households before you open a round.")
  }

  db.carry_pledges_into(next.id())
  db.rounds.insert(next.id(), Round { budget: next.budget, closes_at })
  notices.queue(edit tx, :opened, next.id(), db.people.all().keys())
}

export mutation move_deadline(
  _: Staff,
  edit db: State,
  edit tx: Tx,
  seen: Seen<OpenRound>,
  closes_at: Moment,
) {
  round = still_open(db, seen, tx.now)
  check_in_future(closes_at, tx.now)
  db.rounds.put(seen.value.id(), Round { ..round, closes_at })
}

export mutation close_now(_: Staff, edit db: State, edit tx: Tx, seen: Seen<OpenRound>) {
  claim if succeeds { db.rounds.row(seen.value.id())?.outcome is not none }

  _ = still_open(db, seen, tx.now)
  close(edit db, edit tx, seen.value.id())
}

// Runs until the server stops. A deadline that passed while it was down is acted on at its start.
pub fn close_at_deadlines() {
  jobs.when_due(database, db => db.rounds.times(it => it.closing), close_if_due)
}

fn close_if_due(edit db: State, edit tx: Tx, id: RoundId) {
  claim if succeeds and (old db).rounds.row(id) is some(was) and tx.now >= was.closes_at {
    not db.is_open(id)
  }

  if db.rounds.get(id) is some(round) and tx.now >= round.closes_at { close(edit db, edit tx, id) }
}

// This reads everyone's figures, and all that comes of it is the closed round's totals.
pub fn close(edit db: State, edit tx: Tx, id: RoundId) {
  round = db.rounds.get(id) else return
  if round.outcome is not none { return }
  outcome = Outcome {
    closed_at: min(tx.now, round.closes_at),
    totals: db.add_up_pledges(id),
    households: db.household_count(),
  }

  db.rounds.put(id, Round { ..round, outcome })
  notices.queue(edit tx, :closed, id, db.people.all().keys())
}

fn still_open(db: State, seen: Seen<OpenRound>, now: Moment) -> Round {
  id = seen.value.id()
  round = db.rounds.get(id) else fail calls.not_found("There's no such round.")
  if not round.takes_answers(now) { fail calls.invalid("Round {id.number} has already closed.") }
  seen.check_unchanged(OpenRound { year: id.year, number: id.number, closes_at: round.closes_at })
  round
}

fn check_in_future(closes_at: Moment, now: Moment) {
  if closes_at <= now {
    fail calls.invalid("That time has already passed. Choose a later one.", field: "closes_at")
  }
}
