// A household's own pledge: what it has said so far, what's suggested to it, and its answer.
import calls { Edit }
import fields
import server/backend { Tx, User }
import ./access
import ./account
import ./shares
import ./shares { Figures, Suggestion }
import ./state { Answer, RoundId, State }

pub data AnsweredBy { name: Text, at: Moment }
pub AnsweredBy is fields.Fields

// `answered_by` is none for a pledge that was kept from the round before. `recorded_by` is there if
// the treasurer recorded the figures, whether in this round or in one that they were kept from.
pub data RoundPledge {
  key round: Int,
  figures: Figures,
  answered_by: AnsweredBy?,
  recorded_by: AnsweredBy?,
}

pub data LastYear { amount: Int, was_recorded: Bool }

pub data OurPledges {
  household_id: Text,
  household: Text,
  people: List<Text>,
  rounds: List<RoundPledge>,  // this year's, oldest first
  latest: RoundPledge?,       // in the newest round
  suggestion: Suggestion?,
  last_year: LastYear?,
}

// This is none for someone who has no household.
export query ours(user: User, db: State) -> OurPledges? {
  claim every id: Text {
    if access.answers_for(db, user.id, user.role, id) {
      succeeds
        and result is some(shown)
        and shown.household_id == id
        and shown.suggestion == suggestion(db, user, id)
        and shown.latest == newest_in_year(db, user, db.current_year(), id)
    }
  }

  claim if succeeds and access.household_of(db, user.id, user.role) is none { result is none }

  household_id = try access.viewer(db, user).household_id
  year = db.current_year()
  OurPledges {
    household_id,
    household: try db.households.get(household_id)?.name,
    people: db.people_in(household_id).map(id => account.name_of(db, id)),
    rounds: history(db, user, year, household_id),
    latest: newest_in_year(db, user, year, household_id),
    suggestion: suggestion(db, user, household_id),
    last_year: last_year(db, user, household_id),
  }
}

// The proofs in privacy.stet can follow a `map` that reads the pledges, but not a `filter_map`.
pub fn history(db: State, user: User, year: Int, household_id: Str) -> List<RoundPledge> {
  db.round_ids(year).map(id => in_round(db, user, id, household_id)).filter_map(it => it)
}

pub fn in_round(db: State, user: User, id: RoundId, household_id: Str) -> RoundPledge? {
  // A recorded pledge never passes for the household's own, or the other way round.
  claim if result is some(shown) {
    shown.recorded_by?.at == db.saved_pledge(id, household_id)?.recorded?.at
  }

  pledge = try db.pledge(user, id, household_id)
  RoundPledge {
    round: id.number,
    figures: pledge.figures,
    answered_by: pledge.answer.map(it => signature(db, it)),
    recorded_by: pledge.recorded.map(it => signature(db, it)),
  }
}

fn signature(db: State, answer: Answer) -> AnsweredBy {
  AnsweredBy { name: account.name_of(db, answer.person_id), at: answer.at }
}

pub fn last_year(db: State, user: User, household_id: Str) -> LastYear? {
  pledge = try newest_in_year(db, user, db.current_year() - 1, household_id)
  LastYear { amount: pledge.figures.amount, was_recorded: pledge.recorded_by is not none }
}

pub fn newest_in_year(db: State, user: User, year: Int, household_id: Str) -> RoundPledge? {
  claim every id: RoundId {
    if id.year == year and db.is_newest(id) {
      result?.figures == db.visible_figures(user, id, household_id)
        and result == in_round(db, user, id, household_id)
    }
  }

  in_round(db, user, try db.newest_round(year), household_id)
}

// What's suggested to a household now. It comes from the last closed round, so nothing that other
// households say in the open one can move it.
pub fn suggestion(db: State, user: User, household_id: Str) -> Suggestion? {
  spec this_year = db.current_year()
  claim if has_said_no(db, household_id) { result is none }
  claim result is none or any id: RoundId { id.year == this_year and db.is_last_closed(id) }
  claim every closed: RoundId, newest: RoundId {
    if closed.year == newest.year == this_year
        and db.is_last_closed(closed)
        and db.is_newest(newest) {
      result == share_of_gap(db, user, household_id, closed, newest)
    }
  }

  year = db.current_year()
  (closed_id, outcome) = try db.last_outcome(year)
  shares.suggestion(
    (try in_round(db, user, closed_id, household_id)).figures,
    (try newest_in_year(db, user, year, household_id)).figures.stretch,
    (try db.years.get(year)).budget.total(),
    outcome.totals,
  )
}

// The last thing that the household has said this year is that it can't stretch.
pub spec fn has_said_no(db: State, household_id: Str) -> Bool {
  any id: RoundId {
    id.year == db.current_year()
      and db.rounds.row(id) is not none
      and db.saved_figures(id, household_id)?.stretch == :cannot_stretch
      and every later: RoundId {
        if later.year == id.year and later.number > id.number {
          db.saved_figures(later, household_id)?.stretch != :can_stretch
        }
      }
  }
}

// The claims in shares.stet say what this comes to.
spec fn share_of_gap(
  db: State,
  user: User,
  household_id: Str,
  closed: RoundId,
  newest: RoundId,
) -> Suggestion? {
  shares.suggestion(
    counted: try db.visible_figures(user, closed, household_id),
    stretch_now: (try db.visible_figures(user, newest, household_id)).stretch,
    budget: (try db.years.row(closed.year)).budget.lines.sum(line => line.amount),
    totals: (try db.rounds.row(closed)?.outcome).totals,
  )
}

// The page names the household and the round, so an answer that's delayed can't land in another.
// `change` has what the form began from, so it can't undo what a partner has saved since.
export mutation answer(
  user: User,
  edit db: State,
  edit tx: Tx,
  household_id: Text,
  year: Int,
  round: Size,
  change: Edit<Figures?>,
) -> Figures? {
  spec named = RoundId { year, number: round }
  spec is_in_time =
    (old db).rounds.row(named) is some(it) and it.outcome is none and (old tx).now < it.closes_at

  // The rules would all hold if every answer were refused, or saved with another amount.
  claim if is_in_time
      and access.answers_for(old db, tx.user_id, tx.role, household_id)
      and change.over((old db).visible_figures(user, named, household_id)) returns some(typed) {
    succeeds
      and result == typed
      and db.saved_figures(named, household_id) == typed
      and db.saved_pledge(named, household_id)?.answer is not none
      and db.saved_pledge(named, household_id)?.recorded is none
  }

  // Nothing else is accepted, and no other pledge is touched.
  claim if succeeds {
    is_in_time
      and access.answers_for(old db, tx.user_id, tx.role, household_id)
      and change.over((old db).visible_figures(user, named, household_id)) returns some(_)
      and every id: RoundId, other: Text {
        (id == named and other == household_id)
          or db.saved_pledge(id, other) == (old db).saved_pledge(id, other)
      }
  }

  id = RoundId { year, number: round }
  check_may_answer(db, tx.user_id, tx.role, household_id, id, tx.now)
  figures = change.over(in_round(db, user, id, household_id)?.figures)
    else fail calls.invalid("Enter a pledge. It can be $0.")
  db.save_answer(tx, id, household_id, figures)
  figures
}

fn check_may_answer(
  db: State,
  user_id: Str,
  rank: Int,
  household_id: Str,
  id: RoundId,
  now: Moment,
) {
  claim succeeds
    == (access.answers_for(db, user_id, rank, household_id)
      and db.rounds.row(id) is some(saved)
      and saved.outcome is none
      and now < saved.closes_at)

  theirs = access.household_of(db, user_id, rank)
    else fail calls.forbidden("Only someone in a household can pledge.")
  if household_id != theirs {
    fail calls.forbidden("You've been moved to another household, so this wasn't saved.")
  }

  check_in_time(db, id, now)
}

pub fn check_in_time(db: State, id: RoundId, now: Moment) {
  round = db.rounds.get(id) else fail calls.invalid("That round hasn't opened yet.")
  if not round.takes_answers(now) {
    fail calls.invalid("Round {id.number} has closed, so this change wasn't saved.")
  }
}
