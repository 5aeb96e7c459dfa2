// The tests behind `State.rules`. Each compares the data before a change with the data after it.
// In `all_changes`, a row is none before it's added and after it's removed.
//
// These read the tables for themselves. If they called a helper that the mutations use, one slip in
// it would change both a mutation and the rule that's meant to catch it.
part of state

// ## People, households and years

fn setup_is_unchanged(before: State, after: State) -> Bool {
  after.people.all_changes(before.people, (_, _, _) => false)
    and after.households.all_changes(before.households, (_, _, _) => false)
    and after.years.all_changes(before.years, (_, _, _) => false)
}

fn budget_holds_still(before: State, after: State) -> Bool {
  after.years.all_changes(before.years, (_, _, _) => all_closed(before) and all_closed(after))
}

fn years_with_rounds_stay(before: State, after: State) -> Bool {
  after.years.all_changes(before.years, (year, _, new_year) => {
    new_year is not none or after.rounds.all().keys().all(id => id.year != year)
  })
}

fn earlier_years_stay(before: State, after: State) -> Bool {
  after.years.all_changes(before.years, (year, _, _) => has_no_year_after(before, year))
}

// These two look at the pledges that there were. `leavers_do_not_pledge` covers any that are added.
fn households_with_pledges_stay(before: State, after: State) -> Bool {
  after.households.all_changes(before.households, (household_id, _, household) => {
    household is not none or has_never_pledged(before, household_id)
  })
}

fn pledgers_do_not_leave(before: State, after: State) -> Bool {
  after.households.all_changes(before.households, (household_id, _, household) => {
    household?.has_left != true
      or not belongs(before, household_id)
      or is_in_no_open_round(before, household_id)
  })
}

// ## Rounds

fn only_deadlines_close_rounds(before: State, after: State, now: Moment) -> Bool {
  after.rounds.all_changes(before.rounds, (_, old_round, new_round) => {
    (some(was), some(closed)) = (old_round, new_round) else return false
    now >= was.closes_at and closed == Round { ..was, outcome: closed.outcome }
  })
}

// A deadline that has passed can't be moved either, since that would let a late change in.
fn closed_rounds_stay(before: State, after: State, now: Moment) -> Bool {
  after.rounds.all_changes(before.rounds, (_, old_round, new_round) => {
    was = old_round else return true
    was.outcome is none and (now < was.closes_at or new_round?.closes_at == was.closes_at)
  })
}

fn rounds_are_in_turn(before: State, after: State) -> Bool {
  after.rounds.all_changes(before.rounds, (id, old_round, new_round) => {
    round = new_round else return false
    if old_round is some(was) { return round.budget == was.budget }
    year = before.years.get(id.year) else return false
    all_closed(before)
      and after.rounds.all().keys().all(other => is_closed(after, other) == (other != id))
      and has_no_year_after(before, id.year)
      and year.budget.lines.sum(line => line.amount) == round.budget
      and (id.number == 1 or follows_a_short_round(before, id, round))
  })
}

fn follows_a_short_round(before: State, id: RoundId, round: Round) -> Bool {
  previous = round_before(id) else return false
  before.rounds.get(previous)?.outcome is some(outcome) and outcome.totals.pledged < round.budget
}

fn totals_add_up(before: State, after: State) -> Bool {
  after.rounds.all_changes(before.rounds, (id, _, round) => {
    totals = round?.outcome?.totals else return true
    counted = after.pledges.all().under(id).values()
    totals.pledged == counted.sum(pledged_in) and totals.stretchable == counted.sum(stretchable_in)
  })
}

fn pledged_in(pledge: Pledge) -> Int {
  pledge.figures.read(private_rows.read_as(pledge.figures.owner))?.amount else 0
}

fn stretchable_in(pledge: Pledge) -> Int {
  figures = pledge.figures.read(private_rows.read_as(pledge.figures.owner))
  if figures?.stretch == :can_stretch { pledged_in(pledge) } else { 0 }
}

// ## Pledges

// A household that has left is the only one whose pledge is dropped.
fn last_pledges_are_kept(before: State, after: State) -> Bool {
  after.rounds.all_changes(before.rounds, (id, old_round, _) => {
    old_round is not none or before.households.all().keys().all(household_id => {
      not belongs(before, household_id) or keeps_its_pledge(before, after, id, household_id)
    })
  })
}

// Only one round is ever open. If its deadline has passed, the pledge has to wait for the next.
fn returners_keep_their_pledges(before: State, after: State, now: Moment) -> Bool {
  after.households.all_changes(before.households, (household_id, was, household) => {
    if was?.has_left != true or household?.has_left != false { return true }
    all_closed(after) or after.rounds.all().keys().any(id => {
      not is_closed(after, id)
        and (not is_in_time(after, id, now) or keeps_its_pledge(before, after, id, household_id))
    })
  })
}

fn keeps_its_pledge(before: State, after: State, id: RoundId, household_id: Str) -> Bool {
  after.pledges.has((id, household_id)) or pledged_before(before, id, household_id).is_empty()
}

fn pledges_are_in_time(before: State, after: State, now: Moment) -> Bool {
  after.pledges.all_changes(before.pledges, ((id, _), _, _) => is_in_time(after, id, now))
}

// Each change is a household's own answer, or one that's marked as recorded by the treasurer. Or it
// puts an exact copy of the last pledge where there was none, or where the treasurer takes back a
// recorded answer.
fn pledges_are_their_own(before: State, after: State, user_id: Str, rank: Int) -> Bool {
  after.pledges.all_changes(before.pledges, ((id, household_id), old_pledge, new_pledge) => {
    is_treasurer = rank >= Role.treasurer.rank()
    is_taken_back =
      is_treasurer and old_pledge?.answer is not none and old_pledge?.recorded is not none
    pledge =
      new_pledge else return is_taken_back and pledged_before(before, id, household_id).is_empty()
    if pledge.answer is none {
      return (old_pledge is none or is_taken_back)
        and is_copy_of_last(before, id, household_id, pledge)
    }

    pledge.figures.owner == household_id
      and if pledge.recorded is none {
        before.people.get(user_id)?.household_id == household_id and rank != Role.rabbi.rank()
      } else {
        pledge.recorded == pledge.answer and is_treasurer
      }
  })
}

fn is_copy_of_last(before: State, id: RoundId, household_id: Str, pledge: Pledge) -> Bool {
  earlier = pledged_before(before, id, household_id)
  earlier.any(last => {
    earlier.all(other => other.number <= last.number)
      and before.pledges.get((last, household_id)) is some(original)
      and pledge == Pledge { ..original, answer: none }
  })
}

// From then until the year ends, its pledge is only kept into new rounds, or replaced by its own.
fn own_answers_stand(before: State, after: State) -> Bool {
  after.pledges.all_changes(before.pledges, ((id, household_id), old_pledge, new_pledge) => {
    is_own_answer(new_pledge)
      or (old_pledge is none and new_pledge?.answer is none)
      or before.rounds.all().keys().all(other => {
        other.year != id.year or not is_own_answer(before.pledges.get((other, household_id)))
      })
  })
}

fn answers_are_signed(before: State, after: State, user_id: Str, now: Moment) -> Bool {
  after.pledges.all_changes(before.pledges, (_, _, pledge) => {
    answer = pledge?.answer else return true
    answer.person_id == user_id and answer.at == now
  })
}

fn leavers_do_not_pledge(before: State, after: State) -> Bool {
  after.pledges.all_changes(before.pledges, ((_, household_id), _, _) => {
    belongs(after, household_id)
  })
}

// ## What the rules read

fn belongs(db: State, household_id: Str) -> Bool {
  db.households.get(household_id) is some(household) and not household.has_left
}

fn is_own_answer(pledge: Pledge?) -> Bool {
  pledge?.answer is not none and pledge?.recorded is none
}

fn has_never_pledged(db: State, household_id: Str) -> Bool {
  db.pledges.all().keys().all(key => key.1 != household_id)
}

// The earlier rounds of the same year in which a household has a pledge.
fn pledged_before(db: State, id: RoundId, household_id: Str) -> List<RoundId> {
  claim every other: RoundId {
    result.has(other)
      == (other.year == id.year
        and other.number < id.number
        and db.rounds.row(other) is not none
        and db.pledges.row((other, household_id)) is not none)
  }

  db.rounds.all().keys().filter(other => {
    other.year == id.year and other.number < id.number and db.pledges.has((other, household_id))
  })
}

fn is_in_no_open_round(db: State, household_id: Str) -> Bool {
  db.rounds.all().keys().all(id => is_closed(db, id) or not db.pledges.has((id, household_id)))
}

fn has_no_year_after(db: State, year: Int) -> Bool {
  db.years.all().keys().all(other => other <= year)
}

fn is_in_time(db: State, id: RoundId, now: Moment) -> Bool {
  db.rounds.get(id) is some(round) and round.outcome is none and now < round.closes_at
}

fn is_closed(db: State, id: RoundId) -> Bool { db.rounds.get(id)?.outcome is not none }

fn all_closed(db: State) -> Bool { db.rounds.all().keys().all(id => is_closed(db, id)) }

fn round_before(id: RoundId) -> RoundId? {
  if id.number < 2 { none } else { RoundId { ..id, number: id.number - 1 } }
}
