// Answers that come by phone or on paper, which the treasurer records for a household.
import calls { Edit, Seen }
import server/backend { Now, Staff, Tx, User }
import ./households
import ./notices
import ./pledges
import ./shares { Figures }
import ./state { RoundId, State }

// The round is open, and the household hasn't left, or answered for itself this year.
pub spec fn may_record(db: State, household_id: Str, id: RoundId, now: Moment) -> Bool {
  db.rounds.row(id) is some(round)
    and round.outcome is none
    and now < round.closes_at
    and db.households.row(household_id)?.has_left == false
    and every other: RoundId {
      if other.year == id.year and db.rounds.row(other) is not none {
        db.saved_pledge(other, household_id)?.answer is none
          or db.saved_pledge(other, household_id)?.recorded is not none
      }
    }
}

spec fn differs_only_at(db: State, before: State, id: RoundId, household_id: Str) -> Bool {
  every other_id: RoundId, other: Text {
    (other_id == id and other == household_id)
      or db.saved_pledge(other_id, other) == before.saved_pledge(other_id, other)
  }
}

// The standing pledge, which the form begins with, or else why nothing can be recorded.
pub type Start = standing(Figures?) | refused(Text)

export query start(
  staff: Staff,
  db: State,
  now: Now,
  household_id: Text,
  year: Int,
  round: Size,
) -> Start {
  id = RoundId { year, number: round }
  check_may_record(db, staff, household_id, id, now) catch e { return :refused(e.message) }
  :standing(db.pledge(User.of_staff(staff), id, household_id)?.figures)
}

// As with a household's own answer, the page names the round, and `change` has what the form began
// from.
export mutation record(
  staff: Staff,
  edit db: State,
  edit tx: Tx,
  household_id: Text,
  year: Int,
  round: Size,
  change: Edit<Figures?>,
) -> Figures? {
  spec named = RoundId { year, number: round }
  spec was_allowed = may_record(old db, household_id, named, (old tx).now)
  spec standing_before = (old db).visible_figures(User.of_staff(staff), named, household_id)

  // Just what's allowed is accepted. It's saved as it was sent, and marked as recorded.
  claim if was_allowed and change.over(standing_before) returns some(_) { succeeds }

  claim if succeeds {
    was_allowed
      and change.over(standing_before) returns some(typed)
      and db.saved_figures(named, household_id) == typed
      and db.saved_pledge(named, household_id)?.answer is not none
      and db.saved_pledge(named, household_id)?.recorded is not none
      and differs_only_at(db, old db, named, household_id)
  }

  id = RoundId { year, number: round }
  check_may_record(db, staff, household_id, id, tx.now)
  standing = db.pledge(User.of_staff(staff), id, household_id)
  figures = change.over(standing?.figures) else fail calls.invalid("Enter a pledge. It can be $0.")
  db.record_answer(tx, id, household_id, figures)
  tell(db, edit tx, id, household_id, if standing?.answer is none { :recorded } else { :corrected })
  figures
}

// What the treasurer was shown of the answer that's to be taken back.
pub data Recorded { household_id: Text, year: Int, round: Size, amount: Int, at: Moment }

export mutation take_back(staff: Staff, edit db: State, edit tx: Tx, seen: Seen<Recorded>) {
  spec named = RoundId { year: seen.value.year, number: seen.value.round }
  spec whose = seen.value.household_id

  // Only the answer that was shown goes. The rules say that what's left is the last pledge.
  claim if succeeds {
    may_record(old db, whose, named, (old tx).now)
      and (old db).saved_pledge(named, whose)?.answer?.at == seen.value.at
      and db.saved_pledge(named, whose)?.answer is none
      and differs_only_at(db, old db, named, whose)
  }

  (id, household_id) =
    (RoundId { year: seen.value.year, number: seen.value.round }, seen.value.household_id)
  check_may_record(db, staff, household_id, id, tx.now)

  // The household has no answer of its own this year, so any answer here was recorded.
  said = db.pledge(User.of_staff(staff), id, household_id)
  (some(figures), some(answer)) = (said?.figures, said?.answer)
    else fail calls.invalid("Nothing has been recorded for that household in round {id.number}.")
  seen.check_unchanged(Recorded { ..seen.value, amount: figures.amount, at: answer.at })
  db.take_back_answer(id, household_id)
  tell(db, edit tx, id, household_id, :taken_back)
}

fn tell(db: State, edit tx: Tx, id: RoundId, household_id: Str, deed: notices.Deed) {
  notices.queue(edit tx, :recording(household_id, deed), id, db.people_in(household_id))
}

// This comes before the test for someone else's change, so that a form is never offered the choice
// of keeping what's refused.
fn check_may_record(db: State, staff: Staff, household_id: Str, id: RoundId, now: Moment) {
  claim succeeds == may_record(db, household_id, id, now)

  pledges.check_in_time(db, id, now)
  household = households.with_id(db, household_id)
  if household.has_left {
    fail calls.invalid("{household.name} has left, so nothing can be recorded for it.")
  }

  if db.has_own_answer(staff, id.year, household_id) {
    fail calls.invalid(
      "{household.name} has answered for itself this year, so only its own people can change its pledge."
    )
  }
}
