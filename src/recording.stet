// Answers that come by phone or on paper, which the treasurer records for a household.
import calls { Edit, Seen }
import server/backend { Now, Staff, Tx, User }
import ./households
import ./notices
import ./pledges
import ./shares { Figures }
import ./state { RoundId, State }

// The standing pledge, which the form begins with, or else why nothing can be recorded.
pub type Start = standing(Figures?) | refused(Text)

export query start(
  staff: Staff,
  db: State,
  now: Now,
  household_id: Text,
  year: Int,
  round: Size,
) -> Start {
  id = RoundId { year, number: round }
  check_may_record(db, staff, household_id, id, now) catch e { return :refused(e.message) }
  :standing(db.pledge(User.of_staff(staff), id, household_id)?.figures)
}

// As with a household's own answer, the page names the round, and `change` has what the form began
// from.
export mutation record(
  staff: Staff,
  edit db: State,
  edit tx: Tx,
  household_id: Text,
  year: Int,
  round: Size,
  change: Edit<Figures?>,
) -> Figures? {
  id = RoundId { year, number: round }
  check_may_record(db, staff, household_id, id, tx.now)
  standing = db.pledge(User.of_staff(staff), id, household_id)
  figures = change.over(standing?.figures) else fail calls.invalid("Enter a pledge. It can be $0.")
  db.record_answer(tx, id, household_id, figures)
  tell(db, edit tx, id, household_id, if standing?.answer is none { :recorded } else { :corrected })
  figures
}

// What the treasurer was shown of the answer that's to be taken back.
pub data Recorded { household_id: Text, year: Int, round: Size, amount: Int, at: Moment }

export mutation take_back(staff: Staff, edit db: State, edit tx: Tx, seen: Seen<Recorded>) {
  (id, household_id) =
    (RoundId { year: seen.value.year, number: seen.value.round }, seen.value.household_id)
  check_may_record(db, staff, household_id, id, tx.now)

  // The household has no answer of its own this year, so any answer here was recorded.
  said = db.pledge(User.of_staff(staff), id, household_id)
  (some(figures), some(answer)) = (said?.figures, said?.answer)
    else fail calls.invalid("Nothing has been recorded for that household in round {id.number}.")
  seen.check_unchanged(Recorded { ..seen.value, amount: figures.amount, at: answer.at })
  db.take_back_answer(id, household_id)
  tell(db, edit tx, id, household_id, :taken_back)
}

fn tell(db: State, edit tx: Tx, id: RoundId, household_id: Str, deed: notices.Deed) {
  notices.queue(edit tx, :recording(household_id, deed), id, db.people_in(household_id))
}

// This comes before the test for someone else's change, so that a form is never offered the choice
// of keeping what's refused.
fn check_may_record(db: State, staff: Staff, household_id: Str, id: RoundId, now: Moment) {
  pledges.check_in_time(db, id, now)
  household = households.with_id(db, household_id)
  if household.has_left {
    fail calls.invalid("{household.name} has left, so nothing can be recorded for it.")
  }

  if db.has_own_answer(staff, id.year, household_id) {
    fail calls.invalid(
      "{household.name} has answered for itself this year, so only its own people can change its pledge."
    )
  }
}
