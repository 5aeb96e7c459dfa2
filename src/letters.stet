// What goes in the letters that the treasurer prints, for households with nobody who can sign in.
import server/backend { Now, Staff, User }
import server/members
import ../share/asking
import ./account
import ./pledges
import ./pledges { LastYear, RoundPledge }
import ./progress
import ./progress { Progress }
import ./recording
import ./roles { Role }
import ./shares { Figures, Suggestion }
import ./state { database, RoundId, State }

pub data Letter {
  key household_id: Text,
  household: Text,
  pledge: RoundPledge?,  // its last of the year, without the note
  was_away: Bool,        // for the newest round, which so didn't count that pledge
  suggestion: Suggestion?,
  last_year: LastYear?,
  has_slip: Bool,
  needs_sign_in: Bool,  // in place of a slip, whose answer couldn't be recorded
}

pub data Mailing { overall: Progress, letters: List<Letter> }

// This is none until the year's first round has opened.
export query to_print(staff: Staff, now: Now) -> Mailing? {
  mailing(database.state(), database.members(), staff, now)
}

fn mailing(db: State, accounts: members.Members, staff: Staff, now: Moment) -> Mailing? {
  // Nobody is sent a slip that the treasurer couldn't record.
  claim if result is some(shown) {
    every it in shown.letters {
      if it.has_slip {
        db.open_round() is some(id) and recording.may_record(db, it.household_id, id, now)
      }
    }
  }

  claim if result is some(shown) {
    every it in shown.letters {
      db.households.row(it.household_id)?.has_left == false
        and letter(db, staff, it.household_id, now) == it
    }
  }

  year = db.current_year()
  if db.newest_round(year) is none { return none }
  offline = db.households.all().keys().filter(household_id => {
    db.still_belongs(household_id) and not account.anyone_can_sign_in(db, accounts, household_id)
  })

  Mailing {
    overall: try progress.of_year(db, year),
    letters: offline.filter_map(household_id => letter(db, staff, household_id, now)),
  }
}

pub fn letter(db: State, staff: Staff, household_id: Str, now: Moment) -> Letter? {
  spec reader = User.of_staff(staff)
  spec is_in_time =
    db.open_round() is some(id) and db.rounds.row(id) is some(round) and now < round.closes_at

  claim if result is some(shown) {
    shown.household_id == household_id and (shown.pledge?.figures.note else "") == ""
  }

  // It has the card's pledge and suggestion, and asks for a reply just if there's something to
  // answer.
  claim if result is some(shown)
      and pledges.newest_in_year(db, reader, db.current_year(), household_id) is some(card) {
    shown.pledge == RoundPledge { ..card, figures: Figures { ..card.figures, note: "" } }
      and shown.suggestion
        == (if db.open_round() is not none and card.answered_by is not none {
          none
        } else {
          pledges.suggestion(db, reader, household_id)
        })
      and (shown.has_slip or shown.needs_sign_in) == (is_in_time and shown.suggestion is not none)
  }

  claim if result is some(shown) and shown.pledge is none {
    (shown.has_slip or shown.needs_sign_in) == is_in_time
  }

  // It asks by a slip just if the treasurer could record the answer.
  claim if result is some(shown)
      and (shown.has_slip or shown.needs_sign_in)
      and db.still_belongs(household_id) {
    db.open_round() is some(id)
      and shown.has_slip == recording.may_record(db, household_id, id, now)
      and shown.needs_sign_in != shown.has_slip
  }

  // Nothing is asked of a household that can't stretch. Its pledge takes the even share's place.
  claim if result is some(shown)
      and reader.role >= Role.treasurer.rank()
      and pledges.has_said_no(db, household_id) {
    shown.suggestion is none
      and not shown.has_slip
      and not shown.needs_sign_in
      and shown.pledge is not none
  }

  (user, open) = (User.of_staff(staff), db.open_round())
  position = position_of(db, user, household_id)

  // As on the card, a suggestion isn't put again once it has been answered.
  is_answered = open is not none and position.has_answered()
  suggestion = if is_answered { none } else { pledges.suggestion(db, user, household_id) }
  reply = if open is some(id) and position.is_asked(suggestion) {
    way_to_reply(db, staff, household_id, id, now)
  } else {
    none
  }

  Letter {
    household_id,
    household: try db.households.get(household_id)?.name,
    pledge: position.pledge_without_note(),
    was_away: position is :away(_),
    suggestion,
    last_year: pledges.last_year(db, user, household_id),
    has_slip: reply == :by_slip,
    needs_sign_in: reply == :by_signing_in,
  }
}

type Reply = by_slip | by_signing_in

// This is none after the round's deadline. A slip is no use once the household has answered for
// itself, since the treasurer couldn't record it.
fn way_to_reply(db: State, staff: Staff, household_id: Str, id: RoundId, now: Moment) -> Reply? {
  if db.rounds.get(id)?.takes_answers(now) != true { return none }
  if db.has_own_answer(staff, id.year, household_id) { :by_signing_in } else { :by_slip }
}

// Where a household stands in the year's newest round. One that was away for it has its pledge from
// an earlier round.
type Position = no_pledge | counted(RoundPledge) | away(RoundPledge)

fn position_of(db: State, user: User, household_id: Str) -> Position {
  if pledges.newest_in_year(db, user, db.current_year(), household_id) is some(pledge) {
    return :counted(pledge)
  }

  if pledge_from_any_round(db, user, household_id) is some(pledge) {
    :away(pledge)
  } else {
    :no_pledge
  }
}

fn Position.pledge_without_note(self) -> RoundPledge? {
  match self {
    :no_pledge => none
    :counted(it) | :away(it) => RoundPledge { ..it, figures: Figures { ..it.figures, note: "" } }
  }
}

fn Position.has_answered(self) -> Bool {
  self is :counted(pledge) and pledge.answered_by is not none
}

// share/asking.stet says how this differs from the card and a reminder.
fn Position.is_asked(self, suggestion: Suggestion?) -> Bool {
  if self is :away(pledge) and pledge.figures.stretch is :cannot_stretch { return false }
  asking.has_something_to_answer(
    has_pledge: self is :counted(_),
    has_answered: @has_answered(),
    has_suggestion: () => suggestion is not none,
  )
}

// The most recent of the household's pledges this year, whichever round that's in.
pub fn pledge_from_any_round(db: State, user: User, household_id: Str) -> RoundPledge? {
  claim if user.role >= Role.treasurer.rank() and pledges.has_said_no(db, household_id) {
    result?.figures.stretch == :cannot_stretch
  }

  by_round = db.round_ids(db.current_year()).map(id => pledges.in_round(db, user, id, household_id))
  try by_round.last_where(it => it is not none)
}
