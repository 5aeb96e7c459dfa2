// What goes in the letters that the treasurer prints, for households with nobody who can sign in.
import server/backend { Staff, User }
import server/members
import ./notices
import ./pledges
import ./pledges { LastYear, RoundPledge }
import ./progress
import ./progress { Progress }
import ./shares { Figures, Suggestion }
import ./state { database, State }

pub data Letter {
  key household_id: Text,
  household: Text,
  pledge: RoundPledge?,  // its last of the year, without the note
  was_away: Bool,        // for the newest round, which so didn't count that pledge
  suggestion: Suggestion?,
  last_year: LastYear?,
  has_slip: Bool,
}

pub data Mailing { overall: Progress, letters: List<Letter> }

// This is none until the year's first round has opened.
export query to_print(staff: Staff) -> Mailing? {
  mailing(database.state(), database.members(), User.of_staff(staff))
}

fn mailing(db: State, accounts: members.Members, user: User) -> Mailing? {
  year = db.current_year()
  if db.newest_round(year) is none { return none }
  offline = db.households.all().keys().filter(household_id => {
    db.still_belongs(household_id)
      and not db.people_in(household_id)
        .any(it => accounts.get(it) is some(account) and notices.can_sign_in(account))
  })

  Mailing {
    overall: try progress.of_year(db, year),
    letters: offline.filter_map(household_id => letter(db, user, household_id)),
  }
}

pub fn letter(db: State, user: User, household_id: Str) -> Letter? {
  year = db.current_year()
  is_open = db.open_round() is not none
  latest = pledges.newest_in_year(db, user, year, household_id)
  last = if latest is none { pledges.history(db, user, year, household_id).last() } else { latest }

  // As on the card, a suggestion isn't put again once it has been answered.
  has_answered = is_open and latest?.answered_by is not none
  suggestion = if has_answered { none } else { pledges.suggestion(db, user, household_id) }
  is_asked = if latest is none {
    last?.figures.stretch != :cannot_stretch
  } else {
    suggestion is not none
  }

  Letter {
    household_id,
    household: try db.households.get(household_id)?.name,
    pledge: last.map(it => RoundPledge { ..it, figures: Figures { ..it.figures, note: "" } }),
    was_away: latest is none and last is not none,
    suggestion,
    last_year: pledges.last_year(db, user, household_id),
    has_slip: is_open and is_asked,
  }
}
