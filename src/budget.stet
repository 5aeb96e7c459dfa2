// The year's budget, which the treasurer enters and everyone can read.
import calls { Edit, Seen }
import server/backend { Staff, User }
import ../share/money { Budget }
import ./access
import ./state { State }

pub data Year { number: Int, budget: Budget, has_rounds: Bool, is_locked: Bool }

// This is none until the first budget has been entered.
export query current(user: User, db: State) -> Year? {
  _ = access.viewer(db, user)
  this_year(db)
}

// The same for the forms, so that nobody fills one in only to have it refused.
export query to_edit(_: Staff, db: State) -> Year? {
  check_between_rounds(db)
  this_year(db)
}

fn this_year(db: State) -> Year? {
  number = db.current_year()
  Year {
    number,
    budget: try db.years.get(number)?.budget,
    has_rounds: not db.round_ids(number).is_empty(),
    is_locked: db.open_round() is not none,
  }
}

// The page sends the number that it expects the year to get, so two people can't both start it.
export mutation start_year(_: Staff, edit db: State, number: Int, budget: Budget) {
  if number != db.current_year() + 1 { fail calls.invalid("That year has already been started.") }
  check_between_rounds(db)
  if this_year(db)?.has_rounds == false {
    fail calls.invalid("This year hasn't had a round yet. Revise its budget instead.")
  }

  db.years.insert(number, state.Year { budget })
}

// Takes back a year that was started by mistake, which makes the one before it current again.
export mutation discard_year(_: Staff, edit db: State, seen: Seen<Year>) {
  year = this_year(db) else fail calls.invalid("That year has already been discarded.")
  seen.check_unchanged(year)
  if year.has_rounds {
    fail calls.invalid("A year can't be discarded once it has had a round.")
  }

  check_between_rounds(db)
  db.years.remove(year.number)
}

export mutation revise(_: Staff, edit db: State, year: Int, change: Edit<Budget>) -> Budget {
  check_between_rounds(db)
  budget = change.over(current_budget(db, year))
  db.years.put(year, state.Year { budget })
  budget
}

pub fn current_budget(db: State, year: Int) -> Budget {
  if year == db.current_year() and db.years.get(year) is some(saved) { return saved.budget }
  fail calls.invalid("That's no longer the current year.")
}

// Households answer a round with its budget in mind.
fn check_between_rounds(db: State) {
  if db.open_round() is not none {
    fail calls.invalid("The budget can't change while a round is open.")
  }
}
