// The year's budget, which the treasurer enters and everyone can read.
import calls { Edit }
import server/backend { Staff, User }
import ../share/money { Budget }
import ./access
import ./state { State }

pub data Year { number: Int, budget: Budget }

// This is none until the first budget has been entered.
export query current(user: User, db: State) -> Year? {
  _ = access.viewer(db, user)
  number = db.current_year()
  Year { number, budget: try db.years.get(number)?.budget }
}

// The page sends the number that it expects the year to get, so two people can't both start it.
export mutation start_year(_: Staff, edit db: State, number: Int, budget: Budget) {
  if number != db.current_year() + 1 { fail calls.invalid("That year has already been started.") }
  check_between_rounds(db)
  db.years.insert(number, state.Year { budget })
}

export mutation revise(_: Staff, edit db: State, year: Int, change: Edit<Budget>) -> Budget {
  check_between_rounds(db)
  budget = change.over(current_budget(db, year))
  db.years.put(year, state.Year { budget })
  budget
}

pub fn current_budget(db: State, year: Int) -> Budget {
  if year == db.current_year() and db.years.get(year) is some(saved) { return saved.budget }
  fail calls.invalid("That's no longer the current year.")
}

// Households answer a round with its budget in mind.
fn check_between_rounds(db: State) {
  if db.open_round() is not none {
    fail calls.invalid("The budget can't change while a round is open.")
  }
}
