// What the server saves. Rows are held in memory, and each change is synced to a log on disk before
// the reply is sent.
import server/members
import server/saved_state
import server/store
import ../share/money { Budget }
import ./roles { Role }

// A form shows the message that follows each `where`.
pub type Name = Text
  where not it.is_blank() and it.char_count() <= 100, "Enter a name of up to 100 characters."

// A household that has left is kept, since its pledges are part of past rounds.
pub data Household { name: Name, has_left: Bool = false }

// The rabbi has no household, and a treasurer needn't have one.
pub data Person { name: Name, household_id: Text? = none }

pub data Year { budget: Budget }

pub type State {
  pub people: store.Table<Text, Person> = store.Table(),         // by account id
  pub households: store.Table<Text, Household> = store.Table(),  // by id
  pub years: store.Table<Int, Year> = store.Table(),             // by number, counting from 1
}

pub State is store.Tables

// This is 0 until the first budget has been entered.
pub fn State.current_year(self) -> Int { @years.size() }

pub fn State.still_belongs(self, household_id: Str) -> Bool {
  @households.get(household_id)?.has_left == false
}

pub const database = saved_state.Database<State>.new()

// People sign in with an email address that they've shown is theirs. Their session is in a cookie.
pub const store_options: saved_state.Options = saved_state.Options {
  members: members.Options {
    token_transport: :cookie,
    names: :confirmed_emails,
    top_role: Role.treasurer.rank(),  // so that a new treasurer can remove the last one
  },
}

pub State is saved_state.Stored {
  keeps_members = true
  keeps_jobs = true
  staff_role = Role.treasurer.rank()

  // This runs after every change, whichever mutation or job made it. If a rule is broken, nothing
  // is saved. state.tests breaks each one on purpose.
  fn rules(before: State, after: State, edit tx: saved_state.Tx) {
    State { people, households, years } = after
    is_treasurer = tx.role >= Role.treasurer.rank()

    same_setup = years.all_changes(before.years, (_, _, _) => false)
      and people.all_changes(before.people, (_, _, _) => false)
      and households.all_changes(before.households, (_, _, _) => false)
    tx.guard_rule(
      "only the treasurer changes people, households and budgets",
      is_treasurer or same_setup,
    )
  }
}
