// Who may see and do what. An export that's only for the treasurer takes `Staff`, and every other
// one about the dues begins here.
import calls
import server/backend { User }
import server/private_rows
import ./roles
import ./roles { Role }
import ./shares { Figures }
import ./state { Pledge, State }

// The two rules that the claims are written in. A household's own people answer for it, unless it
// has left, and the rabbi answers for none.
pub spec fn answers_for(db: State, user_id: Str, rank: Int, household_id: Str) -> Bool {
  (rank < Role.rabbi.rank() or rank >= Role.treasurer.rank())
    and db.people.row(user_id)?.household_id == household_id
    and db.households.row(household_id)?.has_left == false
}

pub spec fn may_see(db: State, user: User, household_id: Str) -> Bool {
  user.role >= Role.treasurer.rank() or answers_for(db, user.id, user.role, household_id)
}

// Someone who may see the budget and the overall progress. Only this module can make one.
pub check Viewer { pub readonly role: Role, pub readonly household_id: Text? }

pub fn viewer(db: State, user: User) -> Viewer {
  claim succeeds
    == (user.role >= Role.rabbi.rank() or household_of(db, user.id, user.role) is not none)
  claim if succeeds { result.household_id == household_of(db, user.id, user.role) }

  role = roles.with_rank(user.role)
  household_id = household_of(db, user.id, user.role)
  if role is :member and household_id is none {
    fail calls.forbidden("Your household is listed as having left. Please speak to the treasurer.")
  }

  Viewer { role, household_id }
}

// The household that someone answers for.
pub fn household_of(db: State, user_id: Str, rank: Int) -> Text? {
  claim every id: Text { (result == id) == answers_for(db, user_id, rank, id) }

  if roles.with_rank(rank) is :rabbi { return none }
  id = try db.people.get(user_id)?.household_id
  if db.still_belongs(id) { id } else { none }
}

// Returns none if these figures aren't for this person to see. Every query gets figures this way.
pub fn figures(db: State, user: User, pledge: Pledge) -> Figures? {
  claim result == if may_see(db, user, pledge.figures.owner) { pledge.inside() } else { none }

  reading_for: Text = if roles.with_rank(user.role) is :treasurer {
    pledge.figures.owner
  } else {
    try household_of(db, user.id, user.role)
  }

  pledge.figures.read(private_rows.read_as(reading_for))
}
