// Who may see and do what. An export that's only for the treasurer takes `Staff`, and every other
// one about the dues begins here.
import calls
import server/backend { User }
import ./roles
import ./roles { Role }
import ./state { State }

// Someone who may see the budget and the overall progress. Only this module can make one.
pub check Viewer { pub readonly role: Role, pub readonly household_id: Text? }

pub fn viewer(db: State, user: User) -> Viewer {
  role = roles.with_rank(user.role)
  household_id = household_of(db, user.id, user.role)
  if role is :member and household_id is none {
    fail calls.forbidden("Your household is listed as having left. Please speak to the treasurer.")
  }

  Viewer { role, household_id }
}

// The household that someone answers for.
pub fn household_of(db: State, user_id: Str, rank: Int) -> Text? {
  claim if result is some(id) {
    rank != Role.rabbi.rank() and db.people.row(user_id)?.household_id == id
  }

  if roles.with_rank(rank) is :rabbi { return none }
  id = try db.people.get(user_id)?.household_id
  if db.still_belongs(id) { id } else { none }
}
