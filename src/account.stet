// Signing in, and a person's own account. Nobody joins without an invitation (people.stet).
import server/backend { Password, Session, User }
import server/members
import ./roles
import ./roles { Role }
import ./state { database, State }

pub data Me { name: Text, role: Role }

pub fn name_of(db: State, user_id: Str) -> Text { db.people.get(user_id)?.name else "" }

pub fn can_sign_in(member: members.Member) -> Bool { not member.disabled and not member.invited }

// A household with someone who can sign in is reminded by mail, and any other gets a letter.
pub fn anyone_can_sign_in(db: State, accounts: members.Members, household_id: Str) -> Bool {
  db.people_in(household_id).any(id => accounts.get(id) is some(member) and can_sign_in(member))
}

export query me(user: User, db: State) -> Me {
  Me { name: name_of(db, user.id), role: roles.with_rank(user.role) }
}

export mutation sign_in(edit session: Session, email: Text, password: Password) by anyone {
  safe to repeat

  backend.sign_in(edit session, email, password, database)
}

export mutation change_password(
  edit session: Session,
  user: User,
  old_password: Password,
  new_password: Password,
) {
  backend.change_password(edit session, user, old_password, new_password, database, (_, _) => {})
}
