// What the treasurer does to people's accounts. Treasurers can demote or disable each other. Nobody
// can change their own role, so a treasurer is always left.
//
// Nothing here sets a password or an address, since whoever can do that can sign in as anyone.
// People choose their own passwords, by a link that's mailed to them.
part invitations

import calls { Edit }
import fields
import server/backend { After, Staff, Tx }
import server/members
import server/password_reset
import server/rules
import ./account_mail
import ./roles
import ./roles { Role }
import ./state { database, Name, Person, State }

// If the role went to whoever came first, a stranger could take over a new server. If no treasurer
// can sign in, a new TREASURER_EMAIL adds another, who can then disable the old ones.
pub fn add_first_treasurer() {
  members.add_admin_from_env_with(
    "TREASURER_EMAIL",
    "TREASURER_PASSWORD",
    database,
    Role.treasurer.rank(),
    (draft, added) => {
      if draft.tx.role < Role.treasurer.rank() { panic("this change is the new treasurer's own") }
      draft.state.people.insert(added.id, Person { name: "Treasurer" })
    },
  )
}

pub data Profile { name: Name, role: Role = :member, household_id: Text? = none }

pub type Status = active | invited | needs_invitation | disabled

pub data Listed {
  key id: Text,
  profile: Profile,
  email: Text,
  household: Text,
  status: Status,
  is_me: Bool,
}

pub Profile is fields.Fields
pub Listed is fields.Fields

export query list(staff: Staff) -> List<Listed> {
  listing(database.state(), database.members().list().items, staff.id)
}

// These are two reads, so an account that was invited between them has no person yet.
fn listing(db: State, accounts: [members.Member], my_id: Str) -> List<Listed> {
  claim never panics
  claim every account in accounts {
    result.any(it => it.id == account.id) == (db.people.row(account.id) is not none)
  }

  accounts.filter_map(account => {
    profile = try profile_of(db, account)
    Listed {
      id: account.id,
      household: db.households.get(profile.household_id else "")?.name else "",
      profile,
      email: account.name,
      status: status_of(account),
      is_me: account.id == my_id,
    }
  })
}

fn status_of(account: members.Member) -> Status {
  match invitation_of(account) {
    :waiting => :invited
    :stopped => :needs_invitation
    :accepted => if account.disabled { :disabled } else { :active }
  }
}

fn profile_of(db: State, account: members.Member) -> Profile? {
  person = try db.people.get(account.id)
  Profile {
    name: person.name,
    role: roles.with_rank(account.role),
    household_id: person.household_id,
  }
}

fn account_with_id(tx: Tx, id: Str) -> members.Member {
  tx.members.get(id) else fail calls.not_found("That invitation has been withdrawn.")
}

export mutation update(
  staff: Staff,
  edit db: State,
  edit tx: Tx,
  id: Text,
  change: Edit<Profile>,
) -> Profile {
  saved = profile_of(db, account_with_id(tx, id)) else panic("every account is saved with a person")
  profile = change.over(saved)
  if profile.role != saved.role {
    if id == staff.id {
      fail calls.forbidden("You can't change your own role. Ask the next treasurer to.")
    }

    members.set_role(edit tx, id, profile.role.rank(), members.as_staff(staff), database)
    stop_orphaned_invitations(db, edit tx, members.as_staff(staff))
  }

  save_person(edit db, id, profile, invited_by: db.people.get(id)?.invited_by)
  profile
}

fn save_person(edit db: State, id: Str, profile: Profile, invited_by: Text?) {
  match (profile.role, profile.household_id) {
    (:member, none) => fail calls.invalid("Choose the household that they belong to.")
    (:rabbi, some(_)) => fail calls.invalid("The rabbi doesn't pledge, so has no household.")
    (_, some(chosen)) if not db.households.has(chosen) =>
      fail calls.invalid("Choose a household from the list.")
    else => db.people.put(id, Person {
      name: profile.name,
      household_id: profile.household_id,
      invited_by,
    })
  }
}

// Someone who is disabled is signed out and can't sign in. Their household's pledge stays.
export mutation set_disabled(
  staff: Staff,
  edit db: State,
  edit tx: Tx,
  id: Text,
  is_disabled: Bool,
) {
  if is_disabled {
    members.disable(edit tx, id, members.as_staff(staff), database)
    stop_orphaned_invitations(db, edit tx, members.as_staff(staff))
  } else {
    check_not_an_invitee(tx, id)
    members.enable(edit tx, id, members.as_staff(staff), database)
  }
}
