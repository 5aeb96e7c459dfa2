// What the treasurer does to people's accounts. Treasurers can demote or disable each other. Nobody
// can change their own role, so a treasurer is always left.
//
// Nothing here sets a password or an address, since whoever can do that can sign in as anyone.
// People choose their own passwords, by a link that's mailed to them.
//
// An invitation is stopped by disabling the account that it's for. That ends its link, and no mail
// goes to a disabled account, whether it was already queued or is asked for later.
import calls { Edit }
import fields
import server/backend { After, Staff, Tx }
import server/members
import server/password_reset
import server/rules
import ./account_mail
import ./roles
import ./roles { Role }
import ./state { database, Name, Person, State }

// If the role went to whoever came first, a stranger could take over a new server. If no treasurer
// can sign in, a new TREASURER_EMAIL adds another, who can then disable the old ones.
pub fn add_first_treasurer() {
  members.add_admin_from_env_with(
    "TREASURER_EMAIL",
    "TREASURER_PASSWORD",
    database,
    Role.treasurer.rank(),
    (draft, added) => {
      if draft.tx.role < Role.treasurer.rank() { panic("this change is the new treasurer's own") }
      draft.state.people.insert(added.id, Person { name: "Treasurer" })
    },
  )
}

pub data Profile { name: Name, role: Role = :member, household_id: Text? = none }

pub type Status = active | invited | needs_invitation | disabled

pub data Listed {
  key id: Text,
  profile: Profile,
  email: Text,
  household: Text,
  status: Status,
  is_me: Bool,
}

pub Profile is fields.Fields
pub Listed is fields.Fields

export query list(staff: Staff) -> List<Listed> {
  listing(database.state(), database.members().list().items, staff.id)
}

// These are two reads, so an account that was invited between them has no person yet.
fn listing(db: State, accounts: [members.Member], my_id: Str) -> List<Listed> {
  claim never panics
  claim every account in accounts {
    result.any(it => it.id == account.id) == (db.people.row(account.id) is not none)
  }

  accounts.filter_map(account => {
    profile = try profile_of(db, account)
    Listed {
      id: account.id,
      household: db.households.get(profile.household_id else "")?.name else "",
      profile,
      email: account.name,
      status: status_of(account.invited, account.disabled),
      is_me: account.id == my_id,
    }
  })
}

table status_of(is_invited: Bool, is_disabled: Bool) -> Status {
  false | false => :active
  false | true  => :disabled
  true  | false => :invited
  true  | true  => :needs_invitation
}

fn profile_of(db: State, account: members.Member) -> Profile? {
  person = try db.people.get(account.id)
  Profile {
    name: person.name,
    role: roles.with_rank(account.role),
    household_id: person.household_id,
  }
}

// Adds someone, and mails them a link.
// Checking the mail settings needs a port, which a transaction can't use. So this returns `After`,
// and Invitation's `save` is the transaction.
export mutation invite(_: Staff, profile: Profile, email: Text) -> After<Invitation, ()> {
  account_mail.check_can_send()
  After(Invitation { profile, email })
}

data Invitation { profile: Profile, email: Text }

Invitation is backend.Change {
  fn save(self, staff: Staff, edit db: State, edit tx: Tx) {
    add_invitee(staff, edit db, edit tx, @profile, @email)
  }
}

pub fn add_invitee(staff: Staff, edit db: State, edit tx: Tx, profile: Profile, email: Str) {
  // Nobody who is already here is renamed or moved by someone else's invitation.
  claim if succeeds {
    every id: Text {
      (old db).people.row(id) is none or db.people.row(id) == (old db).people.row(id)
    }
  }

  if tx.members.by_name(email) is some(holder) and holder.invited and holder.disabled {
    fail calls.invalid("That address's invitation has stopped. Press “Invite again” under People.")
  }

  // This refuses an address that's in use, but not one whose invitation is still waiting.
  account = password_reset.invite(edit tx, email, members.as_staff(staff), database)
  if db.people.has(account.id) {
    fail calls.invalid(
      "That address has already been invited. You can edit that person under People."
    )
  }

  members.set_role(edit tx, account.id, profile.role.rank(), members.as_staff(staff), database)
  save_person(edit db, account.id, profile, invited_by: staff.id)
}

// Sends a new link, which ends the old one.
export mutation invite_again(staff: Staff, edit db: State, edit tx: Tx, id: Text) {
  account = account_with_id(tx, id)
  if not account.invited {
    fail calls.invalid("They've already accepted their invitation.")
  }

  if account.disabled {
    members.enable(edit tx, id, members.as_staff(staff), database)
  }

  _ = password_reset.invite(edit tx, account.name, members.as_staff(staff), database)
  _ = db.people.update(id, person => { person.invited_by = staff.id })
}

// Stops each waiting invitation unless its sender is known, and is a treasurer who can sign in.
// Call this in any change that disables someone or changes their role.
fn stop_orphaned_invitations(db: State, edit tx: Tx, permission: members.Permission) {
  orphans = tx.members.list().items.filter(account => {
    account.invited and not account.disabled and not has_serving_sender(db, tx.members, account.id)
  })

  for account in orphans { members.disable(edit tx, account.id, permission, database) }
}

fn has_serving_sender(db: State, accounts: members.Members, id: Str) -> Bool {
  db.people.get(id)?.invited_by is some(sender_id)
    and accounts.get(sender_id) is some(sender)
    and not sender.disabled
    and roles.with_rank(sender.role) is :treasurer
}

// Whoever sent an invitation under an earlier version may have gone already, so this can't wait for
// the next treasurer to go.
pub fn stop_invitations_of_unknown_senders() {
  database.change(rules.no_caller(), (db, tx) => {
    stop_orphaned_invitations(db, edit tx, members.allowed_by_app())
  })
}

fn account_with_id(tx: Tx, id: Str) -> members.Member {
  tx.members.get(id) else fail calls.not_found("That invitation has been withdrawn.")
}

export mutation update(
  staff: Staff,
  edit db: State,
  edit tx: Tx,
  id: Text,
  change: Edit<Profile>,
) -> Profile {
  saved = profile_of(db, account_with_id(tx, id)) else panic("every account is saved with a person")
  profile = change.over(saved)
  if profile.role != saved.role {
    if id == staff.id {
      fail calls.forbidden("You can't change your own role. Ask the next treasurer to.")
    }

    members.set_role(edit tx, id, profile.role.rank(), members.as_staff(staff), database)
    stop_orphaned_invitations(db, edit tx, members.as_staff(staff))
  }

  save_person(edit db, id, profile, invited_by: db.people.get(id)?.invited_by)
  profile
}

fn save_person(edit db: State, id: Str, profile: Profile, invited_by: Text?) {
  match (profile.role, profile.household_id) {
    (:member, none) => fail calls.invalid("Choose the household that they belong to.")
    (:rabbi, some(_)) => fail calls.invalid("The rabbi doesn't pledge, so has no household.")
    (_, some(chosen)) if not db.households.has(chosen) =>
      fail calls.invalid("Choose a household from the list.")
    else => db.people.put(id, Person {
      name: profile.name,
      household_id: profile.household_id,
      invited_by,
    })
  }
}

// Removes someone who hasn't accepted, which ends their link and frees their address.
export mutation withdraw(staff: Staff, edit db: State, edit tx: Tx, id: Text) {
  members.withdraw_invitation(edit tx, id, members.as_staff(staff), database)
  db.people.remove(id)
}

// Someone who is disabled is signed out and can't sign in. Their household's pledge stays.
export mutation set_disabled(
  staff: Staff,
  edit db: State,
  edit tx: Tx,
  id: Text,
  is_disabled: Bool,
) {
  if is_disabled {
    members.disable(edit tx, id, members.as_staff(staff), database)
    stop_orphaned_invitations(db, edit tx, members.as_staff(staff))
  } else if tx.members.get(id)?.invited == true {
    // Enabling would let a stopped invitation's mail go, or "Forgot your password?" send another.
    fail calls.invalid("They haven't accepted an invitation. Invite them again instead.")
  } else {
    members.enable(edit tx, id, members.as_staff(staff), database)
  }
}
