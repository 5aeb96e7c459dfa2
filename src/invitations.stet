// An invitation's life, from when it's sent until it's accepted or withdrawn. This is a part of
// people.stet, so its exports are called as `Server.people.invite` and so on.
//
//   invite, or a pasted row               adds an account, whose invitation is waiting
//   its sender is disabled or demoted     waiting -> stopped
//   invite_again                          waiting or stopped -> waiting, with a new link
//   the link is used (reset.stet)         waiting -> accepted
//   withdraw                              waiting or stopped -> the account is removed
part of people

type InvitationStage = waiting | stopped | accepted

// An invitation is stopped by disabling the account that it's for. That ends its link, and no mail
// goes to a disabled account, whether it was already queued or is asked for later.
fn invitation_of(account: members.Member) -> InvitationStage {
  if not account.invited { return :accepted }
  if account.disabled { :stopped } else { :waiting }
}

// ## Sending

// Adds someone, and mails them a link.
// Checking the mail settings needs a port, which a transaction can't use. So this returns `After`,
// and Invitation's `save` is the transaction.
export mutation invite(_: Staff, profile: Profile, email: Text) -> After<Invitation, ()> {
  account_mail.check_can_send()
  After(Invitation { profile, email })
}

data Invitation { profile: Profile, email: Text }

Invitation is backend.Change {
  fn save(self, staff: Staff, edit db: State, edit tx: Tx) {
    add_invitee(staff, edit db, edit tx, @profile, @email)
  }
}

pub fn add_invitee(staff: Staff, edit db: State, edit tx: Tx, profile: Profile, email: Str) {
  // Nobody who is already here is renamed or moved by someone else's invitation.
  claim if succeeds {
    every id: Text {
      (old db).people.row(id) is none or db.people.row(id) == (old db).people.row(id)
    }
  }

  if tx.members.by_name(email) is some(holder) and invitation_of(holder) is :stopped {
    fail calls.invalid("That address's invitation has stopped. Press “Invite again” under People.")
  }

  // This refuses an address that's in use, but not one whose invitation is still waiting.
  account = password_reset.invite(edit tx, email, members.as_staff(staff), database)
  if db.people.has(account.id) {
    fail calls.invalid(
      "That address has already been invited. You can edit that person under People."
    )
  }

  members.set_role(edit tx, account.id, profile.role.rank(), members.as_staff(staff), database)
  save_person(edit db, account.id, profile, invited_by: staff.id)
}

// Sends a new link, which ends the old one.
export mutation invite_again(staff: Staff, edit db: State, edit tx: Tx, id: Text) {
  account = account_with_id(tx, id)
  match invitation_of(account) {
    :accepted => fail calls.invalid("They've already accepted their invitation.")
    :stopped => members.enable(edit tx, id, members.as_staff(staff), database)
    :waiting => {}
  }

  _ = password_reset.invite(edit tx, account.name, members.as_staff(staff), database)
  _ = db.people.update(id, person => { person.invited_by = staff.id })
}

// ## Stopping

// Stops each waiting invitation unless its sender is known, and is a treasurer who can sign in.
// Call this in any change that disables someone or changes their role.
fn stop_orphaned_invitations(db: State, edit tx: Tx, permission: members.Permission) {
  orphans = tx.members.list().items.filter(account => {
    invitation_of(account) is :waiting and not has_serving_sender(db, tx.members, account.id)
  })

  for account in orphans { members.disable(edit tx, account.id, permission, database) }
}

fn has_serving_sender(db: State, accounts: members.Members, id: Str) -> Bool {
  db.people.get(id)?.invited_by is some(sender_id)
    and accounts.get(sender_id) is some(sender)
    and not sender.disabled
    and roles.with_rank(sender.role) is :treasurer
}

// Whoever sent an invitation under an earlier version may have gone already, so this can't wait for
// the next treasurer to go.
pub fn stop_invitations_of_unknown_senders() {
  database.change(rules.no_caller(), (db, tx) => {
    stop_orphaned_invitations(db, edit tx, members.allowed_by_app())
  })
}

// Enabling would let a stopped invitation's mail go, or "Forgot your password?" send another.
fn check_not_an_invitee(tx: Tx, id: Str) {
  if tx.members.get(id) is some(account) and invitation_of(account) is not :accepted {
    fail calls.invalid("They haven't accepted an invitation. Invite them again instead.")
  }
}

// ## Withdrawing

// Removes someone who hasn't accepted, which ends their link and frees their address.
export mutation withdraw(staff: Staff, edit db: State, edit tx: Tx, id: Text) {
  members.withdraw_invitation(edit tx, id, members.as_staff(staff), database)
  db.people.remove(id)
}
