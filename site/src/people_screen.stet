// The treasurer's list of accounts. For anyone else the query is refused.
import icons { Icon }
import extra/data_table { DataTable }
import widgets/menus
import widgets/toasts
import ../../src/people { Listed }
import ./layout { Shell }
import ./person_forms { InviteDialog, PersonDialog, role_name }

view PeopleScreen() at "/people" in Shell {
  live everyone = await Server.people.list()
  live columns = [
    data_table.column("profile.name", "Name"),
    data_table.column("email", "Email"),
    data_table.column("household", "Household"),
    data_table.column("profile.role", "Role"),
    data_table.column("status", "Account"),
    data_table.actions_column("Actions"),
  ]
  live table = data_table.table(@everyone, it => it.id, @columns, default_sort: "profile.name")
  var is_inviting = false
  var editing_id = ""

  <title>"People"</title>
  <header>
    <hgroup>
      <h1>"People"</h1>
      <p>"Everyone who can sign in. The people in a household share its pledge."</p>
    </hgroup>
    <button class="primary" on.click={@is_inviting = true}>"Invite someone"</button>
  </header>
  <StoppedInvitations count={@everyone.count(it => it.status is :needs_invitation)}/>
  <DataTable table={@table} label="People">
    view cell(person, field) {
      match field {
        "profile.role" => "{role_name(person.profile.role)}"
        "status" => <AccountStatus status={person.status}/>
        "actions" => <PersonMenu person={person} on.edit={@editing_id = person.id}/>
        else => "{@table.cell_text(person, field)}"
      }
    }
  </DataTable>
  if @is_inviting { <InviteDialog on.close={@is_inviting = false}/> }
  if @everyone.first_where(it => it.id == @editing_id) is some(person) {
    <PersonDialog person={person} on.close={@editing_id = ""}/>
  }
}

// There's a toast too, since this may be scrolled out of sight when a treasurer is removed.
view StoppedInvitations(count: Int) {
  var counted = count

  task announce {
    restart on count

    if count > @counted {
      toasts.show("{(count - @counted).with_noun("invitation has", "invitations have")} stopped.")
    }

    @counted = count
  }

  if count > 0 {
    <p class="alert warning">
      "{count.with_noun("person needs", "people need")} a new invitation, since theirs came from someone who may no longer be a treasurer. Invite them again, or withdraw it."
    </p>
  }
}

view AccountStatus(status: people.Status) {
  match status {
    :active => <span class="status success">"Active"</span>
    :invited => <span class="status warning">"Invited"</span>
    :needs_invitation => <span class="status danger">"Needs a new invitation"</span>
    :disabled => <span class="status">"Disabled"</span>
  }
}

view PersonMenu(person: Listed, on.edit) {
  live is_disabled = person.status is :disabled

  <menus.Menu class="ghost icon small" aria-label="Actions for {person.profile.name}">
    view label() { <Icon name={icons.ellipsis}/> }
    <menus.MenuItem on.click={on.edit()}>"Edit"</menus.MenuItem>
    if person.status is :invited | :needs_invitation {
      <menus.MenuItem
        on.click={
          await Server.people.invite_again(person.id)
          toasts.show("A new invitation is on its way.", kind: :success)
        }
      >
        "Invite again"
      </menus.MenuItem>
      <menus.MenuItem on.click={await Server.people.withdraw(person.id)}>
        "Withdraw invitation"
      </menus.MenuItem>
    } else if not person.is_me {
      <menus.MenuItem on.click={await Server.people.set_disabled(person.id, not @is_disabled)}>
        if @is_disabled { "Enable account" } else { "Disable account" }
      </menus.MenuItem>
    }
  </menus.Menu>
}
