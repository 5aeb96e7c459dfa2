// The dialogs in which the treasurer invites someone, or changes who they are here.
import editing { Draft }
import text_search
import widgets/combobox
import widgets/dialog
import widgets/toasts
import ../../src/households
import ../../src/people { Listed, Profile }
import ../../src/roles { Role }
import ./layout { DialogButtons, Field }

pub table role_name(role: Role) -> Str {
  :member    => "Member"
  :rabbi     => "Rabbi"
  :treasurer => "Treasurer"
}

table role_hint(role: Role) -> Str {
  :member    => "Answers for their household, and sees only its figures."
  :rabbi     => "Sees only the overall progress."
  :treasurer => "Sees every household's figures, and can demote or disable you."
}

pub view InviteDialog(household: combobox.Option? = none, on.close) {
  var draft = Draft<Profile>.blank().preset((edit new) => new.household_id.set(household?.value))

  <dialog.Dialog aria-label="Invite someone" on.close={on.close()}>
    <h2>"Invite someone"</h2>
    <form
      edits={edit @draft}
      key="invitation"
      on.submit={
        await Server.people.invite(form)
        toasts.show("The invitation is on its way.", kind: :success)
        on.close()
      }
    >
      <Field label="Email" name="email" type="email" required autocomplete="off" autofocus/>
      <ProfileFields profile={edit @draft} household={household}/>
      <DialogButtons accept="Send invitation" on.cancel={on.close()}/>
    </form>
  </dialog.Dialog>
}

pub view PersonDialog(person: Listed, on.close) {
  var draft = Draft.of(person.profile)
  live household = person.profile.household_id.map(id => {
    combobox.Option { value: id, label: person.household }
  })

  <dialog.Dialog aria-label="Edit {person.email}" on.close={on.close()}>
    <h2>{person.email}</h2>
    <form
      edits={edit @draft}
      key={person.id}
      on.submit={
        await Server.people.update(person.id, form)
        on.close()
      }
    >
      <ProfileFields profile={edit @draft} household={@household}/>
      <DialogButtons accept="Save" on.cancel={on.close()}/>
    </form>
  </dialog.Dialog>
}

view ProfileFields(edit profile: Draft<Profile>, household: combobox.Option?) {
  var search = ""
  live role = @profile.role.value() else :member
  live listed = Server.households.list()
  live options = @listed.map(all => {
    all
      .filter(it => not it.has_left and text_search.contains(it.name, @search))
      .map(it => combobox.Option { value: it.id, label: it.name })
  })

  <Field label="Name" value={edit @profile.name} required autocomplete="off"/>
  <label>
    "Role"
    <select
      aria-label="Role"
      value={edit @profile.role}
      on.change={if @profile.role.value() == :rabbi { @profile.household_id.set(none) }}
    >
      for choice in Role.all { <option value={choice.name}>{role_name(choice)}</option> }
    </select>
    <small>{role_hint(@role)}</small>
  </label>
  if @role is not :rabbi {
    <label>
      "Household"
      <combobox.SelectField
        value={edit @profile.household_id}
        options={@options}
        saved={household}
        no_options="No such household. Add it under Households first."
        on.search={@search = value}
      />
    </label>
  }
}
