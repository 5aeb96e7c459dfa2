// The treasurer's list of households.
import editing { Draft }
import icons { Icon }
import extra/data_table { DataTable }
import widgets/combobox
import widgets/dialog
import widgets/menus
import ../../src/households { Listed }
import ./layout { DialogButtons, Field, Shell }
import ./person_forms { InviteDialog }
import ./roster_dialog { RosterDialog }

type Popup = closed | adding | pasting | renaming(id: Text) | inviting(combobox.Option)

view HouseholdsScreen() at "/households" in Shell {
  live listed = await Server.households.list()
  live columns = [
    data_table.column("name", "Household"),
    data_table.column("people", "People", cell_class: "wrap"),
    data_table.actions_column("Actions"),
  ]
  live table = data_table.table(@listed, it => it.id, @columns, default_sort: "name")
  var popup = Popup.closed

  <title>"Households"</title>
  <header>
    <hgroup>
      <h1>"Households"</h1>
      <p>"Each makes one pledge, however many of its people sign in."</p>
    </hgroup>
    <button on.click={@popup = :pasting}>"Paste a list"</button>
    <button class="primary" on.click={@popup = :adding}>"Add a household"</button>
  </header>
  <DataTable table={@table} label="Households" empty="No households yet.">
    view cell(household, field) {
      match field {
        "name" => {
          "{household.name} "
          if household.has_left { <span class="badge">"Left"</span> }
        }
        "people" if household.people.is_empty() => <span class="status warning">
          "Nobody invited yet"
        </span>
        "people" => "{household.people}"
        else => <HouseholdMenu household={household} on.open={@popup = value}/>
      }
    }
  </DataTable>
  match @popup {
    :closed => {}
    :pasting => <RosterDialog on.close={@popup = :closed}/>
    :adding => <AddDialog on.add={@popup = :inviting(value)} on.close={@popup = :closed}/>
    :inviting(household) => <InviteDialog household={household} on.close={@popup = :closed}/>
    :renaming(id) => {
      if @listed.first_where(it => it.id == id) is some(household) {
        <RenameDialog household={household} on.close={@popup = :closed}/>
      }
    }
  }
}

view HouseholdMenu(household: Listed, on.open: Popup) {
  action mark_as_left() {
    skip if running

    detail = "Its pledge won't be carried into the next round, and its people will no longer see the dues. Closed rounds stay as they are."
    if await dialog.confirm(
      "Has {household.name} left?",
      detail: detail,
      accept: "Yes, it has left",
      is_destructive: true,
    ) {
      await Server.households.set_left(household.id, true)
    }
  }

  <menus.Menu class="ghost icon small" aria-label="Actions for {household.name}">
    view label() { <Icon name={icons.ellipsis}/> }
    <menus.MenuItem on.click={on.open(:renaming(household.id))}>"Rename"</menus.MenuItem>
    if household.has_left {
      <menus.MenuItem on.click={await Server.households.set_left(household.id, false)}>
        "Welcome back"
      </menus.MenuItem>
    } else {
      <menus.MenuItem
        on.click={on.open(:inviting(combobox.Option {
          value: household.id,
          label: household.name,
        }))}
      >
        "Invite someone"
      </menus.MenuItem>
      <menus.MenuItem on.click={mark_as_left()}>"Mark as left"</menus.MenuItem>
    }
  </menus.Menu>
}

view AddDialog(on.add: combobox.Option, on.close) {
  var name = ""

  <dialog.Dialog aria-label="Add a household" on.close={on.close()}>
    <h2>"Add a household"</h2>
    <form
      on.submit={
        id = await Server.households.add(form)
        on.add(combobox.Option { value: id, label: @name })
      }
    >
      <Field
        label="Household name"
        name="name"
        value={edit @name}
        required
        autocomplete="off"
        autofocus
      />
      <DialogButtons accept="Add" on.cancel={on.close()}/>
    </form>
  </dialog.Dialog>
}

view RenameDialog(household: Listed, on.close) {
  var draft = Draft.of(household.name)

  <dialog.Dialog aria-label="Rename the household" on.close={on.close()}>
    <h2>"Rename the household"</h2>
    <form
      edits={edit @draft}
      key={household.id}
      on.submit={
        await Server.households.rename(household.id, form)
        on.close()
      }
    >
      <Field label="Household name" value={edit @draft} required autocomplete="off" autofocus/>
      <DialogButtons accept="Save" on.cancel={on.close()}/>
    </form>
  </dialog.Dialog>
}
