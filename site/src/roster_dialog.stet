// The dialog in which the treasurer pastes a list of people to invite.
import widgets/dialog
import widgets/toasts
import ../../src/roster { Added }
import ./layout { DialogButtons }

pub view RosterDialog(on.close) {
  <dialog.Dialog aria-label="Paste a list" style.width="38rem" on.close={on.close()}>
    <h2>"Paste a list"</h2>
    <p>
      "Give each person a row, with their household, their name and their email address. Rows with the same household share a pledge, so give unrelated families different names."
    </p>
    <p>"For a household that won't sign in, leave the address blank, as in “Baum family,,”."</p>
    <form
      on.submit={
        added = await Server.roster.invite_all(form)
        toasts.show(summary(added), kind: :success)
        on.close()
      }
    >
      <div>
        <label>
          "Rows"
          <textarea
            name="rows"
            style.min-height="10rem"
            placeholder="Adler family, Miriam Adler, miriam@example.com"
            required
            autofocus
          ></textarea>
        </label>
      </div>
      <DialogButtons accept="Send invitations" on.cancel={on.close()}/>
    </form>
  </dialog.Dialog>
}

fn summary(added: Added) -> Text {
  people = added.people.with_noun("person", "people")
  households = added.households.with_noun("household", "households")
  var text: Text = if added.empty_households == 0 {
    "Invited {people} in {households}."
  } else {
    "Added {households}, {added.empty_households} with nobody in {if added.empty_households == 1 { "it" } else { "them" }}, and invited {people}."
  }

  if added.already_here > 0 {
    text.add(" Skipped {added.already_here} who already had an account.")
  }

  if added.known_households > 0 {
    text.add(
      " Skipped {added.known_households.with_noun("row", "rows")} whose household was already here."
    )
  }

  text
}
