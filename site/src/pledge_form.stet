// The form in which a household answers a round.
import editing { Draft }
import ../../share/money { Dollars }
import ../../src/pledges { OurPledges }
import ../../src/progress { OpenRound }
import ../../src/shares { Suggestion }
import ./amounts { dollars }
import ./answer_fields { AnswerFields }

// A household that has already gone as far as its suggestion isn't asked again.
pub fn open_suggestion(ours: OurPledges) -> Suggestion? {
  suggestion = try ours.suggestion
  if suggestion.amount > (try ours.latest).figures.amount { suggestion } else { none }
}

// It begins with the last pledge, and never with the suggestion, which has to be chosen. What's
// typed is kept off the device, which may be the synagogue's.
pub view PledgeForm(ours: OurPledges, round: OpenRound, on.done) {
  var draft = Draft.of(ours.latest?.figures)

  <form
    data-never-store=""
    edits={edit @draft}
    key={(ours.household_id, round.number)}
    on.submit={
      await Server.pledges.answer(ours.household_id, round.year, round.number, form)
      on.done()
    }
  >
    if open_suggestion(ours) is some(suggestion) and ours.latest is some(pledge) {
      <div class="row" role="group" aria-label="Quick choices">
        choices = [("Stretch to", suggestion.amount), ("Stay at", Int(pledge.figures.amount))]
        for (verb, choice) in choices key verb {
          amount = Dollars.of(choice) else continue
          <button
            type="button"
            aria-pressed={@draft.amount.value() == amount}
            on.click={@draft.amount.set(amount)}
          >
            "{verb} {dollars(amount)}"
          </button>
        }
      </div>
    }
    <AnswerFields figures={edit @draft} writer={:household}/>
    <footer>
      if ours.latest is not none {
        <button type="button" on.click={on.done()}>"Cancel"</button>
      }
      <button class="primary">"Send our pledge"</button>
    </footer>
  </form>
}
