// The dialog in which the treasurer records or corrects an answer that came by phone or on paper.
import editing { Draft }
import widgets/dialog
import ../../src/recording
import ../../src/shares { Figures }
import ./answer_fields { AnswerFields }
import ./layout { DialogButtons }

// This is fixed when the dialog opens, so what's typed can't land in a later round.
pub data Subject { household_id: Text, household: Text, year: Int, round: Size }

// Once recording is refused, the reason takes the form's place. Otherwise the form would see the
// household's own answer as a change, and offer to keep the treasurer's.
pub view RecordDialog(subject: Subject, on.close) {
  live start = Server.recording.start(subject.household_id, subject.year, subject.round)

  <dialog.Dialog aria-label="Record an answer" on.close={on.close()}>
    <h2>"{subject.household}, round {subject.round}"</h2>
    match @start {
      none => <span class="spinner" role="status" aria-label="Loading"></span>
      some(:standing(figures)) => <RecordForm
        subject={subject}
        standing={figures}
        on.done={on.close()}
      />
      some(:refused(reason)) => {
        <p class="alert warning" role="alert">{reason}</p>
        <footer><button on.click={on.close()}>"Close"</button></footer>
      }
    }
  </dialog.Dialog>
}

// As in a household's own form, what's typed is kept off the device.
view RecordForm(subject: Subject, standing: Figures?, on.done) {
  var draft = Draft.of(standing)

  <form
    data-never-store=""
    edits={edit @draft}
    key={subject.household_id}
    on.submit={
      await Server.recording.record(subject.household_id, subject.year, subject.round, form)
      on.done()
    }
  >
    <AnswerFields figures={edit @draft} writer={:treasurer}/>
    <DialogButtons accept="Record" on.cancel={on.done()}/>
  </form>
}
