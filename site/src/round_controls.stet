// The treasurer's card, which opens a round, moves its deadline or closes it.
import calls
import locale
import time
import widgets/dialog
import widgets/toasts
import ../../src/ledger
import ../../src/notices
import ../../src/progress { NextRound, OpenRound, Progress }
import ../../src/rounds
import ./amounts { dollars }
import ./layout { DialogButtons }

pub view RoundControls(overall: Progress) {
  <section class="card stack" aria-label="Treasurer">
    match overall.stage {
      :awaiting(next) => <Opening next={next} households={overall.households}/>
      :open(round) => <Running round={round} silent={overall.households - overall.answered}/>
      :covered => {
        <h2>"No more rounds are needed"</h2>
        <p>"The pledges cover the budget, so no household will be asked again."</p>
        <div class="row"><a class="button" href="/pledges">"See the pledges"</a></div>
      }
    }
    if overall.stage is not :open(_) { <LeaversNotice/> }
  </section>
}

view LeaversNotice() {
  live found = Server.ledger.leavers()

  if @found is some(some(leavers)) {
    <p class="alert warning leavers">
      "{leavers.households.with_noun("household that has", "households that have")} left pledged {dollars(leavers.pledged)} in round {leavers.round}. That still counts in the total, and is in the billing file."
    </p>
  }
}

view Opening(next: NextRound, households: Int) {
  live decision = calls.deciding_on(next)

  <h2>"Open round {next.number}"</h2>
  if households == 0 {
    <p>"First " <a href="/households">"add the households"</a> " that will pledge."</p>
  } else {
    <Outlook/>
    <form on.submit={await Server.rounds.open(@decision.seen, form)}>
      <DeadlineField/>
      <button class="primary">"Open round {next.number}"</button>
    </form>
  }
}

view Outlook() {
  live outlook = Server.ledger.outlook()

  if @outlook is some(some(asked)) {
    if asked.households > 0 {
      <p>
        "{asked.households.with_noun("household", "households")} can stretch. Each is offered a figure about {asked.percent_more.with_commas()}% above its pledge."
      </p>
    } else {
      <p class="alert warning">
        <span>
          "No pledge can stretch, so nobody will be asked for more. You could "
          <a href="/budget/revise">"trim the budget"</a>
          ", or open a round in case anyone's plans have changed."
        </span>
      </p>
    }
  }
}

view Running(round: OpenRound, silent: Int) {
  live decision = calls.deciding_on(round)
  var is_moving = false

  <h2>"Running round {round.number}"</h2>
  <p>
    if silent == 0 {
      "Every household has answered. You can close the round now, or leave it to close by itself."
    } else {
      "{silent.with_noun("household has", "households have")} yet to answer. The round will close by itself."
    }
  </p>
  <div class="row">
    if silent > 0 {
      <button on.click={await remind()}>"Send a reminder"</button>
    }
    <button on.click={@is_moving = true}>"Move the deadline"</button>
    <button
      on.click={
        detail = "Everyone will see the total. A household that hasn't answered keeps its last pledge, if it has one. This can't be undone."
        if await dialog.confirm(
          "Close round {round.number} now?",
          detail: detail,
          accept: "Close the round",
        ) {
          await Server.rounds.close_now(@decision.seen)
        }
      }
    >
      "Close now"
    </button>
  </div>
  if @is_moving {
    <dialog.Dialog aria-label="Move the deadline" on.close={@is_moving = false}>
      <h2>"Move the deadline"</h2>
      <form
        on.submit={
          await Server.rounds.move_deadline(@decision.seen, form)
          @is_moving = false
        }
      >
        <DeadlineField initial={round.closes_at}/>
        <DialogButtons accept="Save" on.cancel={@is_moving = false}/>
      </form>
    </dialog.Dialog>
  }
}

fn remind() {
  count = await Server.notices.remind()
  if count == 0 {
    toasts.show(
      "No reminder was sent, since those who haven't answered either aren't being asked for more or can't sign in."
    )
  } else {
    toasts.show(
      "A reminder is on its way to {count.with_noun("household", "households")}.",
      kind: :success,
    )
  }
}

view DeadlineField(initial: Moment? = none) {
  var deadline: Moment? = if initial is none { usual_deadline(Clock.now()) } else { initial }
  live weekday = if @deadline is some(moment) {
    locale.local_date(moment)?.weekday() else 0
  } else {
    0
  }

  <div>
    <label>
      "Closes at"
      <input name="closes_at" type="datetime-local" required value={edit @deadline}/>
    </label>
  </div>
  if @weekday is 5 | 6 {
    <p class="alert warning">"That's a Friday or a Saturday. Check that it's clear of Shabbat."</p>
  }
}

// Eight in the evening, on the Sunday that ends next week.
fn usual_deadline(now: Moment) -> Moment? {
  sunday = try (try locale.local_date(now)).monday().plus_days(13)
  locale.moment_at(sunday, try time.TimeOfDay.read("20:00"))
}
