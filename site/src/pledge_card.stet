// A household's own card: where its pledge stands, and what's suggested to it.
import icons { Icon }
import locale
import ../../share/asking
import ../../src/pledges { OurPledges, RoundPledge }
import ../../src/progress { OpenRound, Progress }
import ./amounts { dollars }
import ./pledge_form { PledgeForm, open_suggestion }
import ./pledge_parts { Away, Guidance, Offer, Standing, recorded_line }

pub view PledgeCard(ours: OurPledges, overall: Progress) {
  <section class="card stack" aria-label="Your pledge">
    <hgroup>
      <h2>{ours.household}</h2>
      <p class="private">
        <Icon name={icons.lock}/>"Private to {locale.list(ours.people + ["the treasurer"])}"
      </p>
    </hgroup>
    if ours.rounds.last()?.recorded_by is some(by) {
      <p class="alert" role="status">
        "{recorded_line(by)}. This pledge was entered for you, and you can replace it with your own answer while a round is open."
      </p>
    }
    if overall.stage is :open(round) {
      <DuringRound
        key={(ours.household_id, round.year, round.number)}
        ours={ours}
        overall={overall}
        round={round}
      />
    } else {
      <BetweenRounds ours={ours} overall={overall}/>
    }
    if ours.rounds.size > 1 { <History rounds={ours.rounds}/> }
  </section>
}

// The form only opens by itself for a household that has something to answer. One that can't
// stretch isn't even shown an empty field, since that would be asking.
view DuringRound(ours: OurPledges, overall: Progress, round: OpenRound) {
  live is_asked = asking.has_something_to_answer(
    has_pledge: ours.latest is not none,
    has_answered: ours.latest?.answered_by is not none,
    has_suggestion: () => ours.suggestion is not none,
  )
  var is_editing = @is_asked

  // It has something to answer again if a recorded answer is taken back.
  task reopen {
    run while @is_asked

    @is_editing = true
  }

  if not @is_editing and ours.latest is some(pledge) {
    <Standing pledge={pledge}/>
    if pledge.answered_by is none {
      <p>"This is your last pledge. It stands in round {round.number} unless you change it."</p>
    } else if pledge.recorded_by is none and pledge.answered_by is some(by) {
      <p class="alert success" role="status">
        "Thank you. {by.name} answered round {round.number} on {locale.moment_date(by.at, :month_and_day)}."
      </p>
    }
    <div class="row"><button on.click={@is_editing = true}>"Change our pledge"</button></div>
  } else {
    if ours.latest is none {
      <Guidance last_year={ours.last_year} overall={overall}/>
    } else {
      <OpenOffer ours={ours} overall={overall}/>
    }
    <PledgeForm ours={ours} round={round} on.done={@is_editing = false}/>
  }
}

view BetweenRounds(ours: OurPledges, overall: Progress) {
  if ours.latest is some(pledge) {
    <Standing pledge={pledge}/>
    if overall.stage is :covered { <p>"These are your dues for {overall.name}. Thank you."</p> }
    <OpenOffer ours={ours} overall={overall}/>
  } else if ours.rounds.last() is some(pledge) {
    <Away pledge={pledge} overall={overall}/>
  } else if not overall.closed.is_empty() {
    <p>"Your household hasn't made a pledge for {overall.name}."</p>
  }
  if overall.stage is :awaiting(next) {
    <p class="muted">
      if ours.rounds.is_empty() {
        "You can pledge when round {next.number} opens."
      } else {
        "Your pledge stays as it is unless you change it in round {next.number}, which hasn't opened yet."
      }
    </p>
  }
}

view OpenOffer(ours: OurPledges, overall: Progress) {
  if open_suggestion(ours) is some(suggestion) and ours.latest is some(pledge) {
    <Offer suggestion={suggestion} pledged={pledge.figures.amount} overall={overall}/>
  }
}

view History(rounds: List<RoundPledge>) {
  <details>
    <summary>"Your pledge, round by round"</summary>
    <ul class="list">
      for pledge in rounds {
        <li>
          <div>
            "Round {pledge.round}"
            <small>
              match (pledge.answered_by, pledge.recorded_by) {
                (some(_), some(by)) => "{recorded_line(by)}"
                (some(by), none) => "Answered by {by.name}"
                (none, some(by)) => "Kept from the round before. {recorded_line(by)}"
                (none, none) => "Kept from the round before"
              }
            </small>
          </div>
          <span class="number">{dollars(pledge.figures.amount)}</span>
        </li>
      }
    </ul>
  </details>
}
