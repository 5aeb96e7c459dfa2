// Letters to print, one to a sheet. For anyone but the treasurer the query is refused.
import icons { Icon }
import locale
import ../../src/letters { Letter }
import ../../src/progress { OpenRound, Progress }
import ./amounts { dollars }
import ./layout { Shell }
import ./moments { when }
import ./pledge_parts { Away, Guidance, Offer, Standing, recorded_line }

view LettersScreen() at "/pledges/letters" in Shell {
  live found = await Server.letters.to_print()

  <title>"Letters"</title>
  if @found is some(mailing) and not mailing.letters.is_empty() {
    <header class="screen-only">
      <hgroup>
        <h1>"Letters for {mailing.overall.name}"</h1>
        <p>
          "{mailing.letters.size.with_noun("household has", "households have")} nobody who can sign in. Print on one side, so that each letter has its own sheet."
        </p>
      </hgroup>
      <button class="primary" on.click={Window.print()}><Icon name={icons.printer}/>"Print"</button>
    </header>
    <div class="letters">
      for letter in by_name(mailing.letters) { <Sheet letter={letter} overall={mailing.overall}/> }
    </div>
  } else {
    <div class="empty">
      <Icon name={icons.mail}/>
      <h1>"There are no letters"</h1>
      <p>
        if @found is none {
          "They can be printed once the year's first round has opened."
        } else {
          "Every household has someone who can sign in."
        }
      </p>
    </div>
  }
}

fn by_name(take letters: List<Letter>) -> List<Letter> {
  locale.sort_by(edit letters, it => it.household)
  letters
}

view Sheet(letter: Letter, overall: Progress) {
  <article class="letter" aria-label="Letter to {letter.household}">
    <div class="stack">
      <hgroup>
        <h2>{letter.household}</h2>
        <p>"Our dues for {overall.name}"</p>
      </hgroup>
      <Overall overall={overall}/>
      <h3>
        if overall.stage is :covered { "Your dues" } else { "Your pledge" }
      </h3>
      <Theirs letter={letter} overall={overall}/>
      if letter.has_slip and overall.stage is :open(round) {
        <Slip household={letter.household} year={overall.name} round={round}/>
      }
      if letter.needs_sign_in {
        <p>
          "To change your pledge, one of your household's people has to sign in. The treasurer can arrange that."
        </p>
      }
    </div>
  </article>
}

view Overall(overall: Progress) {
  <p>"The budget for {overall.name} is {dollars(overall.budget)}."</p>
  if overall.closed.last() is some(last) {
    <p>
      "Round {last.number} closed with {dollars(overall.pledged)} pledged, so the gap is {dollars(overall.gap)}."
      if last.budget != overall.budget { " The budget has been revised since that round." }
    </p>
  }
  match overall.stage {
    :open(round) => <p>"Round {round.number} is open, and closes on {when(round.closes_at)}."</p>
    :awaiting(next) => <p>"Round {next.number} hasn't opened yet."</p>
    :covered => <p>"The budget is covered. Todah rabbah to every household!"</p>
  }
}

view Theirs(letter: Letter, overall: Progress) {
  if letter.pledge is some(pledge) {
    if letter.was_away {
      <Away pledge={pledge} overall={overall}/>
    } else {
      <Standing pledge={pledge}/>
    }
    if pledge.recorded_by is some(by) { <p>"{recorded_line(by)}."</p> }
    if letter.suggestion is some(suggestion) {
      <Offer suggestion={suggestion} pledged={pledge.figures.amount} overall={overall}/>
    }
  } else {
    <p>"Your household hasn't made a pledge for {overall.name}."</p>
    <Guidance last_year={letter.last_year} overall={overall}/>
  }

  is_counted = letter.pledge is not none and not letter.was_away

  match overall.stage {
    :covered if is_counted => <p>"These are your dues for {overall.name}. Thank you."</p>
    :covered => <p>"Your household has no dues for {overall.name}."</p>
    else => if is_counted { <p>"Your pledge stands unless you change it."</p> }
  }
}

view Slip(household: Str, year: Str, round: OpenRound) {
  <div class="slip stack">
    <h3>"Reply from {household}, for round {round.number} of {year}"</h3>
    <p>"Our pledge for the year: $" <span class="blank"></span></p>
    <p>"If we're short, could you stretch further?"</p>
    <p><span class="box"></span> "Yes, suggest a new figure"</p>
    <p><span class="box"></span> "No, this is our limit"</p>
    <small>"This has to reach the treasurer before the round closes."</small>
  </div>
}
