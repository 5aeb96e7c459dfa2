// What's said about one household's pledge, in the same words on its card, in its letter and in the
// treasurer's list.
import locale
import ../../src/pledges { AnsweredBy, LastYear, RoundPledge }
import ../../src/progress { Progress }
import ../../src/shares { Suggestion }
import ./amounts { dollars }

pub fn recorded_line(by: AnsweredBy) -> Text {
  "Recorded by {by.name} on {locale.moment_date(by.at)}"
}

pub view Away(pledge: RoundPledge, overall: Progress) {
  newest = if overall.stage is :open(round) { round.number } else { overall.closed.size }

  <p>
    "Your household was away for round {newest}, so its last pledge of {dollars(pledge.figures.amount)} wasn't counted."
  </p>
}

pub view Standing(pledge: RoundPledge) {
  live is_own = pledge.recorded_by is none

  <hgroup>
    <p class="figure">{dollars(pledge.figures.amount)}</p>
    <p>
      if @is_own { "for the year. You said" } else { "for the year. It's recorded" }
      match pledge.figures.stretch {
        :can_stretch => " that you could stretch."
        :cannot_stretch => " that you can't stretch, so you won't be asked for more."
      }
    </p>
  </hgroup>
  if not pledge.figures.note.is_blank() {
    <p class="note muted">
      "{if @is_own { "Your note" } else { "The treasurer's note" }}: “{pledge.figures.note}”"
    </p>
  }
}

pub view Guidance(last_year: LastYear?, overall: Progress) {
  <p>
    if overall.stage is not :covered { "Name the dues that are right for you. " }
    "Shared evenly, the budget would be "
    <strong>{dollars(overall.budget.ceil_div(max(1, overall.households)))}</strong>
    " a household. Some of us will give more, and some less."
    if last_year is some(last) {
      if last.was_recorded {
        " Last year the treasurer recorded {dollars(last.amount)} for you."
      } else {
        " Last year you pledged {dollars(last.amount)}."
      }
    }
  </p>
}

pub view Offer(suggestion: Suggestion, pledged: Int, overall: Progress) {
  is_unchanged = pledged == suggestion.amount - suggestion.share
  more: Text = if is_unchanged { "more" } else { "more than in round {overall.closed.size}" }

  <div class="suggestion">
    <p>"Could you stretch to " <strong>{dollars(suggestion.amount)}</strong> "?"</p>
    <small>
      "That's {dollars(suggestion.share)} {more}, which is your share of the {dollars(overall.gap)} gap. It's only a suggestion."
    </small>
  </div>
}
