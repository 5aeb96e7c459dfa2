// The overall progress, which is the same for everyone.
import icons { Icon }
import locale
import extra/data_table
import ../../src/progress { ClosedRound, OpenRound, Progress }
import ./amounts { dollars, percent }
import ./moments { when }

pub view StageBadge(overall: Progress) {
  match overall.stage {
    :open(round) => <span class="badge primary">"Round {round.number} is open"</span>
    :awaiting(next) => <span class="badge">"Waiting for round {next.number}"</span>
    :covered => <span class="badge success">"The budget is covered"</span>
  }
}

pub view ProgressCard(overall: Progress) {
  <section
    class="card stack progress"
    class.covered={overall.stage is :covered}
    aria-label="Progress"
  >
    if overall.closed.last() is some(last) {
      <Totals overall={overall} last={last}/>
    } else {
      <hgroup>
        <p class="figure">{dollars(overall.budget)}</p>
        <p>"is " <a href="/budget">"what the year will cost"</a> "."</p>
      </hgroup>
      <p class="sealed"><Icon name={icons.lock}/>"The total appears when round 1 closes."</p>
    }
    if overall.stage is :open(round) { <Turnout overall={overall} round={round}/> }
  </section>
}

view Totals(overall: Progress, last: ClosedRound) {
  live reached = percent(overall.pledged, overall.budget)

  <hgroup>
    <p class="figure">{dollars(overall.pledged)}</p>
    <p>"pledged after round {last.number}, which is {@reached}% of the budget."</p>
  </hgroup>
  <div class="bar total" role="img" aria-label="{@reached}% of the budget">
    <div style.width="{min(100, @reached)}%"></div>
  </div>
  <dl class="ends">
    <div><dt><a href="/budget">"Budget"</a></dt><dd>{dollars(overall.budget)}</dd></div>
    <div><dt>"Gap"</dt><dd>{dollars(overall.gap)}</dd></div>
  </dl>
  if overall.stage is :covered {
    <p class="alert success">"We did it together. Todah rabbah to every household!"</p>
  }
  if last.budget != overall.budget {
    <p class="muted">
      "The budget was {dollars(last.budget)} in that round, and has been revised since."
    </p>
  }
}

view Turnout(overall: Progress, round: OpenRound) {
  <div class="turnout stack">
    <p>
      <strong>
        "{overall.answered} of {overall.households.with_noun("household", "households")}"
      </strong>
      " answered so far in round {round.number}"
    </p>
    <div class="bar">
      <div style.width="{percent(overall.answered, overall.households)}%"></div>
    </div>
    <p class="muted">"It closes on {when(round.closes_at)}."</p>
  </div>
}

pub view RoundsTable(rounds: List<ClosedRound>) {
  live columns = [
    data_table.column("round", "Round", has_data: false),
    data_table.column("closed_at", "Closed", sortable: false, cell_class: "wide-only"),
    data_table.column("answered", "Answered", sortable: false),
    data_table.column("pledged", "Pledged", sortable: false),
    data_table.column("gap", "Gap", sortable: false),
  ]
  live table = data_table.table(rounds, it => "{it.number}", @columns)

  <data_table.Table table={@table} label="Closed rounds">
    view cell(round, field) {
      match field {
        "round" => "Round {round.number}"
        "closed_at" => "{locale.moment_date(round.closed_at)}"
        "answered" => "{round.answered} of {round.households}"
        "pledged" => "{dollars(round.pledged)}"
        else => "{dollars(round.gap)}"
      }
    }
  </data_table.Table>
}
