// What the dues pay for, and how earlier years ended.
import calls
import icons { Icon }
import widgets/dialog
import ../../share/money { Budget }
import ../../src/account
import ../../src/budget { Year }
import ../../src/progress { Progress }
import ./amounts { dollars, percent }
import ./layout { Shell }

view BudgetScreen() at "/budget" in Shell {
  live me = await Server.account.me()
  live current = await Server.budget.current()
  live past = await Server.progress.past_years()
  live is_treasurer = @me.role is :treasurer

  <title>"Budget"</title>
  if @current is some(year) {
    <header>
      <hgroup>
        <h1>"The budget for {year.budget.name}"</h1>
        <p>
          "Together, our pledges need to cover " <strong>{dollars(year.budget.total())}</strong> "."
        </p>
      </hgroup>
      if @is_treasurer { <YearButtons year={year}/> }
    </header>
    <div class="columns">
      <BudgetLines budget={year.budget}/>
      if not @past.is_empty() { <PastYears years={@past} is_treasurer={@is_treasurer}/> }
    </div>
  } else {
    <NoBudgetYet is_treasurer={@is_treasurer}/>
  }
}

pub view NoBudgetYet(is_treasurer: Bool) {
  <div class="empty">
    <Icon name={icons.scroll_text}/>
    <h1>"There's no budget yet"</h1>
    if is_treasurer {
      <p>"Enter what the year will cost, add the households, and then open the first round."</p>
      <a class="button primary" href="/budget/new">"Enter the budget"</a>
    } else {
      <p>"It will be here as soon as the treasurer has entered it."</p>
    }
  </div>
}

view YearButtons(year: Year) {
  live decision = calls.deciding_on(year)

  if year.is_locked {
    <span class="badge"><Icon name={icons.lock}/>"Fixed while a round is open"</span>
  } else {
    if year.has_rounds {
      <a class="button ghost" href="/budget/new">"Start next year"</a>
    } else {
      <button
        class="ghost"
        on.click={
          if await dialog.confirm(
            "Discard the budget for {year.budget.name}?",
            accept: "Discard",
            is_destructive: true,
          ) {
            await Server.budget.discard_year(@decision.seen)
          }
        }
      >
        "Discard this year"
      </button>
    }
    <a class="button primary" href="/budget/revise">"Revise"</a>
  }
}

view BudgetLines(budget: Budget) {
  <ul class="card budget-lines" aria-label="Where the money goes">
    for line in budget.lines.sorted_by(line => -line.amount) {
      <li>
        <span>{line.label}</span>
        <strong class="number">{dollars(line.amount)}</strong>
        <div class="bar"><div style.width="{percent(line.amount, budget.total())}%"></div></div>
      </li>
    }
  </ul>
}

view PastYears(years: List<Progress>, is_treasurer: Bool) {
  <section class="card stack">
    <h2>"Earlier years"</h2>
    <ul class="list">
      for past in years {
        <li>
          <div>
            {past.name}
            <small>
              "{dollars(past.pledged)} of {dollars(past.budget)}, after {past.closed.size.with_noun("round", "rounds")}"
            </small>
          </div>
          if is_treasurer {
            <a href="/pledges?year={past.year}" aria-label="Pledges for {past.name}">"Pledges"</a>
          }
        </li>
      }
    </ul>
  </section>
}
