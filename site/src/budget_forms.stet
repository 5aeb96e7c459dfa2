// The treasurer's forms for a new year's budget, and for revising this year's.
import editing { Draft }
import icons { Icon }
import router
import ../../share/money { Budget }
import ../../src/budget
import ./amounts { DollarsInput, dollars }
import ./layout { Field, Shell }

view NewYearScreen() at "/budget/new" in Shell {
  live current = await Server.budget.to_edit()

  // Most of a budget is the same from year to year, so the form begins with the last one's lines.
  var draft = Draft<Budget>.blank().preset((edit new) => {
    if @current is some(last) {
      new.lines.set(last.budget.lines)
    } else {
      new.lines.add().id.set(0)
    }
  })

  var number = (@current?.number else 0) + 1

  <title>"A new year's budget"</title>
  <hgroup>
    <h1>"A new year's budget"</h1>
    if @current is some(last) {
      <p>"This ends the rounds for {last.budget.name}. Every household will pledge afresh."</p>
    } else {
      <p>"Enter what the dues have to cover. Everyone will see these lines."</p>
    }
  </hgroup>
  <form
    class="card budget-form"
    edits={edit @draft}
    key={@number}
    on.submit={
      await Server.budget.start_year(@number, form)
      router.push("/")
    }
  >
    <BudgetFields budget={edit @draft} accept="Start the year"/>
  </form>
}

view ReviseScreen() at "/budget/revise" in Shell {
  live current = await Server.budget.to_edit()

  <title>"Revise the budget"</title>
  <hgroup>
    <h1>"Revise the budget"</h1>
    <p>"The gap and the suggestions will follow the new total."</p>
  </hgroup>
  if @current is some(year) { <ReviseForm year={year}/> }
}

view ReviseForm(year: budget.Year) {
  var draft = Draft.of(year.budget)

  <form
    class="card budget-form"
    edits={edit @draft}
    key={year.number}
    on.submit={
      await Server.budget.revise(year.number, form)
      router.push("/budget")
    }
  >
    <BudgetFields budget={edit @draft} accept="Save the budget"/>
  </form>
}

view BudgetFields(edit budget: Draft<Budget>, accept: Str) {
  <Field label="Year" value={edit @budget.name} placeholder="5788, or 2027–28" required/>
  <fieldset>
    <legend>"What the dues pay for"</legend>
    for i, _ in @budget.lines {
      <div class="budget-line">
        <div>
          <input
            aria-label="Line {i + 1}"
            placeholder="Such as the building"
            value={edit @budget.lines[i].label}
            required
          />
        </div>
        <div><DollarsInput aria-label="Amount {i + 1}" amount={edit @budget.lines[i].amount}/></div>
        <button
          type="button"
          class="ghost icon"
          aria-label="Remove line {i + 1}"
          on.click={_ = @budget.lines.remove(i)}
        >
          <Icon name={icons.x}/>
        </button>
      </div>
    }
    <div class="row">
      <button type="button" on.click={@budget.lines.add().id.set(Random.below(1 << 50))}>
        <Icon name={icons.plus}/>"Add a line"
      </button>
      <output class="end">
        "Total " <strong>{dollars(@budget.lines.sum(line => line.amount.value() else 0))}</strong>
      </output>
    </div>
  </fieldset>
  <footer>
    <button type="button" on.click={router.push("/budget")}>"Cancel"</button>
    <button class="primary">{accept}</button>
  </footer>
}
