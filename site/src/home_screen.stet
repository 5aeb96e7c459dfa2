// The first screen. Everyone sees the overall progress, beside whatever there is for them to do.
import ../../src/account
import ../../src/pledges
import ../../src/progress
import ./budget_screen { NoBudgetYet }
import ./layout { Shell }
import ./pledge_card { PledgeCard }
import ./progress_card { ProgressCard, RoundsTable, StageBadge }
import ./round_controls { RoundControls }

view HomeScreen() at "/" in Shell {
  live me = await Server.account.me()
  live current = await Server.progress.current()
  live ours = await Server.pledges.ours()

  if @current is some(overall) {
    <title>"Dues for {overall.name}"</title>
    <header>
      <h1>"Our dues for {overall.name}"</h1>
      <StageBadge overall={overall}/>
    </header>
    <div class="overview">
      <div class="stack">
        <ProgressCard overall={overall}/>
        if not overall.closed.is_empty() { <RoundsTable rounds={overall.closed}/> }
      </div>
      <div class="stack">
        if @me.role is :treasurer { <RoundControls overall={overall}/> }
        if @ours is some(ours) {
          <PledgeCard ours={ours} overall={overall}/>
        } else if @me.role is :rabbi {
          <HowItWorks/>
        }
      </div>
    </div>
  } else {
    <NoBudgetYet is_treasurer={@me.role is :treasurer}/>
  }
}

pub view HowItWorks() {
  <section class="card stack">
    <h2>"How it works"</h2>
    <ol class="steps">
      <li>"Each household privately pledges what it can. Only the treasurer sees its figure."</li>
      <li>"When the round closes, everyone sees the total and the gap."</li>
      <li>"If we're short, those who said they could stretch are offered a share of the gap."</li>
      <li>"We go round again, until the budget is covered."</li>
    </ol>
  </section>
}
