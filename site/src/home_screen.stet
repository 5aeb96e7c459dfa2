// The first screen. Everyone sees the overall progress, beside whatever there is for them to do.
import ../../src/account
import ../../src/pledges
import ../../src/progress
import ./budget_screen { NoBudgetYet }
import ./layout { Shell }
import ./pledge_card { PledgeCard }
import ./progress_card { ProgressCard, RoundsTable, StageBadge }
import ./round_controls { RoundControls }
import ./welcome { Steps }

view HomeScreen() at "/" in Shell {
  live me = await Server.account.me()
  live current = await Server.progress.current()
  live ours = await Server.pledges.ours()

  if @current is some(overall) {
    <title>"Dues for {overall.name}"</title>
    <header>
      <h1>"Our dues for {overall.name}"</h1>
      <StageBadge overall={overall}/>
    </header>
    <div class="overview">
      <ProgressCard overall={overall}/>
      <div class="stack to-do">
        if @me.role is :treasurer { <RoundControls overall={overall}/> }
        if @ours is some(ours) { <PledgeCard ours={ours} overall={overall}/> }
        if @me.role is :rabbi { <HowItWorks/> }
      </div>
      if not overall.closed.is_empty() {
        <section class="card stack">
          <h2>"Round by round"</h2>
          <RoundsTable rounds={overall.closed}/>
        </section>
      } else if @me.role is not :rabbi {
        <HowItWorks/>
      }
    </div>
  } else {
    <NoBudgetYet is_treasurer={@me.role is :treasurer}/>
  }
}

view HowItWorks() {
  <section class="card stack">
    <h2>"How it works"</h2>
    <Steps/>
  </section>
}
