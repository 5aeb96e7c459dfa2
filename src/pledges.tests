import calls { ExportCall, Seen }
import test_tabs { css }
import server/scenarios { TestClient, wait }
import ../share/money { Dollars }
import ./budget
import ./helpers {
  answering, at_limit, budget_of, close_round, comes_to_show, day, invited, open_round, ours_of,
  overall, pledge, start_next_year, start_year, stretching, treasurer,
}
import ./main { play }
import ./pledges
import ./progress
import ./rounds
import ./scenes { three_pledges }

with scenarios

fn suggested(member: TestClient) -> Int? { ours_of(member).suggestion?.amount }

test "rounds repeat until the pledges cover the budget" {
  play(() => {
    (ann, bo, cy) = three_pledges()
    expect (overall().pledged, overall().answered) == (0, 3) and suggested(ann) is none
    close_round()
    expect (overall().pledged, overall().gap) == (8_000, 2_000)
    expect [copy ann, copy bo, copy cy].map(it => suggested(it)) == [some(1_500), none, some(4_500)]

    // Cy doesn't answer, and keeps $3,000. That's also all that is left to stretch.
    open_round()
    pledge(ann, at_limit(1_400))
    close_round()
    expect overall().closed.map(it => (it.pledged, it.gap, it.answered))
      == [(8_000, 2_000, 3), (8_400, 1_600, 1)]
    expect [copy ann, copy bo, copy cy].map(it => suggested(it)) == [none, none, some(4_600)]

    open_round()
    pledge(cy, stretching(4_600))
    close_round()
    expect overall().stage is :covered and suggested(cy) is none
    fourth = progress.NextRound { year: 1, number: 4, budget: 10_000 }
    expect treasurer().send(Server.rounds.open(Seen.of(fourth), day(7))) fails e
      and e.message == "The budget is covered, so there's no need for another round."
  })
}

test "a suggestion goes as soon as a household says that it can't stretch" {
  play(() => {
    (ann, bo, cy) = three_pledges()
    close_round()
    open_round()
    pledge(ann, at_limit(900))
    pledge(bo, stretching(4_000))
    expect [copy ann, copy bo, copy cy].map(it => suggested(it)) == [none, none, some(4_500)]
    close_round()
    expect [ann, bo, cy].map(it => suggested(it)) == [none, some(5_200), some(3_900)]
  })
}

test "the gap and the suggestions follow a revised budget, and a closed round doesn't" {
  play(() => {
    (ann, _, _) = three_pledges()
    close_round()
    _ = treasurer().send(Server.budget.revise(1, Edit.of(budget_of(10_000), budget_of(8_400))))
    expect (overall().gap, overall().closed[0].gap) == (400, 2_000) and suggested(ann) == 1_100
    _ = treasurer().send(Server.budget.revise(1, Edit.of(budget_of(8_400), budget_of(8_000))))
    expect overall().stage is :covered and suggested(ann) is none
  })
}

test "a late answer is refused, and doesn't land in the next round" {
  play(() => {
    (ann, _, _) = three_pledges()
    late = answering(ann, stretching(9_000))
    if each(true, false) { close_round() } else { wait(169h) }
    if each(true, false) { open_round(closes_at: day(14)) }
    expect ann.send(late) fails e
      and e.message == "Round 1 has closed, so this change wasn't saved."
    expect ours_of(ann).latest?.figures == stretching(1_000) and overall().pledged == 8_000
  })
}

test "the rabbi can't pledge, and nor can a treasurer who has no household" {
  play(() => {
    (ann, _, _) = three_pledges()
    (other, _) = invited("di", each(:rabbi, :treasurer))
    expect other.send(Server.pledges.ours()) is none
    expect other.send(answering(ann, stretching(1))) fails e and e.kind is :forbidden
  })
}

test "a new year starts afresh" with test_tabs {
  play(() => {
    (_, bo, _) = three_pledges()
    close_round()
    start_next_year(5_000)
    open_round()
    expect ours_of(bo).latest is none and ours_of(bo).last_year?.amount == 4_000
    expect bo.open_tab("/").has_text(css("main"), "Last year you pledged $4,000.")
    close_round()
    expect (overall().pledged, overall().gap) == (0, 5_000)
  })
}

// ## Through the page

test "a household makes its first pledge, and has to say whether it could stretch" with test_tabs {
  play(() => {
    (ann, _, _) = (invited("ann").0, invited("bo"), invited("cy"))
    start_year(10_000)
    tab = ann.open_tab("/")
    expect tab.is_visible("You can pledge when round 1 opens.")
    open_round()
    expect comes_to_show(tab, "Shared evenly, the budget would be $3,334 a household.")
    expect tab.is_visible("Private to ann and the treasurer")

    tab.type("Our pledge for the year", each("-5", "12.50", "lots"))
    tab.click("Send our pledge")
    expect tab.count(css("label + .field-error, label .field-error")) >= 1
    tab.type("Our pledge for the year", "1,800")
    expect tab.is_visible("That's about $150 a month.")
    tab.click("Send our pledge")
    expect ours_of(ann).latest is none

    tab.click("No, this is our limit")
    tab.type("A note for the treasurer (optional)", "A hard year.")
    tab.click("Send our pledge")
    expect tab.is_visible("Thank you. ann answered round 1 on Mar 1.") and tab.is_visible("$1,800")
    expect ours_of(ann).latest?.figures
      == Figures { amount: 1_800, stretch: :cannot_stretch, note: "A hard year." }
  })
}

test "a household is shown its share of the gap, and takes it or stays where it is" with test_tabs {
  play(() => {
    (ann, _, _) = three_pledges()
    close_round()
    tab = ann.open_tab("/")
    expect tab.is_visible("Could you stretch to $1,500?")
    expect tab.has_text(
      css(".suggestion"),
      "That's $500 more, which is your share of the $2,000 gap.",
    )
    open_round()
    expect comes_to_show(tab, "Send our pledge") and tab.value("Our pledge for the year") == "1000"

    (button, amount) = each(("Stretch to $1,500", "$1,500"), ("Stay at $1,000", "$1,000"))
    tab.click(button)
    tab.click("Send our pledge")
    expect tab.is_visible("Thank you. ann answered round 2 on Mar 1.") and overall().answered == 1
    tab.click("Change our pledge")
    expect tab.is_visible("Could you stretch to $1,500?") == (amount == "$1,000")
    tab.click(css("summary"))
    expect tab.texts(css("details .number")) == ["$1,000", amount]
  })
}

test "staying where we are doesn't undo what we've already pledged in this round" with test_tabs {
  play(() => {
    (ann, _, _) = three_pledges()
    close_round()
    open_round()
    pledge(ann, stretching(1_400))
    tab = ann.open_tab("/")
    tab.click("Change our pledge")
    expect tab.texts(css("[role=group] button")) == ["Stretch to $1,500", "Stay at $1,400"]
    expect tab.texts(css(".suggestion small")) == [
      "That's $500 more than in round 1, which is your share of the $2,000 gap. It's only a suggestion.",
    ]
    tab.click("Stay at $1,400")
    tab.click("Send our pledge")
    expect ours_of(ann).latest?.figures.amount == 1_400
  })
}

// Ann pledged $1,000, and her suggestion is $1,500.
test "whatever a household has pledged since, no quick choice lowers it" with test_tabs {
  play(() => {
    (ann, _, _) = three_pledges()
    close_round()
    open_round()
    standing = each<Dollars>(0, 999, 1_000, 1_001, 1_499, 1_500, 1_501, 6_000)
    pledge(ann, stretching(standing))
    tab = ann.open_tab("/")
    tab.click("Change our pledge")
    var filled_in = List<Text>()
    for button in tab.texts(css("[role=group] button")) {
      tab.click(button)
      filled_in.push(tab.value("Our pledge for the year"))
    }

    expect filled_in == if standing < 1_500 { ["1500", "{standing}"] } else { [] }
    expect tab.count(css(".suggestion")) == if standing < 1_500 { 1 } else { 0 }
  })
}

test "a household that can't stretch sees no suggestion and no form" with test_tabs {
  play(() => {
    (_, bo, _) = three_pledges()
    close_round()
    if each(true, false) { open_round() }
    tab = bo.open_tab("/")
    expect tab.texts(css(".figure")) == ["$8,000", "$4,000"]
    expect tab.has_text(css("main"), "you won't be asked for more")
    expect tab.count(css(".suggestion, form")) == 0
  })
}
