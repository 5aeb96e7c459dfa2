import test_tabs { css }
import server/scenarios
import ./helpers { budget_of, close_round, invited, overall, treasurer }
import ./main { play }
import ./scenes { three_pledges }

with scenarios

test "the treasurer enters a budget, and a member reads it, largest line first" with test_tabs {
  play(() => {
    (office, member) = (treasurer().open_tab("/budget"), invited("ann").0.open_tab("/budget"))
    expect member.is_visible("There's no budget yet") and not member.is_visible("Enter the budget")
    office.click("Enter the budget")
    office.type("Year", "5788")
    office.type("Line 1", "Kiddush")
    office.type("Amount 1", "1,500")
    office.click("Add a line")
    office.type("Line 2", "Building")
    office.type("Amount 2", "6000")
    expect office.texts(css("output")) == ["Total $7,500"]
    office.click("Start the year")

    member.reload()
    expect member.is_visible("Together, our pledges need to cover $7,500.")
    expect member.texts(css(".budget-lines li > span")) == ["Building", "Kiddush"]
    expect member.texts(css(".budget-lines strong")) == ["$6,000", "$1,500"]
    expect member.attribute(css("li:last-child .bar > div"), "style")?.contains("20%") == true
    expect not member.is_visible("Revise")
  })
}

test "a revised budget has to come to something" with test_tabs {
  play(() => {
    treasurer().send(Server.budget.start_year(1, budget_of(900)))
    tab = treasurer().open_tab("/budget/revise")
    tab.type("Amount 1", "0")
    tab.click("Save the budget")
    expect tab.has_text(css("form"), "The budget has to come to between $1 and $1,000,000,000.")
    tab.type("Amount 1", "800")
    tab.click("Save the budget")
    expect tab.is_visible("Together, our pledges need to cover $800.")
  })
}

test "only the treasurer can start a year or revise its budget" {
  play(() => {
    (other, _) = invited("ann", each(:member, :rabbi))
    expect other.send(Server.budget.start_year(1, budget_of(900))) fails e and e.kind is :forbidden
    treasurer().send(Server.budget.start_year(1, budget_of(900)))
    expect other.send(Server.budget.revise(1, Edit.of(budget_of(900), budget_of(1)))) fails e
      and e.kind is :forbidden
  })
}

test "a screen that's out of date can't start a year twice, or undo a revision" {
  play(() => {
    office = treasurer()
    office.send(Server.budget.start_year(1, budget_of(900)))
    expect office.send(Server.budget.start_year(1, budget_of(700))) fails e
      and e.message == "That year has already been started."
    _ = office.send(Server.budget.revise(1, Edit.of(budget_of(900), budget_of(800))))
    expect office.send(Server.budget.revise(1, Edit.of(budget_of(900), budget_of(700)))) fails e
      and e.code == "changed_elsewhere"
  })
}

test "next year's budget begins from this one, and the old year can still be looked up"
    with test_tabs {
  play(() => {
    (ann, _, _) = three_pledges()
    tab = treasurer().open_tab("/budget/new")
    expect tab.texts(css("h1")) == ["The budget can't change while a round is open."]
    close_round()
    tab.reload()
    expect tab.value("Amount 1") == "10000"
    tab.type("Year", "5789")
    tab.click("Start the year")
    expect tab.is_visible("Our dues for 5789")

    member = ann.open_tab("/budget")
    expect member.is_visible("$8,000 of $10,000, after 1 round")
      and not member.is_visible("Pledges for 5788")
    tab.click("Budget")
    tab.click("Pledges for 5788")
    expect tab.has_text(css("main"), "Round 1 closed with $8,000 pledged.")
  })
}

test "a year that was started by mistake can be discarded, until it has a round" with test_tabs {
  play(() => {
    ((ann, _, _), office) = (three_pledges(), treasurer())
    close_round()
    office.send(Server.budget.start_year(2, budget_of(1, name: "Oops")))
    expect office.send(Server.budget.start_year(3, budget_of(1))) fails e and e.kind is :invalid
    mistake = office.send(Server.budget.current()) else panic("it was just started")
    expect ann.send(Server.budget.discard_year(Seen.of(mistake))) fails e and e.kind is :forbidden
    expect ann.send(Server.budget.to_edit()) fails e and e.kind is :forbidden

    tab = office.open_tab("/budget")
    tab.click("Discard this year")
    tab.click("Discard")
    expect (overall().name, overall().gap) == ("5788", 2_000)
    real = office.send(Server.budget.current()) else panic("it's still there")
    expect office.send(Server.budget.discard_year(Seen.of(real))) fails e
      and e.message == "A year can't be discarded once it has had a round."
  })
}

test "the overview follows a revised budget, and says that it was revised" with test_tabs {
  play(() => {
    (ann, _, _) = three_pledges()
    close_round()
    _ = treasurer().send(Server.budget.revise(1, Edit.of(budget_of(10_000), budget_of(9_000))))
    tab = ann.open_tab("/")
    expect tab.is_visible("pledged after round 1, which is 88% of the budget.")
    expect tab.texts(css(".ends dd")) == ["$9,000", "$1,000"]
    expect tab.is_visible("The budget was $10,000 in that round, and has been revised since.")
    expect tab.has_text(css(".suggestion"), "$250 more, which is your share of the $1,000 gap.")
  })
}
