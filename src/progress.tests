// The first screen, as the treasurer and the rabbi use it.
import test_tabs { BrowserTab, css, open_blank_tab }
import server/scenarios { becomes_true }
import ./helpers {
  at_limit, close_round, comes_to_show, current_round, day, invited, open_round, pledge, record_for,
  sign_in_by_form, start_year, stretching, treasurer,
}
import ./main { play }
import ./scenes { three_pledges, whole_congregation }

with scenarios, test_tabs

test "the rabbi follows the rounds, and sees each total only once its round has closed" {
  play(() => {
    (ann, _, _) = three_pledges()
    _ = invited("silent")
    tab = invited("di", :rabbi).0.open_tab("/")
    expect tab.is_visible("3 of 4 households answered so far in round 1")
    expect tab.attribute(css(".turnout .bar > div"), "style")?.contains("75%") == true
    expect tab.is_visible("It closes on Monday, March 8, 2027 at 9:00 AM.")
    expect tab.texts(css(".figure")) == ["$10,000"] and not tab.received_text().contains("8000")

    close_round()
    expect comes_to_show(tab, "pledged after round 1, which is 80% of the budget.")
    open_round()
    pledge(ann, stretching(2_999))
    expect comes_to_show(tab, "1 of 4 households answered so far in round 2")
    expect tab.texts(css(".figure, .ends dd")) == ["$8,000", "$10,000", "$2,000"]

    close_round()
    expect comes_to_show(tab, "pledged after round 2, which is 99% of the budget.")
    expect tab.attribute(css(".total > div"), "style")?.contains("99%") == true
    expect tab.texts(css("tbody td")) == [
      "Round 1", "Mar 1, 2027", "3 of 4", "$8,000", "$2,000",
      "Round 2", "Mar 1, 2027", "1 of 4", "$9,999", "$1",
    ]
    expect not tab.is_visible("Open round 3") and not tab.is_visible("Households")

    open_round()
    pledge(ann, stretching(3_500))
    close_round()
    expect comes_to_show(tab, "The budget is covered")
    expect tab.texts(css(".figure, .ends dd")) == ["$10,500", "$10,000", "$0"]
  })
}

test "the treasurer opens a round, moves its deadline and closes it" {
  play(() => {
    start_year(900)
    tab = treasurer().open_tab("/")
    expect tab.is_visible("First add the households that will pledge.")
    _ = invited("ann")
    tab.reload()
    expect tab.value("Closes at") == "2027-03-14T20:00"
    tab.type("Closes at", "2027-02-27T10:00")
    expect tab.is_visible("That's a Friday or a Saturday. Check that it's clear of Shabbat.")
    tab.click(css("form button"))
    expect tab.is_visible("That time has already passed. Choose a later one.")
    tab.type("Closes at", "2027-03-02T09:00")
    tab.click(css("form button"))
    expect current_round().closes_at == day(1)
    expect tab.has_text(css("main"), "1 household has yet to answer.")

    tab.click(css("button", text: "Move the deadline"))
    tab.type("Closes at", "2027-03-04T09:00")
    tab.click("Save")
    expect current_round().closes_at == day(3)
    tab.click("Close now")
    tab.click("Close the round")
    expect tab.is_visible("Waiting for round 2")
  })
}

test "once everyone has answered there's nobody to remind, and covering the budget ends the rounds" {
  play(() => {
    (adler, baum, eisen) = whole_congregation()
    open_round()
    pledge(adler, stretching(1_375))
    pledge(baum, at_limit(4_000))
    pledge(eisen, at_limit(0))
    record_for("cohen", stretching(4_125))
    record_for("dorf", at_limit(500))
    tab = treasurer().open_tab("/")
    expect tab.has_text(css("main"), "Every household has answered.")
    expect not tab.is_visible("Send a reminder")

    tab.click("Close now")
    tab.click("Close the round")
    expect tab.is_visible("No more rounds are needed")
    tab.click("See the pledges")
    expect tab.has_text(css("main"), "Round 2 closed with $10,000 pledged.")
    tab.click("Letters to print")
    for household in ["cohen", "dorf"] {
      letter = css("[aria-label='Letter to {household}']")
      expect tab.has_text(letter, "The budget is covered. Todah rabbah to every household!")
    }
  })
}

test "a deadline is typed and shown in each person's own time zone" {
  play(() => {
    (ann, _) = invited("ann")
    start_year(900)
    office = open_blank_tab()
    office.set_time_zone("America/New_York")
    office.visit("/")
    sign_in_by_form(office, "treasurer", "a-password")
    office.type("Closes at", "2027-03-02T04:00")
    office.click(css("form button"))
    expect current_round().closes_at == day(1)
    expect ann.open_tab("/").is_visible("It closes on Tuesday, March 2, 2027 at 9:00 AM.")
  })
}
