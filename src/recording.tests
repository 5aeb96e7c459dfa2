import calls { ExportCall }
import test_tabs { BrowserTab, css }
import server/scenarios { TestClient, wait }
import ./helpers {
  at_limit, choose, close_round, comes_to_show, day, entry_of, figures_in, id_of_household, invited,
  mark_left, open_round, ours_of, overall, pledge, record_for, recording_for, start_next_year,
  stretching, take_back_for, taking_back, treasurer,
}
import ./households
import ./ledger { Entry }
import ./main { play }
import ./progress
import ./recording
import ./scenes { four_answers, four_households, whole_congregation }
import ./shares { Stretch }

with scenarios

fn answered_itself(household: Str) -> Text {
  "{household} has answered for itself this year, so only its own people can change its pledge."
}

test "a recorded answer counts in the turnout, the total, the suggestions and the billing file" {
  play(() => {
    ((adler, _), (rabbi, _)) = (four_answers(), invited("rabbi", :rabbi))
    seen = rabbi.send(Server.progress.current()) else panic("there's a budget")
    expect (seen.answered, seen.households) == (4, 4)
    close_round()
    expect (overall().pledged, overall().gap) == (8_500, 1_500)
    expect ours_of(adler).suggestion?.amount == 1_375
    expect entry_of("cohen").suggested == 4_125 and entry_of("dorf").suggested is none
    expect treasurer().get("/downloads/1/1").body.lines()[1..]
      == ["adler,5788,1000,", "baum,5788,4000,", "cohen,5788,3000,", "dorf,5788,500,"]

    open_round()
    close_round()
    expect overall().closed.map(it => (it.pledged, it.answered)) == [(8_500, 4), (8_500, 0)]
  })
}

test "nothing is recorded for a household that has answered for itself, until the next year" {
  play(() => {
    (adler, _) = four_households()
    record_for("adler", stretching(900))
    (correction, undoing) = (recording_for("adler", stretching(950)), taking_back("adler"))
    own = stretching(each(1_200, 900))
    pledge(adler, own)
    expect treasurer().send(correction) fails e and e.message == answered_itself("adler")
    expect treasurer().send(undoing) fails e and e.message == answered_itself("adler")
    expect entry_of("adler").status is :answered

    close_round()
    open_round()
    expect record_for("adler", stretching(950)) fails e and e.message == answered_itself("adler")
    expect ours_of(adler).latest?.figures == own

    close_round()
    start_next_year(5_000)
    open_round()
    record_for("adler", stretching(950))
    expect ours_of(adler).latest?.figures == stretching(950)
  })
}

test "a correction doesn't undo another that it hasn't seen" {
  play(() => {
    _ = four_answers()
    stale = recording_for("cohen", stretching(1))
    record_for("cohen", at_limit(3_100))
    expect treasurer().send(stale) fails e and e.code == "changed_elsewhere"
    expect figures_in(entry_of("cohen")) == at_limit(3_100) and overall().answered == 4
  })
}

test "nothing is recorded late, or for a household that has left" {
  play(() => {
    _ = four_households()
    (for_cohen, for_dorf) =
      (recording_for("cohen", stretching(700)), recording_for("dorf", stretching(700)))
    mark_left("cohen", true)
    expect treasurer().send(for_cohen) fails e
      and e.message == "cohen has left, so nothing can be recorded for it."
    if each(true, false) { close_round() } else { wait(169h) }
    if each(true, false) { open_round(closes_at: day(14)) }
    expect treasurer().send(for_dorf) fails e
      and e.message == "Round 1 has closed, so this change wasn't saved."
    expect entry_of("dorf").amount is none
  })
}

test "an answer that's taken back leaves the last pledge, and only the open round's can be" {
  play(() => {
    _ = four_answers()
    close_round()
    open_round()
    kept = entry_of("dorf")
    expect (kept.status, figures_in(kept)) == (:kept, some(at_limit(500)))
    record_for("dorf", stretching(4_125))
    if each(false, true) { record_for("dorf", stretching(4_000)) }
    expect overall().answered == 1
    take_back_for("dorf")
    expect entry_of("dorf") == kept and overall().answered == 0
    expect take_back_for("dorf") fails e
      and e.message == "Nothing has been recorded for that household in round 2."
    close_round()
    expect overall().closed.map(it => it.pledged) == [8_500, 8_500]
  })
}

test "a first answer that's taken back leaves no pledge, so the household can leave" {
  play(() => {
    _ = four_households()
    record_for("cohen", stretching(700))
    leaving = Server.households.set_left(id_of_household("cohen"), true)
    expect treasurer().send(leaving) fails e and e.kind is :invalid
    take_back_for("cohen")
    expect entry_of("cohen").status is :no_pledge and overall().answered == 0
    treasurer().send(leaving)
  })
}

test "an answer isn't taken back if it has been corrected since, or once its round is over" {
  play(() => {
    _ = four_answers()
    stale = taking_back("cohen")
    record_for("cohen", at_limit(3_000))
    expect treasurer().send(stale) fails e and e.code == "changed_elsewhere"
    (correction, undoing) = (recording_for("cohen", at_limit(1)), taking_back("cohen"))
    if each(true, false) { close_round() } else { wait(169h) }
    late = "Round 1 has closed, so this change wasn't saved."
    expect treasurer().send(correction) fails e and e.message == late
    expect treasurer().send(undoing) fails e and e.message == late
    expect figures_in(entry_of("cohen")) == at_limit(3_000)
  })
}

test "only the treasurer records an answer, or takes one back" {
  play(() => {
    ((adler, _), (rabbi, _)) = (four_households(), invited("rabbi", :rabbi))
    household = each("adler", "cohen")
    record_for(household, stretching(900))
    for other in [adler, rabbi] {
      expect other.send(recording_for(household, stretching(1))) fails e and e.kind is :forbidden
      expect other.send(taking_back(household)) fails e and e.kind is :forbidden
    }
  })
}

// ## Through the page

const by_treasurer = "Recorded by Treasurer on Mar 1, 2027"

test "a card says who recorded its pledge, until the household gives its own" with test_tabs {
  play(() => {
    (adler, _) = four_households()
    stretch = each(Stretch.can_stretch, Stretch.cannot_stretch)
    record_for("adler", Figures { amount: 900, stretch, note: "By phone" })
    tab = adler.open_tab("/")
    card = css("[aria-label='Your pledge']")
    expect tab.is_visible("The treasurer's note: “By phone”")
    for (step, shown) in [(1, "$900"), (2, "hasn't opened yet"), (3, "round by round")] {
      if step == 2 { close_round() }
      if step == 3 {
        wait(24h)
        open_round()
      }

      expect comes_to_show(tab, shown) and tab.has_text(card, by_treasurer)
      expect not ["You said", "Your note", "Thank you"].any(it => tab.has_text(card, it))
    }

    if stretch is :cannot_stretch { tab.click("Change our pledge") }
    tab.click("Send our pledge")
    expect tab.is_visible("Thank you. adler answered round 2 on Mar 2.")
    expect tab.count(css(".alert", text: by_treasurer)) == 0 and tab.has_text(card, "You said")
    close_round()
    open_round()
    tab.reload()
    tab.click(css("summary"))
    expect tab.texts(css("details small"))
      == [by_treasurer, "Answered by adler", "Kept from the round before"]
  })
}

test "a recorded pledge is still shown as one in later rounds, and the next year" with test_tabs {
  play(() => {
    (adler, baum) = four_households()
    record_for("adler", at_limit(900))
    pledge(baum, at_limit(4_000))
    office = treasurer().open_tab("/pledges")
    expect office.texts(css("td .status, td small"))
      == ["Recorded", by_treasurer, "Answered", "No pledge", "No pledge"]

    close_round()
    open_round()
    office.reload()
    expect office.texts(css("td .status, td small"))
      == ["Kept last pledge", by_treasurer, "Kept last pledge", "No pledge", "No pledge"]
    tab = adler.open_tab("/")
    tab.click(css("summary"))
    expect tab.texts(css("details small"))
      == [by_treasurer, "Kept from the round before. {by_treasurer}"]

    close_round()
    start_next_year(5_000)
    open_round()
    expect comes_to_show(tab, "Last year the treasurer recorded $900 for you.")
  })
}

test "a household whose form was open is asked whether to keep what was recorded" with test_tabs {
  play(() => {
    tab = four_households().0.open_tab("/")
    tab.type("Our pledge for the year", "1200")
    tab.click("Yes, suggest a new figure")
    record_for("adler", stretching(900))
    if each(true, false) { expect comes_to_show(tab, by_treasurer) }
    tab.click("Send our pledge")
    expect entry_of("adler").amount == 900
    tab.click("Keep mine")
    tab.click("Send our pledge")
    expect (entry_of("adler").amount, entry_of("adler").status) == (1_200, :answered)
  })
}

test "a card that's open goes back to asking when its answer is taken back" with test_tabs {
  play(() => {
    (adler, _) = four_households()
    record_for("adler", stretching(1_000))
    close_round()
    open_round()
    record_for("adler", at_limit(5))
    tab = adler.open_tab("/")
    expect tab.count(css(".suggestion, form")) == 0
    take_back_for("adler")
    expect comes_to_show(tab, "Could you stretch to $10,000?")
    expect tab.value("Our pledge for the year") == "1000"
  })
}

const amount_field = "Their pledge for the year"

test "the treasurer records an answer, corrects it and takes it back" with test_tabs {
  play(() => {
    _ = four_households()
    office = treasurer().open_tab("/pledges")
    choose(office, "cohen", "Record an answer")
    expect office.value(amount_field) == ""
    office.type(amount_field, "700")
    office.click("Record")
    expect entry_of("cohen").amount is none  // It has to say whether they can stretch.
    office.click("No, this is their limit")
    office.type(amount_field, each("-5", "12.50", "1000000001"))
    office.click("Record")
    expect entry_of("cohen").amount is none
    office.type(amount_field, "700")
    office.type("A note, which they can read (optional)", "By phone")
    office.click("Record")
    said = Figures { amount: 700, stretch: :cannot_stretch, note: "By phone" }
    expect figures_in(entry_of("cohen")) == said and office.count(css("dialog form")) == 0

    choose(office, "cohen", "Correct the answer")
    office.type(amount_field, "750")
    office.click("Record")
    expect figures_in(entry_of("cohen")) == Figures { ..said, amount: 750 }

    choose(office, "cohen", "Take back the answer")
    expect office.is_visible("Take back the $750 recorded for cohen?")
    office.click("Take it back")
    expect office.texts(css("td .status, td small")) == List.filled(4, Text("No pledge"))
  })
}

test "the form begins with the standing pledge, and not the suggestion" with test_tabs {
  play(() => {
    _ = four_answers()
    close_round()
    office = treasurer().open_tab("/pledges")
    expect not office.is_visible("Actions for cohen")
    open_round()
    office.reload()
    choose(office, "baum", "Record an answer")
    expect office.is_visible(answered_itself("baum")) and office.count(css("dialog form")) == 0
    office.click("Close")

    office.click("Actions for cohen")
    expect not office.is_visible("Take back the answer")
    office.click("Record an answer")
    expect office.value(amount_field) == "3000" and office.is_checked("Yes, suggest a new figure")
    office.click("Record")
    expect entry_of("cohen").status is :recorded and overall().answered == 1
  })
}

// Sends the open form with a note that's one character too long, and then with the longest.
fn try_longest_note(tab: BrowserTab, household: Str, field: Str, button: Str) {
  tab.paste(field, "n".repeat(501))
  tab.click(button)
  expect tab.is_visible("Keep the note to 500 characters.") and entry_of(household).note == ""
  tab.press_in(field, "backspace")
  tab.click(button)
  expect entry_of(household).note == "n".repeat(500)
}

test "only a household's own form has quick choices and a monthly figure, and both limit the note"
    with test_tabs {
  play(() => {
    (adler, _, _) = whole_congregation()
    open_round()
    tab = adler.open_tab("/")
    tab.click("Stretch to $1,375")
    expect tab.is_visible("That's about $115 a month.")
    expect tab.texts(css("form legend")) == ["If we're short, could you stretch further?"]
    try_longest_note(tab, "adler", "A note for the treasurer (optional)", "Send our pledge")

    office = treasurer().open_tab("/pledges")
    choose(office, "cohen", "Record an answer")
    expect office.is_focused(amount_field)
    expect office.texts(css("dialog form button")) == ["Cancel", "Record"]
    expect not office.has_text(css("dialog form"), "a month")
    expect office.texts(css("dialog legend")) == ["If we're short, could they stretch further?"]
    try_longest_note(office, "cohen", "A note, which they can read (optional)", "Record")
  })
}

test "a form that's already open is refused with the reason, and no choice to keep it"
    with test_tabs {
  play(() => {
    (adler, _) = four_households()
    record_for("adler", stretching(900))
    office = treasurer().open_tab("/pledges")
    choose(office, "adler", "Correct the answer")
    office.type(amount_field, "950")
    if each(false, true) {
      office.set_network(:late_request(5s), only: "/_calls/recording/record")
      office.click("Record")
    }

    (event, reason, amount) = each<(Str, Text, Int?)>(
      ("answer", answered_itself("adler"), 1_200),
      ("leave", "adler has left, so nothing can be recorded for it.", none),
      ("close", "Round 1 has closed, so this change wasn't saved.", 900),
    )
    match event {
      "answer" => pledge(adler, stretching(1_200))
      "leave" => {
        take_back_for("adler")
        mark_left("adler", true)
      }
      else => {
        close_round()
        open_round()
      }
    }

    wait(20s)
    expect office.has_text(css("dialog"), reason)
    expect not office.is_visible("Keep mine") and not office.is_visible("Record")
    entries = treasurer().send(Server.ledger.of_round(none, none))?.entries else []
    expect entries.first_where(it => it.household == "adler")?.amount == amount
  })
}

test "taking back is refused with the reason if the household answers meanwhile" with test_tabs {
  play(() => {
    (adler, _) = four_households()
    record_for("adler", stretching(900))
    office = treasurer().open_tab("/pledges")
    choose(office, "adler", "Take back the answer")
    pledge(adler, stretching(1_200))
    expect comes_to_show(office, "$1,200")
    office.click("Take it back")
    expect comes_to_show(office, answered_itself("adler")) and entry_of("adler").amount == 1_200
  })
}

test "a treasurer is asked which to keep if the answer has changed since the form began"
    with test_tabs {
  play(() => {
    _ = four_answers()
    office = treasurer().open_tab("/pledges")
    choose(office, "cohen", "Correct the answer")
    office.type(amount_field, "3200")
    is_taken_back = each(false, true)
    if is_taken_back { take_back_for("cohen") } else { record_for("cohen", stretching(3_100)) }
    if each(false, true) { wait(20s) }
    office.click("Record")
    expect entry_of("cohen").amount == if is_taken_back { none } else { some(3_100) }
    office.click("Keep mine")
    office.click("Record")
    expect figures_in(entry_of("cohen")) == stretching(3_200)
  })
}
