// The example in README.md, and two of its limits. Change these together with that page.
import test_tabs { css, open_tab }
import server/scenarios { anonymous, checkpoint, start, wait }
import ./helpers {
  at_limit, choose, close_round, comes_to_show, invite, listed, mailed_code, open_round, overall,
  sign_in_by_form, treasurer,
}
import ./main { play }
import ./notices
import ./people { Profile }
import ./reset
import ./scenes { five_households, four_answers }

with scenarios, test_tabs

const example_rows = """
  Adler, Miriam Adler, miriam@example.com
  Baum,,
  Cohen,,
  Dorf,,
  """

test "the example leads from an empty server to a closed round, with its gap and suggestions" {
  play(() => {
    (office, since) = (open_tab("/"), checkpoint())
    sign_in_by_form(office, "treasurer", "a-password")
    office.click("Enter the budget")
    office.type("Year", "5788")
    office.type("Line 1", "Building")
    office.type("Amount 1", "10000")
    office.click("Start the year")

    office.click("Households")
    office.click("Paste a list")
    office.type("Rows", example_rows)
    office.click("Send invitations")
    office.click("Overview")
    office.click(css("button", text: "Open round 1"))

    miriam = open_tab("/reset#{mailed_code("miriam", since)}", browser: "private window")
    miriam.type("Password", "another long one")
    miriam.click("Set password")
    miriam.click("Sign in with it")
    sign_in_by_form(miriam, "miriam", "another long one")
    miriam.type("Our pledge for the year", "1000")
    miriam.click("Yes, suggest a new figure")
    miriam.click("Send our pledge")

    office.click("Pledges")
    for (household, amount, stretch) in [
      ("Baum", "4000", "No, this is their limit"),
      ("Cohen", "3000", "Yes, suggest a new figure"),
      ("Dorf", "500", "No, this is their limit"),
    ] {
      choose(office, household, "Record an answer")
      office.type("Their pledge for the year", amount)
      office.click(stretch)
      office.click("Record")
    }

    office.click("Overview")
    office.click("Close now")
    office.click("Close the round")
    expect office.texts(css(".figure, .ends dd")) == ["$8,500", "$10,000", "$1,500"]
    expect comes_to_show(miriam, "Could you stretch to $1,375?")
    office.click("Pledges")
    expect office.texts(css("tbody td")).chunks(7).map(row => "{row[0]}|{row[2]}|{row[4]}|{row[5]}")
      == ["Adler|$1,000|$1,375|Yes", "Baum|$4,000||No", "Cohen|$3,000|$4,125|Yes", "Dorf|$500||No"]
  })
}

test "with a mail setting missing, a new invitation and a reminder are accepted, and wait for it" {
  play(() => {
    _ = five_households()
    old_link = invite(treasurer(), Profile { name: "fay", role: :rabbi })
    open_round()
    wait(1m)
    start(["SITE_URL="])
    since = checkpoint()
    treasurer().send(Server.people.invite_again(listed("fay").id))
    expect treasurer().send(Server.notices.remind()) == 2
    expect anonymous().send(Server.reset.set_password(old_link, "a-password")) fails e
      and e.code == "bad-link"
    wait(10m)
    expect since.outgoing_calls("MAIL").is_empty()

    start(["SITE_URL=https://app.example"])
    wait(1m)
    expect ["adler", "eisen", "fay"].map(it => since.outgoing_calls("MAIL {it}@").size) == [1, 1, 1]
    anonymous().send(Server.reset.set_password(mailed_code("fay", since), "a-password"))
  })
}

test "a mistyped pledge is saved with no warning, and can end the rounds" {
  play(() => {
    _ = four_answers()
    office = treasurer().open_tab("/pledges")
    choose(office, "dorf", "Correct the answer")
    office.type("Their pledge for the year", "50000")
    office.click("Record")
    expect office.count(css("dialog form, .alert")) == 0
    close_round()
    expect overall().stage is :covered and overall().pledged == 58_000
  })
}
