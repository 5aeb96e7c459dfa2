import calls { Edit }
import test_tabs { BrowserTab, css, role }
import server/scenarios { TestClient, anonymous, becomes_true, wait }
import ./budget
import ./helpers {
  at_limit, budget_of, change_profile, close_round, comes_to_show, invited, open_round, pledge,
  record_for, start_next_year, start_year, stretching, take_back_for, treasurer,
}
import ./households
import ./main { play }
import ./people { Profile }
import ./roster
import ./scenes { five_households, four_households, three_pledges }
import ./shares { Figures }

with scenarios

// An open round's rows end with a menu, which has no text.
fn rows(tab: BrowserTab) -> List<Text> {
  tab.texts(css("tbody td")).chunks(tab.count(css("thead th"))).map(row => row[..7].join("|"))
}

test "the treasurer sees each household's figures, and no total until the round closes"
    with test_tabs {
  play(() => {
    (ann, bo, _) = three_pledges()
    _ = invited("di")
    tab = treasurer().open_tab("/pledges")
    expect tab.has_text(css("main"), "Round 1 is open, so it has no total yet.")
    expect not tab.received_text().contains("8000") and not tab.is_visible("Download for billing")

    close_round()
    open_round()
    pledge(ann, Figures { amount: 1_200, stretch: :can_stretch, note: "A bit more" })
    pledge(bo, at_limit(3_500))
    expect comes_to_show(tab, "$3,500")
    expect rows(tab) == [
      "ann|Answered|$1,200|+$200|$1,500|Yes|A bit more",
      "bo|Answered|$3,500|−$500||No|",
      "cy|Kept last pledge|$3,000||$4,500|Yes|",
      "di|No pledge|||||",
    ]

    tab.click(role(:tab, "Round 1"))
    expect tab.has_text(css("main"), "Round 1 closed with $8,000 pledged.")
    expect rows(tab)
      == ["ann|Answered|$1,000|||Yes|", "bo|Answered|$4,000|||No|", "cy|Answered|$3,000|||Yes|"]
  })
}

test "before opening a round, the treasurer is told what it would ask" with test_tabs {
  play(() => {
    (ann, _, cy) = three_pledges()
    close_round()
    tab = treasurer().open_tab("/")
    expect tab.is_visible(
      "2 households can stretch. Each is offered a figure about 50% above its pledge."
    )
    open_round()
    for member in [ann, cy] { pledge(member, at_limit(1_000)) }
    close_round()
    expect comes_to_show(tab, "No pledge can stretch, so nobody will be asked for more.")
  })
}

test "a closed round can be downloaded, and a name can't run as a formula" {
  play(() => {
    _ = three_pledges()
    pledge(invited("=di").0, at_limit(0))
    expect treasurer().get("/downloads/1/1").status() == 409
    close_round()
    expect treasurer().get("/downloads/1/1").body.lines() == [
      "Household,Year,Pledge,Status",
      `"'=di","5788","0",""`,
      "ann,5788,1000,",
      "bo,5788,4000,",
      "cy,5788,3000,",
    ]
    expect treasurer().get("/downloads/1/2").status() == 404
  })
}

test "nobody else can read the ledger or download it" with test_tabs {
  play(() => {
    _ = three_pledges()
    close_round()
    (other, _) = invited("di", each(:member, :rabbi))
    expect other.send(Server.ledger.of_round(none, none)) fails e and e.kind is :forbidden
    expect other.send(Server.ledger.outlook()) fails e and e.kind is :forbidden
    expect other.send(Server.ledger.leavers()) fails e and e.kind is :forbidden
    expect other.get("/downloads/1/1").status() == 403
    expect anonymous().get("/downloads/1/1").status() == 401
    expect other.open_tab("/pledges").texts(css("h1")) == ["You don't have permission to do that."]
  })
}

// Checks or unchecks one of a filter's choices.
fn toggle_filter(tab: BrowserTab, column: Str, choice: Str) {
  tab.click(css("button[aria-label^='Filter by {column}']"))
  tab.click(role(:checkbox, choice))
  tab.press("escape")
}

fn search_for(tab: BrowserTab, words: Str) {
  tab.type("Search", words)
  wait(1s)
}

fn households_in(tab: BrowserTab) -> List<Text> { tab.texts(css("tbody td:first-child")) }

test "the list is filtered by who can stretch, along with the answer and the search"
    with test_tabs {
  play(() => {
    _ = five_households()
    tab = treasurer().open_tab("/pledges")
    toggle_filter(tab, "Can stretch", "Yes")
    expect households_in(tab) == ["adler", "cohen"]
    toggle_filter(tab, "Can stretch", "No")
    expect households_in(tab) == ["adler", "baum", "cohen", "dorf"]  // Eisen is neither.
    toggle_filter(tab, "Can stretch", "Yes")
    expect households_in(tab) == ["baum", "dorf"]

    search_for(tab, "Baum")
    expect households_in(tab) == ["baum"]
    search_for(tab, "")
    toggle_filter(tab, "Answer", "Recorded")
    expect households_in(tab) == ["dorf"]
  })
}

// ## The line under the list

// It's "" if there's no line.
fn sums(tab: BrowserTab) -> Text { tab.texts(css(".sums > div")).join(" | ") }

// Waits for the line to catch up with someone else's change.
fn comes_to_sum(tab: BrowserTab, line: Str) -> Bool { becomes_true(15s, () => sums(tab) == line) }

fn toggle_column(tab: BrowserTab, column: Str) {
  tab.click("Columns")
  tab.click(role(:checkbox, column))
  tab.press("escape")
}

// Round 2 is open after `five_households`, and those who can sign in have answered. Returns Adler.
fn second_answers() -> TestClient {
  (adler, baum, eisen) = five_households()
  open_round()
  pledge(adler, stretching(1_375))
  pledge(baum, at_limit(3_500))
  pledge(eisen, at_limit(600))
  adler
}

test "a column has a sum unless it's blank or hidden" with test_tabs {
  play(() => {
    _ = five_households()
    tab = treasurer().open_tab("/pledges")
    expect sums(tab) == "5 households | Pledge $8,500 | Suggested $5,500"
    toggle_column(tab, "Suggested")
    expect sums(tab) == "5 households | Pledge $8,500"
    toggle_column(tab, "Suggested")
    toggle_column(tab, "Pledge")
    expect sums(tab) == "5 households | Suggested $5,500"
  })
}

test "the sums follow the filters and the search" with test_tabs {
  play(() => {
    _ = five_households()
    tab = treasurer().open_tab("/pledges")
    toggle_filter(tab, "Answer", "Recorded")
    expect sums(tab) == "2 households | Pledge $3,500 | Suggested $4,125"
    toggle_filter(tab, "Can stretch", "No")
    expect sums(tab) == "1 household | Pledge $500"
    toggle_filter(tab, "Answer", "Recorded")
    expect sums(tab) == "2 households | Pledge $4,500"
    toggle_filter(tab, "Can stretch", "No")
    toggle_filter(tab, "Can stretch", "Yes")
    expect sums(tab) == "2 households | Pledge $4,000 | Suggested $5,500"
    toggle_filter(tab, "Can stretch", "Yes")

    search_for(tab, "Eisen")
    expect sums(tab) == "1 household"
    search_for(tab, "Zimmer")
    expect tab.count(css(".sums")) == 0
  })
}

test "each round has its own sums, and a kept pledge has no change to add" with test_tabs {
  play(() => {
    _ = second_answers()
    close_round()
    tab = treasurer().open_tab("/pledges")
    expect sums(tab) == "5 households | Pledge $8,975 | Change −$125 | Suggested $5,401"
    toggle_filter(tab, "Answer", "Kept last pledge")
    expect sums(tab) == "2 households | Pledge $3,500 | Suggested $3,703"
    toggle_filter(tab, "Answer", "Kept last pledge")
    toggle_filter(tab, "Can stretch", "Yes")
    expect sums(tab) == "2 households | Pledge $4,375 | Change +$375 | Suggested $5,401"
    toggle_column(tab, "Change")
    expect sums(tab) == "2 households | Pledge $4,375 | Suggested $5,401"
    toggle_filter(tab, "Can stretch", "Yes")

    tab.click(role(:tab, "Round 1"))
    expect sums(tab) == "4 households | Pledge $8,500"
  })
}

test "an open round has no sum of pledges or changes, however it's filtered" with test_tabs {
  play(() => {
    _ = second_answers()
    tab = treasurer().open_tab("/pledges")
    expect sums(tab) == "5 households | Suggested $5,500"
    expect tab.is_visible("Pledges are added up once the round has closed.")
    expect not tab.screen().contains("8,975")
    toggle_filter(tab, "Can stretch", "No")
    expect sums(tab) == "3 households"

    tab.click(role(:tab, "Round 1"))
    expect sums(tab) == "2 households | Pledge $4,500"
    tab.click(role(:tab, "Round 2"))
    expect sums(tab) == "3 households"
    close_round()
    expect comes_to_sum(tab, "3 households | Pledge $4,600 | Change −$500")
    expect not tab.is_visible("Pledges are added up once the round has closed.")
  })
}

test "the sums follow the rows as they change" with test_tabs {
  play(() => {
    (adler, _, _) = five_households()
    (office, tab) = (treasurer(), treasurer().open_tab("/pledges"))
    _ = office.send(Server.budget.revise(1, Edit.of(budget_of(10_000), budget_of(8_900))))
    expect comes_to_sum(tab, "5 households | Pledge $8,500 | Suggested $4,400")
    _ = office.send(Server.households.add("fried"))
    expect comes_to_sum(tab, "6 households | Pledge $8,500 | Suggested $4,400")

    open_round()
    expect comes_to_sum(tab, "6 households | Suggested $4,400")
    toggle_filter(tab, "Can stretch", "Yes")
    record_for("cohen", at_limit(3_000))
    expect comes_to_sum(tab, "1 household | Suggested $1,100")
    pledge(adler, at_limit(1_000))
    expect comes_to_sum(tab, "")
    take_back_for("cohen")
    expect comes_to_sum(tab, "1 household | Suggested $3,300")
  })
}

test "a pledge of $0 isn't a blank" with test_tabs {
  play(() => {
    pledge(four_households().0, at_limit(0))
    close_round()
    expect sums(treasurer().open_tab("/pledges")) == "4 households | Pledge $0"
  })
}

test "an earlier year has its sums too, and only for a treasurer" with test_tabs {
  play(() => {
    (adler, (rabbi, _)) = (second_answers(), invited("rabbi", :rabbi))
    close_round()
    start_next_year(11_000)
    address = "/pledges?year=1&round=2"
    expect sums(treasurer().open_tab(address)) == "5 households | Pledge $8,975 | Change −$125"
    for other in [adler, rabbi] {
      expect other.send(Server.ledger.of_round(1, 2)) fails e and e.kind is :forbidden
      tab = other.open_tab(address)
      expect tab.texts(css("h1")) == ["You don't have permission to do that."] and sums(tab) == ""
    }
  })
}

test "a treasurer who is demoted stops seeing the sums" with test_tabs {
  play(() => {
    _ = five_households()
    tab = invited("tova", :treasurer).0.open_tab("/pledges")
    expect sums(tab) == "5 households | Pledge $8,500 | Suggested $5,500"
    change_profile("tova", Profile { name: "tova", role: :rabbi })
    expect comes_to_sum(tab, "")
  })
}

// What the line says on each of three pages, under each column's order in both directions.
fn sums_on_every_page(tab: BrowserTab) -> List<Text> {
  var lines = Set<Text>()
  for column in ["Pledge", "Change", "Household"] {
    for _ in 0..2 {
      tab.click(role(:button, column))
      for page, row_count in [25, 25, 10] {
        tab.click("Page {page + 1}")
        expect households_in(tab).size == row_count
        lines.add(sums(tab))
      }
    }
  }

  lines.keys()
}

test "the sums cover every page in any order, and changes that cancel out come to $0"
    with test_tabs {
  set_time_limit(2m)
  play(() => {
    names = List.filled_by(60, i => Text("Family {i}"))
    _ = treasurer().send(Server.roster.invite_all(names.map(it => "{it}\t\t").join("\n")))
    start_year(10_000)
    open_round()
    for name in names { record_for(name, at_limit(100)) }
    close_round()
    tab = treasurer().open_tab("/pledges")
    expect sums_on_every_page(tab) == ["60 households | Pledge $6,000"]

    open_round()
    record_for("Family 7", at_limit(150))
    record_for("Family 42", at_limit(50))
    close_round()
    expect comes_to_show(tab, "Round 2 closed")
    expect sums_on_every_page(tab) == ["60 households | Pledge $6,000 | Change $0"]
  })
}

test "the line fits on a phone, even with the largest pledges" with test_tabs {
  play(() => {
    _ = second_answers()
    for name in ["cohen", "dorf"] { record_for(name, stretching(1_000_000_000)) }
    close_round()
    tab = treasurer().open_tab("/pledges")
    tab.resize(320, 640)
    expect sums(tab) == "5 households | Pledge $2,000,005,475 | Change +$1,999,996,375"
    expect not tab.overflows_horizontally(css(".sums"))
  })
}
