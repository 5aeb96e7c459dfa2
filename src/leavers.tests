// What the treasurer is told of a household that pledged and then left.
import test_tabs { css }
import server/scenarios { TestClient }
import ./helpers {
  at_limit, close_round, invited, mark_left, open_round, ours_of, overall, pledge, start_next_year,
  treasurer,
}
import ./main { play }
import ./scenes { five_households }

with scenarios, test_tabs

fn notices(person: TestClient) -> List<Text> { person.open_tab("/").texts(css(".leavers")) }

// The households whose rows are marked in that list of pledges.
fn marked(address: Str) -> List<Text> {
  cells = treasurer().open_tab(address).texts(css("tbody td:first-child"))
  cells.filter_map(cell => cell.strip_suffix(" Left").map(name => Text(name)))
}

test "a household that leaves a covered year is marked and still billed, and the treasurer is told" {
  play(() => {
    ((adler, _, eisen), (rabbi, _)) = (five_households(), invited("rabbi", :rabbi))
    open_round()
    pledge(eisen, at_limit(1_500))
    close_round()
    mark_left("baum", true)
    expect notices(treasurer()) == [
      "1 household that has left pledged $4,000 in round 2. That still counts in the total, and is in the billing file.",
    ]
    for other in [adler, rabbi] {
      tab = other.open_tab("/")
      expect tab.texts(css(".figure")).first() == "$10,000"
      expect tab.has_text(css("main"), "The budget is covered")
      expect not tab.screen().contains("left") and not tab.received_text().contains("4000")
    }

    expect marked("/pledges?round=1") == ["baum"] and marked("/pledges") == ["baum"]
    expect treasurer().open_tab("/pledges").texts(css(".sums > div"))
      == ["5 households", "Pledge $10,000"]
    expect treasurer().get("/downloads/1/2").body.lines()[..3]
      == ["Household,Year,Pledge,Status", "adler,5788,1000,", "baum,5788,4000,Left"]

    mark_left("baum", false)
    expect notices(treasurer()) == [] and marked("/pledges?round=1") + marked("/pledges") == []
    expect not treasurer().get("/downloads/1/2").contains("Left")
  })
}

test "the notice adds up those who have left, until the next round opens without them" {
  play(() => {
    (adler, _, _) = five_households()
    for name in ["baum", "dorf"] { mark_left(name, true) }
    expect notices(treasurer()) == [
      "2 households that have left pledged $4,500 in round 1. That still counts in the total, and is in the billing file.",
    ]
    expect overall().gap == 1_500 and ours_of(adler).suggestion?.amount == 1_375
    open_round()
    expect notices(treasurer()) == []
    close_round()
    expect overall().pledged == 4_000 and notices(treasurer()) == []
  })
}

test "an earlier year has the marks but no notice, and a household with no pledge has neither" {
  play(() => {
    _ = five_households()
    mark_left("eisen", true)
    expect notices(treasurer()) == [] and marked("/pledges") == []
    start_next_year(11_000)
    mark_left("baum", true)
    expect notices(treasurer()) == [] and marked("/pledges?year=1") == ["baum"]
  })
}
