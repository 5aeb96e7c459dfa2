import calls { Edit }
import test_tabs { BrowserTab, css }
import server/scenarios { anonymous, checkpoint }
import ./budget
import ./helpers {
  at_limit, budget_of, close_round, comes_to_show, invited, mailed_code, mark_left, open_round,
  ours_of, pledge, record_for, set_disabled, start_next_year, start_year, stretching, take_back_for,
  treasurer,
}
import ./letters
import ./main { play }
import ./reset
import ./roster
import ./scenes { five_households, four_answers, four_households, whole_congregation }
import ./shares { Figures }

with scenarios, test_tabs

fn open_letters() -> BrowserTab { treasurer().open_tab("/pledges/letters") }

fn addressees() -> List<Text> { open_letters().texts(css(".letter h2")) }

// Every line of a household's letter, after its name.
fn letter_to(household: Str) -> List<Text> {
  letter = "[aria-label='Letter to {household}']"
  open_letters().texts(css("{letter} p, {letter} h3, {letter} small"))
}

fn slip(household: Str, round: Int, year: Str = "5788") -> List<Text> {
  [
    "Reply from {household}, for round {round} of {year}",
    "Our pledge for the year: $",
    "If we're short, could you stretch further?",
    "Yes, suggest a new figure",
    "No, this is our limit",
    "This has to reach the treasurer before the round closes.",
  ]
}

const recorded = "Recorded by Treasurer on Mar 1, 2027."

test "a letter has the progress and its own household's figures, and a slip only if it's asked" {
  play(() => {
    _ = four_answers()
    record_for("cohen", Figures { ..stretching(3_000), note: "Lost a job" })
    close_round()
    open_round()
    expect not open_letters().received_text().contains("Lost a job")
    tab = treasurer().open_tab("/pledges")
    tab.click("Letters to print")
    expect tab.texts(css(".letter h2")) == ["cohen", "dorf"]
    opening: List<Text> = [
      "Our dues for 5788",
      "The budget for 5788 is $10,000.",
      "Round 1 closed with $8,500 pledged, so the gap is $1,500.",
      "Round 2 is open, and closes on Monday, March 8, 2027 at 9:00 AM.",
      "Your pledge",
    ]
    cohens: List<Text> = [
      "$3,000",
      "for the year. It's recorded that you could stretch.",
      recorded,
      "Could you stretch to $4,125?",
      "That's $1,125 more, which is your share of the $1,500 gap. It's only a suggestion.",
      "Your pledge stands unless you change it.",
    ]
    expect letter_to("cohen") == opening + cohens + slip("cohen", 2)
    dorfs: List<Text> = [
      "$500",
      "for the year. It's recorded that you can't stretch, so you won't be asked for more.",
      recorded,
      "Your pledge stands unless you change it.",
    ]
    expect letter_to("dorf") == opening + dorfs
  })
}

test "the slip goes once a household has answered, and a covered budget gives its dues" {
  play(() => {
    (adler, _) = four_answers()
    close_round()
    expect letter_to("cohen").has("Could you stretch to $4,125?")
    expect open_letters().count(css(".slip")) == 0
    open_round()
    tab = open_letters()
    for (figures, shown) in [(stretching(3_500), "$3,500"), (stretching(4_125), "$4,125")] {
      record_for("cohen", figures)
      expect comes_to_show(tab, shown) and tab.count(css(".slip, .suggestion")) == 0
    }

    pledge(adler, stretching(1_375))
    close_round()
    expect open_letters().texts(css(".figure")) == ["$4,125", "$500"]
    for household in ["cohen", "dorf"] {
      lines = letter_to(household)
      expect lines.has("Round 2 closed with $10,000 pledged, so the gap is $0.")
      expect lines.last() == "These are your dues for 5788. Thank you."
    }
  })
}

test "before a first pledge, a letter has the even share, last year's pledge and a slip" {
  play(() => {
    _ = four_households()
    record_for("cohen", stretching(700))
    take_back_for("cohen")
    lines: List<Text> = [
      "Our dues for 5788",
      "The budget for 5788 is $10,000.",
      "Round 1 is open, and closes on Monday, March 8, 2027 at 9:00 AM.",
      "Your pledge",
      "Your household hasn't made a pledge for 5788.",
      "Name the dues that are right for you. Shared evenly, the budget would be $2,500 a household. Some of us will give more, and some less.",
    ]
    expect letter_to("cohen") == lines + slip("cohen", 1)
    mark_left("cohen", true)
    expect addressees() == ["dorf"]

    record_for("dorf", at_limit(500))
    close_round()
    start_next_year(5_000)
    expect open_letters().is_visible("They can be printed once the year's first round has opened.")
    open_round()
    expect letter_to("dorf")[5].ends_with("Last year the treasurer recorded $500 for you.")
    expect letter_to("dorf")[5].contains("$1,667")
      and letter_to("dorf")[6..] == slip("dorf", 1, year: "5789")
  })
}

test "a letter's gap follows a revised budget, and a household with no pledge has no dues" {
  play(() => {
    _ = four_households()
    record_for("cohen", stretching(3_000))
    close_round()
    _ = treasurer().send(Server.budget.revise(1, Edit.of(budget_of(10_000), budget_of(3_400))))
    expect letter_to("cohen")[2]
      == "Round 1 closed with $3,000 pledged, so the gap is $400. The budget has been revised since that round."
    expect letter_to("cohen").has("Could you stretch to $3,400?")
    _ = treasurer().send(Server.budget.revise(1, Edit.of(budget_of(3_400), budget_of(3_000))))
    expect letter_to("dorf").last() == "Your household has no dues for 5788."
  })
}

test "a household that can't stretch isn't asked afresh after missing a round" {
  play(() => {
    _ = four_answers()
    close_round()
    mark_left("dorf", true)
    open_round()
    close_round()
    mark_left("dorf", false)
    expect letter_to("dorf")[5..] == [
      "Your household was away for round 2, so its last pledge of $500 wasn't counted.",
      recorded,
    ]
    open_round()
    expect letter_to("dorf")[5] == "$500" and not letter_to("dorf").has(slip("dorf", 3)[0])
  })
}

test "a household that missed a round isn't asked for more until it has been counted again" {
  play(() => {
    (adler, _, _) = whole_congregation()
    mark_left("cohen", true)
    open_round()
    close_round()
    mark_left("cohen", false)
    expect letter_to("cohen")[3..] == [
      "Round 3 hasn't opened yet.",
      "Your pledge",
      "Your household was away for round 2, so its last pledge of $3,000 wasn't counted.",
      recorded,
    ]

    open_round()
    expect letter_to("cohen")[5..] == [
      "$3,000",
      "for the year. It's recorded that you could stretch.",
      recorded,
      "Your pledge stands unless you change it.",
    ]
    expect ours_of(adler).suggestion?.amount == 5_500

    close_round()
    open_round()
    expect letter_to("cohen")[8] == "Could you stretch to $4,125?"
    expect letter_to("cohen")[11..] == slip("cohen", 4)
  })
}

test "a household has a letter just while none of its people can sign in, in order of name" {
  play(() => {
    _ = invited("ann")
    start_year(10_000)
    open_round()
    expect open_letters().is_visible("Every household has someone who can sign in.")
    since = checkpoint()
    rows = "Fine,,\nEisen, Ed Eisen,\nEisen, Eve Eisen, eve@example.com\nÉban,,"
    _ = treasurer().send(Server.roster.invite_all(rows))
    set_disabled("ann", true)
    expect addressees() == ["ann", "Éban", "Eisen", "Fine"]
    anonymous().send(Server.reset.set_password(mailed_code("eve", since), "a-password"))
    expect addressees() == ["ann", "Éban", "Fine"]
  })
}

const sign_in_line = "To change your pledge, one of your household's people has to sign in. The treasurer can arrange that."

test "a household that has answered for itself is told to sign in, where it would have had a slip" {
  play(() => {
    _ = five_households()
    for name in ["adler", "baum"] { set_disabled(name, true) }
    expect not letter_to("adler").has(sign_in_line)  // No round is open.
    open_round()
    expect letter_to("adler")[5..] == [
      "$1,000",
      "for the year. You said that you could stretch.",
      "Could you stretch to $1,375?",
      "That's $375 more, which is your share of the $1,500 gap. It's only a suggestion.",
      "Your pledge stands unless you change it.",
      sign_in_line,
    ]
    for name in ["baum", "dorf"] {
      expect letter_to(name).last() == "Your pledge stands unless you change it."
    }

    expect letter_to("cohen")[8] == "Could you stretch to $4,125?"
    expect letter_to("cohen")[11..] == slip("cohen", 2)
    record_for("cohen", stretching(4_125))

    close_round()
    start_next_year(5_000)
    open_round()
    expect letter_to("adler")[6..] == slip("adler", 1, year: "5789")
    record_for("adler", stretching(1_200))
  })
}

test "nobody else can open the letters" {
  play(() => {
    for other in [four_answers().0, invited("rabbi", :rabbi).0] {
      expect other.send(Server.letters.to_print()) fails e and e.kind is :forbidden
      expect other.open_tab("/pledges/letters").texts(css("h1"))
        == ["You don't have permission to do that."]
    }
  })
}

test "only the letters are printed" {
  play(() => {
    _ = four_answers()
    tab = open_letters()
    tab.set_printing(true)
    menus = ["Overview", "Sign out", "Dues We Choose", "Print", "Letters for"]
    expect menus.filter(it => tab.screen().contains(it)) == []
    expect tab.is_visible("cohen") and tab.is_visible("dorf")
  })
}
