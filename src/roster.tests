import calls { Edit }
import test_tabs { css }
import server/scenarios { checkpoint, wait }
import ./helpers { add_household, id_of_household, invited, mailed_code, mark_left, treasurer }
import ./households
import ./main { play }
import ./people
import ./roster
import ./scenes { whole_congregation }

with scenarios

test "a pasted list adds households, invites their people, and skips those who are here"
    with test_tabs {
  play(() => {
    _ = invited("ann")
    (tab, since) = (treasurer().open_tab("/households"), checkpoint())
    tab.click("Paste a list")
    rows: List<Text> = [
      "Levi\tDina\tdina@example.com",
      "",
      `"Katz, Sam", Sam, sam@example.com`,
      "levi, Ori, ori@example.com",
      "Ann, Ann, ANN@example.com",
      "Levi, Dina, dina@example.com",
    ]
    tab.type("Rows", rows.join("\n"))
    tab.click("Send invitations")
    expect tab.has_text(
      css("body"),
      "Invited 3 people in 2 households. Skipped 2 who already had an account.",
    )
    expect tab.texts(css("tbody td")).filter(it => it != "")
      == ["ann", "ann", "Katz, Sam", "Sam", "Levi", "Dina, Ori"]
    expect mailed_code("ori", since) != ""
  })
}

test "a row with no address adds its household and no person, and only once" with test_tabs {
  play(() => {
    tab = treasurer().open_tab("/households")
    for summary in [
      "Added 2 households, 1 with nobody in it, and invited 1 person.",
      "Invited 0 people in 0 households. Skipped 1 who already had an account. Skipped 2 rows whose household was already here.",
    ] {
      tab.click("Paste a list")
      tab.type("Rows", "Eisen, Ed Eisen,\nEisen, Eve Eisen, eve@example.com\nFine,,")
      tab.click("Send invitations")
      expect tab.has_text(css("body"), summary)
      expect tab.texts(css("tbody td")).filter(it => it != "")
        == ["Eisen", "Eve Eisen", "Fine", "Nobody invited yet"]
      expect treasurer().send(Server.people.list()).size == 2
    }
  })
}

test "the summary counts each kind of row, and a household that has left stays so" with test_tabs {
  play(() => {
    _ = whole_congregation()
    mark_left("baum", true)
    rows: List<Text> = [
      "Katz,Ruth,ruth@example.com",
      "katz,Dan,dan@example.com",
      "Gold,,",
      "Cohen,,",
      "cohen,,",
      "Baum,Bo,baum@example.com",
    ]
    tab = treasurer().open_tab("/households")
    tab.click("Paste a list")
    tab.type("Rows", rows.join("\n"))
    tab.click("Send invitations")
    expect tab.is_visible(
      "Added 2 households, 1 with nobody in it, and invited 2 people. Skipped 1 who already had an account. Skipped 2 rows whose household was already here."
    )
    expect tab.texts(css("tbody td:first-child"))
      == ["adler", "baum Left", "cohen", "dorf", "eisen", "Gold", "Katz"]
  })
}

test "rows with the same household make one, whichever of them have an address" {
  play(() => {
    (rows, empty_households, people) = each(
      ("Levi, Dina, dina@example.com\nlevi, Ori,", 0, 1),
      ("Levi\t\t\nLevi\tDina\tdina@example.com", 0, 1),
      ("Levi, Dina, \u{a0}\nLEVI\tOri\t", 1, 0),
      ("Levi, Tova, treasurer@example.com\nLevi,,", 1, 0),
    )
    added = treasurer().send(Server.roster.invite_all(rows))
    expect (added.households, added.empty_households, added.people, added.known_households)
      == (1, empty_households, people, 0)
  })
}

test "a row that's skipped doesn't let the next one into a household that was already here" {
  play(() => {
    _ = invited("ann")
    expect treasurer().send(Server.roster.invite_all("Ann,,\nAnn, Sam, sam@example.com")) fails e
      and e.message.starts_with("Line 2: Ann is already a household.")
  })
}

test "a stray space doesn't split a couple into two households that look the same" {
  play(() => {
    rows = "Levi family\tDina\tdina@example.com\nLevi  family\tOri\tori@example.com"
    expect treasurer().send(Server.roster.invite_all(rows)).households == 1
    expect add_household("Levi\u{a0}family") fails e
      and e.message.starts_with("There's already a household called")
  })
}

test "one bad row refuses the whole list, and says which" {
  play(() => {
    _ = invited("ann")
    (row, problem) = each(
      ("Katz, Sam", "give a household, a name and an email address."),
      ("Gold", "give a household, a name and an email address."),
      ("Gold, Gil Gold, gil@", "“gil@” isn't an email address."),
      ("Gold, , gil@example.com", "a name is blank, or over 100 characters."),
      (" , Gil,", "a name is blank, or over 100 characters."),
      ("Katz, Sam, sam", "“sam” isn't an email address."),
      (" , Sam, sam@example.com", "a name is blank, or over 100 characters."),
      (`"Katz, Sam, sam@example.com`, "a quotation mark is out of place."),
      (
        "Ann, Sam, sam@example.com",
        "Ann is already a household. Invite this person from its menu, or use another name.",
      ),
    )
    expect treasurer().send(Server.roster.invite_all("Levi, Dina, dina@example.com\n{row}")) fails e
      and e.message == "Line 2: {problem}"
    expect treasurer().send(Server.households.list()).size == 1
  })
}

test "only the treasurer can invite a list" {
  play(() => {
    (other, _) = invited("ann", each(:member, :rabbi))
    expect other.send(Server.roster.invite_all("Levi, Dina, dina@example.com")) fails e
      and e.kind is :forbidden
  })
}

test "a name can have quotation marks in it, and an address a no-break space after it" {
  (line, household, name) = each(
    ("כ\"ץ\tSam\tsam@example.com", `כ"ץ`, "Sam"),
    ("Katz\tSamuel \"Sam\" Katz\tsam@example.com", "Katz", `Samuel "Sam" Katz`),
    ("Katz\t\"Sam\" Katz\tsam@example.com", "Katz", `"Sam" Katz`),
    ("Katz\t\"Sam \"\"Jr\"\"\"\tsam@example.com", "Katz", `Sam "Jr"`),
    (`Katz, "Katz, Sam", sam@example.com`, "Katz", "Katz, Sam"),
    ("Katz, Sam, sam@example.com\u{a0}", "Katz", "Sam"),
  )
  expect parse(line)
    == [Row { line: 1, household, invitee: Invitee { name, address: "sam@example.com" } }]
}

test "a list has from 1 to 500 rows" {
  row = "Levi, Dina, dina@example.com\n"
  expect parse(row.repeat(500)).size == 500
  expect parse(row.repeat(each(0, 501))) fails e
    and e.message == "Paste from 1 to 500 rows at a time."
}

fn left_out(line: Int, household: Str) -> Text {
  "Line {line}: that address is already in use, so {household} would be left out. Leave the address blank, or use another."
}

fn household_names() -> List<Text> {
  treasurer().send(Server.households.list()).map(it => Text(it.name)).sorted()
}

test "a list is refused if an address that's in use would leave a household out" with test_tabs {
  play(() => {
    (tab, since) = (treasurer().open_tab("/households"), checkpoint())
    rows = "Katz,Ruth Katz,ruth@example.com\nGold,Mrs Gold,ruth@example.com"
    tab.click("Paste a list")
    tab.type("Rows", rows)
    tab.click("Send invitations")
    expect tab.is_visible(left_out(2, "Gold"))
    wait(1m)
    expect household_names() == [] and since.outgoing_calls("MAIL").is_empty()

    mended = "{rows}\nGold,,"
    nothing = Added {
      households: 0,
      empty_households: 0,
      people: 0,
      already_here: 0,
      known_households: 0,
    }

    expect treasurer().send(Server.roster.invite_all(mended))
      == Added { ..nothing, households: 2, empty_households: 1, people: 1, already_here: 1 }
    expect household_names() == ["Gold", "Katz"] and mailed_code("ruth", since) != ""
    expect treasurer().send(Server.roster.invite_all(mended))
      == Added { ..nothing, already_here: 2, known_households: 1 }

    expect treasurer().send(Server.roster.invite_all("Levi,Tova,treasurer@example.com")) fails e
      and e.message == left_out(1, "Levi")
  })
}

test "an old list is refused once one of its households has been renamed" {
  play(() => {
    (office, rows) = (treasurer(), "Katz,Ruth,ruth@example.com")
    _ = office.send(Server.roster.invite_all(rows))
    _ = office.send(Server.households.rename(id_of_household("Katz"), Edit.of("Katz", "Katz-Gold")))
    expect office.send(Server.roster.invite_all(rows)) fails e and e.message == left_out(1, "Katz")
  })
}

// Ann's household is already here, and so is the treasurer's address.
type Family = ann | gold | katz
type Address = treasurer | ruth | sam
data Pasted { family: Family, address: Address?, is_upper_case: Bool }

fn Pasted.text(self) -> Text {
  line: Text = "{@family.name},Someone,{@address.map(it => Text("{it.name}@example.com")) else ""}"
  if @is_upper_case { line.upper_ascii() } else { line }
}

test "a list either ends with every household in it here, or changes nothing" (rows: [Pasted; 4]) {
  play(() => {
    _ = invited("ann")
    invites = List.filled_by(rows.size, i => {
      rows[i].address is some(address)
        and address is not :treasurer
        and rows[..i].all(earlier => earlier.address != address)
    })

    var will_be_here = Set.of([Family.ann]), joins_ann = false
    for i, row in rows {
      if invites[i] or row.address is none { will_be_here.add(row.family) }
      if invites[i] and row.family is :ann { joins_ann = true }
    }

    lost = rows.find_where(row => not will_be_here.has(row.family))
    pasting = Server.roster.invite_all(rows.map(it => it.text()).join("\n"))
    reply = treasurer().post_call(pasting)
    here = household_names().map(it => it.lower_ascii())
    if reply.status() == 200 {
      expect rows.all(row => here.has(row.family.name))
      expect lost is none and not joins_ann and reply.int_at("people") == invites.count(it => it)
    } else {
      expect here == ["ann"] and treasurer().send(Server.people.list()).size == 2
      expect joins_ann
        or (lost is some(i) and reply.contains(left_out(i + 1, rows[i].text().cut(',').0)))
    }
  })
}
