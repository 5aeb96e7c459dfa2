// The menu that goes around every screen.
import test_tabs { BrowserTab, css }
import server/scenarios
import ./helpers { invited, treasurer }
import ./main { play }
import ./roles { Role }
import ./scenes { five_households }

with scenarios, test_tabs

test "Overview leads back from the budget, and is then the current item" {
  play(() => {
    tab = five_households().0.open_tab("/")
    tab.click(css("header nav a", text: "Budget"))
    tab.click(css("header nav a", text: "Overview"))
    expect tab.texts(css("h1")) == ["Our dues for 5788"]
    expect tab.texts(css(".figure")) == ["$8,500", "$1,000"]
    expect tab.texts(css("header nav [aria-current=page]")) == ["Overview"]
  })
}

// An item that's added to the menu fails the test below until it's listed here.
table Item   | label: Str   | heading: Str          | is_for_all: Bool {
  overview   | "Overview"   | "Our dues for 5788"   | true
  budget     | "Budget"     | "The budget for 5788" | true
  pledges    | "Pledges"    | "Pledges for 5788"    | false
  households | "Households" | "Households"          | false
  people     | "People"     | "People"              | false
}

fn screens_of(role: Role) -> List<Text> {
  for_all: List<Text> = ["/", "/budget", "/account"]
  if role is not :treasurer { return for_all }
  for_all
    + ["/budget/new", "/budget/revise", "/pledges", "/pledges/letters", "/households", "/people"]
}

fn try_every_item(role: Role, press: fn(BrowserTab, Str)) {
  (adler, _, _) = five_households()
  person = match role {
    :member => adler
    :rabbi => invited("rabbi", :rabbi).0
    :treasurer => treasurer()
  }

  (tab, items) = (person.open_tab("/"), Item.all.filter(it => it.is_for_all or role is :treasurer))
  for screen in screens_of(role) {
    for item in items {
      tab.visit(screen)
      expect tab.texts(css("header nav a")) == items.map(it => Text(it.label))
      press(tab, css("header nav a", text: item.label))
      expect tab.texts(css("h1")) == [Text(item.heading)]
      expect tab.texts(css("header nav [aria-current=page]")) == [Text(item.label)]
      if item is :overview { expect tab.texts(css(".figure")).first() == "$8,500" }
    }
  }
}

test "every item leads to the screen that it names, from every screen, by mouse or by keyboard" {
  set_time_limit(3m)
  (role, by_keyboard) = (each(Role.member, Role.rabbi, Role.treasurer), each(false, true))
  play(() => {
    try_every_item(role, (tab, link) => {
      if by_keyboard { tab.press_in(link, "enter") } else { tab.click(link) }
    })
  })
}

test "every item works on a phone" {
  set_time_limit(3m)
  role = each(Role.member, Role.rabbi, Role.treasurer)
  play(() => {
    try_every_item(role, (tab, link) => {
      tab.resize(360, 740)
      expect not tab.overflows_horizontally(css("header nav"))
      tab.tap(link)
    })
  })
}
