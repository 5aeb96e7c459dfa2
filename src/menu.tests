// The menu that goes around every screen.
import test_tabs { css, role }
import server/scenarios
import ./ledger { five_households }
import ./main { play }

with scenarios, test_tabs

test "Overview leads back from the budget, and is then the current item" {
  play(() => {
    tab = five_households().0.open_tab("/")
    tab.click(css("header nav a", text: "Budget"))
    tab.click(css("header nav a", text: "Overview"))
    expect tab.texts(css("h1")) == ["Our dues for 5788"]
    expect tab.texts(css(".figure")) == ["$8,500", "$1,000"]
    expect tab.texts(css("header nav [aria-current=page]")) == ["Overview"]
  })
}
