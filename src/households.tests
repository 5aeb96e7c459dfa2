import test_tabs { css }
import server/scenarios
import ./account { treasurer }
import ./main { play }
import ./people { invited }

with scenarios

test "the treasurer adds households, but not two of the same name" with test_tabs {
  play(() => {
    tab = treasurer().open_tab("/households")
    for name in ["Levi", "Adler", " levi "] {
      tab.type("Household name", name)
      tab.click("Add household")
    }

    expect tab.has_text(css("form"), "There's already a household called")
    expect tab.texts(css("tbody tr")) == ["Adler", "Levi"]
  })
}

test "nobody else can list households or add one" {
  play(() => {
    (other, _) = invited("ann", each(:member, :rabbi))
    expect other.send(Server.households.list()) fails e and e.kind is :forbidden
    expect other.send(Server.households.add("Levi")) fails e and e.kind is :forbidden
  })
}
