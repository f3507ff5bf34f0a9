import test_tabs { open_tab }
import server/scenarios { anonymous }
import ./account { join_by_form }
import ./main { play }

test "a visitor has to join before they see the evenings" with scenarios, test_tabs {
  play(() => {
    expect anonymous().send(Server.evenings.list()) fails e and e.kind is :signed_out
    tab = open_tab("/")
    join_by_form(tab, "ann")
    expect tab.is_visible("No evenings are planned yet.")
  })
}
