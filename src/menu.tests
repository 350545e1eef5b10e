import test_tabs
import server/scenarios
import ./account { signed_in }
import ./main { play }
import ./people { invited }

test "the menu starts empty, and a host can't see it" with scenarios, test_tabs {
  play(() => {
    expect signed_in("owner").open_tab("/").is_visible("There are no gestures on the menu yet.")
    expect invited("hugo").0.send(Server.menu.list()) fails e and e.kind is :forbidden
  })
}
