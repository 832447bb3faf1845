import test_tabs
import server/scenarios { anonymous }
import ./account { signed_in }
import ./main { play }
import ./people { invited }

with scenarios

test "staff begin with no rooms, and nobody else may list them" with test_tabs {
  play(() => {
    expect signed_in("admin").open_tab("/").is_visible("Nobody is checked in yet.")
    expect invited("ann").0.send(Server.rooms.list()) fails e and e.kind is :forbidden
    expect anonymous().send(Server.rooms.list()) fails e and e.kind is :signed_out
  })
}
