import test_tabs { css }
import server/scenarios
import ./account { joined, signed_in }
import ./main { play }

test "a dispatcher can load the sample, but only on an empty line" with scenarios, test_tabs {
  play(() => {
    (admin, ann) = (signed_in("admin"), joined("ann"))
    expect ann.send(Server.sample.load()) fails e and e.kind is :forbidden

    tab = admin.open_tab("/")
    tab.click("Load a sample line")
    expect tab.address() == "/notices"
    expect tab.count(css("#current .notice")) == 3 and tab.count(css(".piers li")) == 14
    expect admin.send(Server.sample.load()) fails e
      and e.message.contains("before any pier is entered")
  })
}
