import test_tabs { css }
import server/scenarios
import ./account { joined, signed_in }
import ./fixtures { remove_pier }
import ./main { play }
import ./piers { PierDetails }

test "a dispatcher can load the sample, but only on an empty line" with scenarios, test_tabs {
  play(() => {
    (admin, ann) = (signed_in("admin"), joined("ann"))
    expect ann.send(Server.sample.load()) fails e and e.kind is :forbidden

    tab = admin.open_tab("/")
    tab.click("Load a sample line")
    expect tab.address() == "/notices"
    expect tab.count(css("#current .notice")) == 3 and tab.count(css(".piers li")) == 14
    expect admin.send(Server.sample.load()) fails e
      and e.message.contains("before any pier is entered")
  })
}

test "the sample isn't loaded on a line whose piers have all been removed" with scenarios {
  play(() => {
    admin = signed_in("admin")
    admin.send(Server.piers.add(PierDetails { name: "Asok", mark: 10 }))
    remove_pier(admin, 1)
    expect not admin.send(Server.sample.can_load())
    expect admin.send(Server.sample.load()) fails e
      and e.message.contains("before any pier is entered")
  })
}
