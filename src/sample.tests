import test_tabs { css }
import server/scenarios
import ../share/notice { closed }
import ./account { joined, signed_in }
import ./fixtures { figures, numbers_blamed, posted, remove_pier, times }
import ./main { play }
import ./piers { PierDetails }

test "a dispatcher can load the sample, but only on an empty line" with scenarios, test_tabs {
  play(() => {
    (admin, ann) = (signed_in("admin"), joined("ann"))
    expect ann.send(Server.sample.load()) fails e and e.kind is :forbidden

    tab = admin.open_tab("/")
    tab.click("Load a sample line")
    expect tab.address() == "/notices"
    expect tab.count(css("#current .notice")) == 3 and tab.count(css(".piers li")) == 14
    expect admin.send(Server.sample.load()) fails e
      and e.message.contains("before any pier is entered")
  })
}

test "the sample isn't loaded on a line whose piers have all been removed" with scenarios {
  play(() => {
    admin = signed_in("admin")
    admin.send(Server.piers.add(PierDetails { name: "Asok", mark: 10 }))
    remove_pier(admin, 1)
    expect not admin.send(Server.sample.can_load())
    expect admin.send(Server.sample.load()) fails e
      and e.message.contains("before any pier is entered")
  })
}

test "README.md's example shows what it says, and the sample's notices are 1 to 3"
    with scenarios, test_tabs {
  play(() => {
    admin = signed_in("admin")
    tab = admin.open_tab("/")
    for button in ["Load a sample line", "Khlong Notices", "Add a journey"] { tab.click(button) }
    tab.type("Name", "To work")
    tab.type("From", "Bang Kapi")
    tab.type("To", "Asok")
    tab.type("I reach the pier at", "07:30")
    for button in ["Sat", "Sun", "Save"] { tab.click(button) }

    tab.click(css(".day strong", text: "2"))
    expect figures(tab) == "10 min later than usual | Boat 63 | 07:34 | 08:22 | usually 08:12"
    expect tab.texts(css(".columns .steps li > *")).join(" | ")
      == "07:34 | Board Boat 63 at Bang Kapi | 08:17 | Get off at Prasanmit | "
        + "08:22 | Reach Asok after 5 min on foot"
    expect numbers_blamed(admin) == [1, 2]
    expect times(admin, day: 5) == "07:34 08:15" and numbers_blamed(admin, day: 5) == [1]

    tab.click(css(".day strong", text: "6"))
    expect figures(tab) == "As usual | Boat 63 | 07:34 | 08:12"
    expect posted(admin, closed(1)) == 4
  })
}
