import test_tabs { css }
import server/scenarios
import ./fixtures { asok, nana, set_up_line }
import ./main { play }

test "a footpath is added, replaced from its other end, and removed" with scenarios, test_tabs {
  play(() => {
    tab = set_up_line().open_tab("/piers")
    for (from, to, minutes) in [("Nana", "Asok", "12"), ("Asok", "Nana", "14")] {
      tab.click("Add a footpath")
      tab.type("Between", from)
      tab.type("And", to)
      tab.type("Minutes on foot", minutes)
      tab.click("Save")
      expect tab.texts(css(".footpaths strong")) == ["{from} – {to}"]
      expect tab.texts(css(".footpaths small")) == ["{minutes} min on foot"]
    }

    tab.click("Remove the footpath Asok – Nana")
    tab.click("Remove")
    expect tab.count(css(".footpaths li")) == 0
  })
}

test "a footpath joins two different piers of the line" with scenarios {
  play(() => {
    dispatcher = set_up_line()
    expect dispatcher.send(Server.footpaths.set(nana, nana, 5)) fails e
      and e.message == "Choose two different piers."
    expect dispatcher.send(Server.footpaths.set(asok, 99, 5)) fails e
      and e.message == "That pier is no longer on the line."
  })
}
