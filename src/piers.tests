import test_tabs { css }
import server/scenarios { anonymous }
import ./account { joined, signed_in }
import ./fixtures { asok, nana, pier_c, pratunam, set_up_lettered_line, set_up_line, thong_lo }
import ./footpaths
import ./main { play }

test "piers are listed in the line's order, however they were entered" with scenarios, test_tabs {
  play(() => {
    tab = signed_in("admin").open_tab("/piers")
    expect tab.is_visible("The line has no piers yet.")
    for (name, mark) in [("Asok", "10"), ("Pratunam", "0"), ("Bobae", "-9"), ("Nana", "4")] {
      tab.click("Add a pier")
      tab.type("Name", name)
      tab.type("Minutes from the start of the line", mark)
      tab.click("Save")
    }

    expect tab.texts(css(".piers strong")) == ["Bobae", "Pratunam", "Nana", "Asok"]
    expect tab.texts(css(".piers .mark")) == ["-9 min", "0 min", "4 min", "10 min"]
  })
}

test "no two piers share a name or a place" with scenarios {
  play(() => {
    admin = signed_in("admin")
    admin.send(Server.piers.add(PierDetails { name: "Asok", mark: 10 }))
    expect admin.send(Server.piers.add(PierDetails { name: " ASOK", mark: 12 })) fails e
      and e.message == "The line already has a pier with that name."
    expect admin.send(Server.piers.add(PierDetails { name: "Nana", mark: 10 })) fails e
      and e.message == "Asok is already at minute 10."
  })
}

test "a pier can't be edited to take another's name or place, but can keep its own" with scenarios {
  play(() => {
    (dispatcher, was) = (set_up_lettered_line(), PierDetails { name: "C", mark: 20 })
    for (details, message) in [
      (PierDetails { ..was, name: "b" }, "The line already has a pier with that name."),
      (PierDetails { ..was, mark: 10 }, "B is already at minute 10."),
    ] {
      editing = Server.piers.update(pier_c, Edit.of(was, details))
      expect dispatcher.send(editing) fails e and e.message == message
    }

    _ = dispatcher.send(Server.piers.update(pier_c, Edit.of(was, PierDetails { ..was, name: "c" })))
    expect dispatcher.send(Server.piers.whole_line()).name_of(pier_c) == "c"
  })
}

test "a rider can't add a pier, and a visitor can't see any" with scenarios {
  play(() => {
    adding = Server.piers.add(PierDetails { name: "Asok", mark: 10 })
    expect joined("ann").send(adding) fails e and e.kind is :forbidden
    expect anonymous().send(Server.piers.whole_line()) fails e and e.kind is :signed_out
  })
}

test "a pier is renamed and moved, and then removed with its footpaths" with scenarios, test_tabs {
  play(() => {
    dispatcher = set_up_line()
    for (from, to) in [(pratunam, nana), (nana, asok), (asok, thong_lo)] {
      dispatcher.send(Server.footpaths.set(from, to, 10))
    }

    tab = dispatcher.open_tab("/piers")
    tab.click("Edit Nana")
    tab.type("Name", "Prasanmit")
    tab.type("Minutes from the start of the line", "13")
    tab.click("Save")
    expect tab.texts(css(".piers strong")) == ["Pratunam", "Asok", "Prasanmit", "Thong Lo"]

    tab.click("Remove Prasanmit")
    tab.click("Remove")
    expect tab.texts(css(".piers strong")) == ["Pratunam", "Asok", "Thong Lo"]
    expect tab.texts(css(".footpaths strong")) == ["Asok – Thong Lo"]
  })
}

test "a screen that's out of date can't overwrite or remove a pier" with scenarios {
  play(() => {
    dispatcher = set_up_line()
    shown = PierDetails { name: "Nana", mark: 4 }
    _ = dispatcher.send(Server.piers.update(nana, Edit.of(shown, PierDetails { ..shown, mark: 5 })))
    renaming = Edit.of(shown, PierDetails { ..shown, name: "Nana Nua" })
    expect dispatcher.send(Server.piers.update(nana, renaming)) fails e
      and e.code == "changed_elsewhere"
    expect dispatcher.send(Server.piers.remove(nana, Seen.of(shown))) fails e
      and e.code == "changed_elsewhere"
  })
}
