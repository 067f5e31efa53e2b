// What becomes of the waiting invitations when an admin is disabled or demoted.
import tasks
import test_tabs { css }
import server/scenarios { TestClient }
import ./account { signed_in }
import ./main { play }
import ./people { accepts, id_of, invited, link_for, listed }
import ./roles { Role }

// Returns the first admin, the second one's id, and the links of p, q, r and s.
fn four_waiting() -> (TestClient, Text, List<Text>) {
  (first, (second, second_id)) = (signed_in("admin"), invited("bo", :admin))
  links: List<Text> = [
    link_for(second, "p", :admin),
    link_for(second, "q", :rider),
    link_for(first, "r", :dispatcher),
    link_for(first, "s", :rider),
  ]
  second.send(Server.people.set_role(id_of(second, "q"), :dispatcher))
  (first, second_id, links)
}

test "removing an admin deletes the invitations to be a dispatcher or an admin" with scenarios {
  role = each(Role.admin, :dispatcher, :rider)
  play(() => {
    (first, second_id, links) = four_waiting()
    if role is :admin {
      for is_disabled in [true, false] {
        first.send(Server.people.set_disabled(second_id, is_disabled))
      }
    } else {
      first.send(Server.people.set_role(second_id, role))
    }

    expect links.map(accepts) == [false, false, false, true]
    expect listed(first) == "Admin admin, bo {role.name}, s rider"

    new_link = link_for(first, "r", :dispatcher)
    expect not accepts(links[2]) and accepts(new_link)
  })
}

test "changing anyone else deletes no invitation, and those who have accepted stay" with scenarios {
  play(() => {
    (first, second_id, links) = four_waiting()
    for (_, id) in [invited("cy"), invited("dao", :dispatcher)] {
      first.send(Server.people.set_disabled(id, true))
    }

    first.send(Server.people.set_role(id_of(first, "p"), :dispatcher))
    expect links.all(accepts)
    first.send(Server.people.set_disabled(second_id, true))
    expect listed(first)
      == "Admin admin, bo admin, cy rider, dao dispatcher, "
        + "p dispatcher, q dispatcher, r dispatcher, s rider"
  })
}

test "People warns an admin, and then drops the deleted invitations" with scenarios, test_tabs {
  button = each("Disable bo@example.com", "Make bo@example.com rider")
  play(() => {
    tab = four_waiting().0.open_tab("/people")
    expect tab.texts(css(".alert")) == [
      "Disabling or demoting an admin also deletes every unaccepted invitation to be a dispatcher "
        + "or an admin, whoever sent it. Riders' invitations stay.",
    ]
    tab.click(button)
    expect ["p", "q", "r", "s"].filter(it => tab.has_text(css(".list"), "({it}@example.com)"))
      == ["s"]
    expect invited("dao", :dispatcher).0.open_tab("/people").count(css(".alert")) == 0
  })
}

// ## Every kind of change, to every kind of person

// `link` is none once it's been used or has stopped working.
data Someone { name: Text, role: Role, has_accepted: Bool, link: Text? }

type Change = set_disabled(Bool) | set_role(Role)

// Those who accept come first, so that disabling one of them deletes no invitation.
fn one_of_each_kind(admin: TestClient) -> List<Someone> {
  var everyone = List<Someone>()
  for (has_accepted, is_disabled) in [(true, false), (true, true), (false, false), (false, true)] {
    for role in Role.all {
      name = "p{everyone.size}"
      link = link_for(admin, name, role)
      if has_accepted { expect accepts(link) }
      if is_disabled {
        admin.send(Server.people.set_disabled(id_of(admin, name), true))
      }

      is_usable = not has_accepted and not is_disabled
      everyone.push(Someone { name, role, has_accepted, link: if is_usable { link } else { none } })
    }
  }

  everyone
}

test "an invitation is lost just if it's for staff and an admin has been removed" with scenarios {
  set_time_limit(2m)
  index = each(0..12)
  change = each(
    Change.set_disabled(true),
    :set_disabled(false),
    :set_role(:rider),
    :set_role(:dispatcher),
    :set_role(:admin),
  )
  play(() => {
    admin = signed_in("admin")
    var everyone = one_of_each_kind(admin)
    (was, id) = (copy everyone[index], id_of(admin, everyone[index].name))
    match change {
      :set_disabled(is_disabled) => {
        admin.send(Server.people.set_disabled(id, is_disabled))
        if is_disabled { everyone[index].link = none }
      }
      :set_role(role) => {
        admin.send(Server.people.set_role(id, role))
        everyone[index].role = role
      }
    }

    is_admin_removed = was.has_accepted
      and was.role is :admin
      and change is :set_disabled(true) | :set_role(:rider) | :set_role(:dispatcher)
    people = admin.send(Server.people.list())
    for someone in everyone {
      stays = someone.has_accepted or someone.role is :rider or not is_admin_removed
      expect people.filter(it => it.name == someone.name).map(it => it.role)
        == if stays { [someone.role] } else { [] }
      if someone.link is some(link) { expect accepts(link) == stays }
    }
  })
}

test "an admin who invites someone just as they're removed leaves no invitation" with scenarios {
  disables = each(true, false)
  play(() => {
    (first, (second, id)) = (signed_in("admin"), invited("bo", :admin))
    simulate(only: [], () => {
      statuses = tasks.map_index(2, i => match i {
        0 if disables => first.post_call(Server.people.set_disabled(id, true)).status()
        0 => first.post_call(Server.people.set_role(id, :dispatcher)).status()
        else => second.post_call(Server.people.invite("p", "p@example.com", :admin)).status()
      })

      expect statuses[0] == 200
      expect listed(first) == "Admin admin, bo {if disables { "admin" } else { "dispatcher" }}"
    })
  })
}
