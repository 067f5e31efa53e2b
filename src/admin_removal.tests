// What becomes of the waiting invitations when an admin is disabled or demoted.
import server/scenarios { TestClient, anonymous, checkpoint }
import ./account { mailed_code, signed_in }
import ./main { play }
import ./people { id_of, invited }
import ./reset
import ./roles { Role }

// Returns the code in their link.
fn link_for(staff: TestClient, name: Str, role: Role) -> Text {
  since = checkpoint()
  staff.send(Server.people.invite(name, "{name}@example.com", role))
  mailed_code(name, since)
}

fn accepts(link: Str) -> Bool {
  anonymous().post_call(Server.reset.set_password(link, "a-password")).status() == 200
}

// Each name and role that People lists, with a "?" for those who haven't accepted.
fn listed(staff: TestClient) -> Text {
  staff.send(Server.people.list())
    .map(it => "{it.name} {it.role.name}{if it.is_invited { "?" } else { "" }}")
    .sorted()
    .join(", ")
}

// Returns the first admin, the second one's id, and the links of p, q, r and s.
fn four_waiting() -> (TestClient, Text, List<Text>) {
  (first, (second, second_id)) = (signed_in("admin"), invited("bo", :admin))
  links: List<Text> = [
    link_for(second, "p", :admin),
    link_for(second, "q", :rider),
    link_for(first, "r", :dispatcher),
    link_for(first, "s", :rider),
  ]
  second.send(Server.people.set_role(id_of(second, "q"), :dispatcher))
  (first, second_id, links)
}

test "removing an admin deletes the invitations to be a dispatcher or an admin" with scenarios {
  role = each(Role.admin, :dispatcher, :rider)
  play(() => {
    (first, second_id, links) = four_waiting()
    if role is :admin {
      for is_disabled in [true, false] {
        first.send(Server.people.set_disabled(second_id, is_disabled))
      }
    } else {
      first.send(Server.people.set_role(second_id, role))
    }

    expect links.map(accepts) == [false, false, false, true]
    expect listed(first) == "Admin admin, bo {role.name}, s rider"

    new_link = link_for(first, "r", :dispatcher)
    expect not accepts(links[2]) and accepts(new_link)
  })
}

test "changing anyone else deletes no invitation, and those who have accepted stay" with scenarios {
  play(() => {
    (first, second_id, links) = four_waiting()
    for (_, id) in [invited("cy"), invited("dao", :dispatcher)] {
      first.send(Server.people.set_disabled(id, true))
    }

    first.send(Server.people.set_role(id_of(first, "p"), :dispatcher))
    expect links.all(accepts)
    first.send(Server.people.set_disabled(second_id, true))
    expect listed(first)
      == "Admin admin, bo admin, cy rider, dao dispatcher, "
        + "p dispatcher, q dispatcher, r dispatcher, s rider"
  })
}
