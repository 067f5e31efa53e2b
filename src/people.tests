import test_tabs
import server/scenarios { TestClient, anonymous, checkpoint }
import ./account { mailed_code, signed_in }
import ./main { play }
import ./people
import ./reset
import ./roles { Role }

// Returns someone whom the admin has invited, and their account's id.
pub fn invited(name: Str, role: Role = :rider) -> (TestClient, Text) {
  admin = signed_in("admin")
  expect accepts(link_for(admin, name, role))
  (signed_in(name), id_of(admin, name))
}

// Invites someone, and returns the code in their link.
pub fn link_for(staff: TestClient, name: Str, role: Role) -> Text {
  since = checkpoint()
  staff.send(Server.people.invite(name, "{name}@example.com", role))
  mailed_code(name, since)
}

pub fn accepts(link: Str) -> Bool {
  anonymous().post_call(Server.reset.set_password(link, "a-password")).status() == 200
}

// Each name and role that People lists, with a "?" for those who haven't accepted.
pub fn listed(staff: TestClient) -> Text {
  staff.send(Server.people.list())
    .map(it => "{it.name} {it.role.name}{if it.is_invited { "?" } else { "" }}")
    .sorted()
    .join(", ")
}

pub fn id_of(staff: TestClient, name: Str) -> Text {
  everyone = staff.send(Server.people.list())
  copy (everyone.first_where(it => it.email == "{name}@example.com") else panic("not listed")).id
}

test "an admin invites a dispatcher, demotes them, and disables them" with scenarios, test_tabs {
  play(() => {
    (office, since) = (signed_in("admin").open_tab("/account"), checkpoint())
    office.click("People")
    office.type("Their name", "ann")
    office.type("Their email", "ann@example.com")
    office.type("Their role", "dispatcher")
    office.click("Invite")
    expect accepts(mailed_code("ann", since))

    ann = signed_in("ann")
    expect ann.send(Server.people.list()).size == 2
    office.click("Make ann@example.com rider")
    expect ann.send(Server.people.list()) fails e and e.kind is :forbidden
    office.click("Disable ann@example.com")
    expect ann.send(Server.people.list()) fails e and e.kind is :signed_out
  })
}

test "a dispatcher can't give a role, or change their equals or an admin" with scenarios {
  play(() => {
    ((ann, _), _) = (invited("ann", :dispatcher), invited("bo", :dispatcher))
    inviting = Server.people.invite("cy", "cy@example.com", :dispatcher)
    expect ann.send(inviting) fails e and e.kind is :forbidden
    for person in ann.send(Server.people.list()) {
      expect ann.send(Server.people.set_disabled(person.id, true)) fails e and e.kind is :forbidden
    }
  })
}

test "a dispatcher can delete a rider's invitation, which ends its link and frees its address"
    with scenarios {
  play(() => {
    (admin, (dao, dao_id)) = (signed_in("admin"), invited("dao", :dispatcher))
    links: List<Text> = [
      link_for(admin, "r", :dispatcher),
      link_for(admin, "s", :rider),
      link_for(admin, "t", :rider),
    ]
    dao.send(Server.people.withdraw(id_of(dao, "s")))
    expect dao.send(Server.people.withdraw(id_of(dao, "r"))) fails e and e.kind is :forbidden
    expect admin.send(Server.people.withdraw(dao_id)) fails e and e.code == "in_use"
    expect listed(admin) == "Admin admin, dao dispatcher, r dispatcher?, t rider?"
    expect links.map(accepts) == [true, false, true]

    expect accepts(link_for(admin, "s", :rider))
    expect signed_in("s").send(Server.account.my_name()) == "s"
  })
}

test "an admin can disable another, even the first, but not themselves" with scenarios {
  play(() => {
    ((ann, ann_id), first) = (invited("ann", :admin), signed_in("admin"))
    ann.send(Server.people.set_disabled(id_of(ann, "admin"), true))
    expect first.send(Server.people.list()) fails e and e.kind is :signed_out
    expect ann.send(Server.people.set_disabled(ann_id, true)) fails e and e.kind is :forbidden
  })
}
