import test_tabs { open_tab }
import server/scenarios { TestClient, anonymous, checkpoint, stored_rows }
import ./account { joined, mailed_code, signed_in }
import ./main { play }
import ./people
import ./reset
import ./roles { Role }

// Returns someone whom the admin has invited, and their account's id.
pub fn invited(name: Str, role: Role = :trainee) -> (TestClient, Text) {
  (admin, since) = (signed_in("admin"), checkpoint())
  admin.send(Server.people.invite(name, "{name}@example.com", role))
  anonymous().send(Server.reset.set_password(mailed_code(name, since), "a-password"))
  (signed_in(name), id_of(admin, name))
}

pub fn id_of(staff: TestClient, name: Str) -> Text {
  everyone = staff.send(Server.people.list())
  copy (everyone.first_where(it => it.email == "{name}@example.com") else panic("not listed")).id
}

test "an admin invites someone as a forester, demotes them, and disables them"
    with scenarios, test_tabs {
  play(() => {
    (office, since) = (signed_in("admin").open_tab("/account"), checkpoint())
    office.click("Account menu")
    office.click("People")
    office.type("Their name", "ann")
    office.type("Their email", "ann@example.com")
    office.type("Their role", "forester")
    office.click("Invite")
    anonymous().send(Server.reset.set_password(mailed_code("ann", since), "a-password"))

    ann = signed_in("ann")
    expect ann.send(Server.people.list()).size == 2
    office.click("Make ann@example.com trainee")
    expect ann.send(Server.people.list()) fails e and e.kind is :forbidden
    office.click("Disable ann@example.com")
    expect ann.send(Server.people.list()) fails e and e.kind is :signed_out
  })
}

test "a forester can't give a role, or change their equals or an admin" with scenarios {
  play(() => {
    ((ann, _), _) = (invited("ann", :forester), invited("bo", :forester))
    inviting = Server.people.invite("cy", "cy@example.com", :forester)
    expect ann.send(inviting) fails e and e.kind is :forbidden
    for person in ann.send(Server.people.list()) {
      expect ann.send(Server.people.set_disabled(person.id, true)) fails e and e.kind is :forbidden
    }
  })
}

test "an admin can disable another, even the first, but not themselves" with scenarios {
  play(() => {
    ((ann, ann_id), first) = (invited("ann", :admin), signed_in("admin"))
    ann.send(Server.people.set_disabled(id_of(ann, "admin"), true))
    expect first.send(Server.people.list()) fails e and e.kind is :signed_out
    expect ann.send(Server.people.set_disabled(ann_id, true)) fails e and e.kind is :forbidden
  })
}

test "a forester withdraws an invitation, which ends its link and frees its address"
    with scenarios, test_tabs {
  play(() => {
    ((fran, _), since) = (invited("fran", :forester), checkpoint())
    fran.send(Server.people.invite("ann", "ann@example.com", :trainee))
    link = mailed_code("ann", since)
    expect stored_rows("names").size == 3

    office = fran.open_tab("/people")
    office.click("Delete ann@example.com")
    expect not office.screen().contains("ann@example.com")
    expect fran.send(Server.people.list()).size == 2 and stored_rows("names").size == 2
    expect anonymous().send(Server.reset.set_password(link, "a-password")) fails e
      and e.kind is :invalid
    expect joined("ann").send(Server.account.my_name()) == "ann"
  })
}

test "an invitation can't be withdrawn once it's accepted, or by a trainee, or by a forester's equal"
    with scenarios {
  play(() => {
    ((fran, _), (ann, ann_id)) = (invited("fran", :forester), invited("ann"))
    admin = signed_in("admin")
    admin.send(Server.people.invite("gus", "gus@example.com", :forester))
    admin.send(Server.people.invite("bo", "bo@example.com", :trainee))
    everyone = admin.send(Server.people.list())

    expect admin.send(Server.people.withdraw(ann_id)) fails e and e.kind is :invalid
    expect fran.send(Server.people.withdraw(id_of(admin, "gus"))) fails e and e.kind is :forbidden
    expect ann.send(Server.people.withdraw(id_of(admin, "bo"))) fails e and e.kind is :forbidden
    expect admin.send(Server.people.list()) == everyone
  })
}
