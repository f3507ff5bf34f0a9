import calls
import test_tabs { css, open_tab }
import server/scenarios { TestClient, anonymous, checkpoint, wait }
import ./account { joined, mailed_code, signed_in }
import ./main { play }
import ./people
import ./planning
import ./reset
import ./roles { Role }

// Returns someone whom the admin has invited, and their account's id.
pub fn invited(name: Str, role: Role = :guest) -> (TestClient, Text) {
  (admin, since) = (signed_in("admin"), checkpoint())
  admin.send(Server.people.invite(name, "{name}@example.com", role))
  anonymous().send(Server.reset.set_password(mailed_code(name, since), "a-password"))
  (signed_in(name), id_of(admin, name))
}

pub fn id_of(staff: TestClient, name: Str) -> Text {
  staff.send(Server.people.find("{name}@example.com")) else panic("no such account")
}

test "an admin invites another admin, demotes them, and disables them" with scenarios, test_tabs {
  play(() => {
    (office, since) = (signed_in("admin").open_tab("/account"), checkpoint())
    office.click("People")
    office.type("Their name", "ann")
    office.type("Their email", "ann@example.com")
    office.type("Their role", "admin")
    office.click("Invite")
    anonymous().send(Server.reset.set_password(mailed_code("ann", since), "a-password"))

    ann = signed_in("ann")
    expect ann.send(Server.people.list()).size == 2
    wait(3s)
    office.click("Change ann")
    office.click("Make guest")
    expect ann.send(Server.people.list()) fails e and e.kind is :forbidden
    office.click("Change ann")
    office.click("Disable")
    expect office.is_visible("Disabled")
    expect ann.send(Server.people.list()) fails e and e.kind is :signed_out
  })
}

test "a host can't see the accounts, give a role or disable anyone" with scenarios {
  play(() => {
    ((hal, _), (_, bo_id)) = (invited("hal", :host), invited("bo"))
    expect hal.send(Server.people.list()) fails e and e.kind is :forbidden
    expect hal.send(Server.people.invite("cy", "cy@example.com", :host)) fails e
      and e.kind is :forbidden
    expect hal.send(Server.people.set_role(bo_id, :host)) fails e and e.kind is :forbidden
    expect hal.send(Server.people.set_disabled(bo_id, true)) fails e and e.kind is :forbidden
  })
}

test "an admin can disable another, even the first, but not themselves" with scenarios {
  play(() => {
    ((ann, ann_id), first) = (invited("ann", :admin), signed_in("admin"))
    ann.send(Server.people.set_disabled(id_of(ann, "admin"), true))
    expect first.send(Server.people.list()) fails e and e.kind is :signed_out
    expect ann.send(Server.people.set_disabled(ann_id, true)) fails e and e.kind is :forbidden
  })
}

test "People is never sent Zoe's address, even once she's a host" with scenarios, test_tabs {
  play(() => {
    (_, admin) = (joined("zoe"), signed_in("admin"))
    office = admin.open_tab("/people")
    expect office.is_visible("zoe") and not office.received_text().contains("zoe@")
    admin.send(Server.people.set_role(id_of(admin, "zoe"), :host))
    office.reload()
    expect not office.received_text().contains("zoe@")
    expect office.received_text().contains("admin@example.com")
  })
}

test "an admin finds an account by its whole address, in any letter case"
    with scenarios, test_tabs {
  play(() => {
    (_, namesake, admin) = (joined("zoe"), joined("other"), signed_in("admin"))
    _ = namesake.send(Server.account.rename(calls.Edit.of("other", "zoe")))
    (office, names) = (admin.open_tab("/people"), css("tbody tr > :first-child"))
    for part in ["zoe@", "zoe", "oe@example.com", "zoe@example.co"] {
      office.type("Find by whole address", part)
      office.click("Find")
      expect office.is_visible("No account has that address.") and office.count(names) == 0
    }

    office.type("Find by whole address", "Zoe@Example.com")
    office.click("Find")
    expect office.texts(names) == ["zoe"]
    office.click("Change zoe")
    office.click("Make host")
    expect [signed_in("zoe"), namesake].map(it => it.send(Server.planning.may_plan()))
      == [true, false]
    office.click("Show everyone")
    expect office.texts(names) == ["Admin", "zoe", "zoe"]
    expect not office.received_text().lower_ascii().contains("zoe@")
  })
}

test "neither a host nor a guest can look up an address" with scenarios {
  play(() => {
    for outsider in [joined("zoe"), invited("hal", :host).0] {
      expect outsider.send(Server.people.find("zoe@example.com")) fails e and e.kind is :forbidden
    }
  })
}

test "an invitation shows its address until it's accepted" with scenarios, test_tabs {
  play(() => {
    (admin, since) = (signed_in("admin"), checkpoint())
    admin.send(Server.people.invite("Kim", "kim@example.com", :guest))
    office = admin.open_tab("/people")
    expect office.is_visible("kim@example.com")
    anonymous().send(Server.reset.set_password(mailed_code("kim", since), "a-password"))

    // Asking for a new password doesn't make her an invitee again.
    anonymous().send(Server.reset.send_link("kim@example.com"))
    later = admin.open_tab("/people", browser: "another")
    expect later.is_visible("Kim") and not later.received_text().contains("kim@")
  })
}
