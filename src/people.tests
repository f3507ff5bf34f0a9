import calls
import tasks
import test_tabs { css, open_tab }
import server/scenarios { TestClient, anonymous, checkpoint, kill, run_command, start, wait }
import ./account { joined, mailed_code, signed_in }
import ./chats
import ./door
import ./helpers { ann_with_bo, entry_for, planned, refusal }
import ./main { play }
import ./matches { Match }
import ./people
import ./planning
import ./reset
import ./roles { Role }
import ./rounds { Seating }
import ./rows { Contact }
import ./tickets

// Returns someone whom the admin has invited, and their account's id.
pub fn invited(name: Str, role: Role = :guest) -> (TestClient, Text) {
  (admin, since) = (signed_in("admin"), checkpoint())
  admin.send(Server.people.invite(name, "{name}@example.com", role))
  anonymous().send(Server.reset.set_password(mailed_code(name, since), "a-password"))
  (signed_in(name), account_id(admin, name))
}

// This reads the whole list, since that's where two_worlds finds the ids to try.
pub fn account_id(staff: TestClient, name: Str) -> Text {
  everyone = staff.send(Server.people.list())
  everyone.first_where(it => it.name.lower_ascii() == name)?.id else panic("not listed")
}

test "an admin invites another admin, demotes them, and disables them" with scenarios, test_tabs {
  play(() => {
    (office, since) = (signed_in("admin").open_tab("/account"), checkpoint())
    office.click("People")
    office.type("Their name", "ann")
    office.type("Their email", "ann@example.com")
    office.type("Their role", "admin")
    office.click("Invite")
    anonymous().send(Server.reset.set_password(mailed_code("ann", since), "a-password"))

    ann = signed_in("ann")
    expect ann.send(Server.people.list()).size == 2
    wait(3s)
    office.click("Change ann")
    office.click("Make guest")
    expect ann.send(Server.people.list()) fails e and e.kind is :forbidden
    office.click("Change ann")
    office.click("Disable")
    expect office.is_visible("Disabled")
    expect ann.send(Server.people.list()) fails e and e.kind is :signed_out
  })
}

test "a host can't see the accounts, give a role or disable anyone" with scenarios {
  play(() => {
    ((hal, _), (_, bo_id)) = (invited("hal", :host), invited("bo"))
    expect hal.send(Server.people.list()) fails e and e.kind is :forbidden
    expect hal.send(Server.people.invite("cy", "cy@example.com", :host)) fails e
      and e.kind is :forbidden
    expect hal.send(Server.people.set_role(bo_id, :host)) fails e and e.kind is :forbidden
    expect hal.send(Server.people.set_disabled(bo_id, true)) fails e and e.kind is :forbidden
  })
}

test "an admin can disable another, even the first, but not themselves" with scenarios {
  play(() => {
    ((ann, ann_id), first) = (invited("ann", :admin), signed_in("admin"))
    ann.send(Server.people.set_disabled(account_id(ann, "admin"), true))
    expect first.send(Server.people.list()) fails e and e.kind is :signed_out
    expect ann.send(Server.people.set_disabled(ann_id, true)) fails e and e.kind is :forbidden
  })
}

test "People is never sent Zoe's address, even once she's a host" with scenarios, test_tabs {
  play(() => {
    (_, admin) = (joined("zoe"), signed_in("admin"))
    office = admin.open_tab("/people")
    expect office.is_visible("zoe") and not office.received_text().contains("zoe@")
    admin.send(Server.people.set_role(account_id(admin, "zoe"), :host))
    office.reload()
    expect not office.received_text().contains("zoe@")
    expect office.received_text().contains("admin@example.com")
  })
}

test "an admin finds an account by its whole address, in any letter case"
    with scenarios, test_tabs {
  play(() => {
    (_, namesake, admin) = (joined("zoe"), joined("other"), signed_in("admin"))
    _ = namesake.send(Server.account.rename(calls.Edit.of("other", "zoe")))
    (office, names) = (admin.open_tab("/people"), css("tbody tr > :first-child"))
    for part in ["zoe@", "zoe", "oe@example.com", "zoe@example.co"] {
      office.type("Find by whole address", part)
      office.click("Find")
      expect office.is_visible("No account has that address.") and office.count(names) == 0
    }

    office.type("Find by whole address", "Zoe@Example.com")
    office.click("Find")
    expect office.texts(names) == ["zoe"]
    office.click("Change zoe")
    office.click("Make host")
    expect [signed_in("zoe"), namesake].map(it => it.send(Server.planning.may_plan()))
      == [true, false]
    office.click("Show everyone")
    expect office.texts(names) == ["Admin", "zoe", "zoe"]
    expect not office.received_text().lower_ascii().contains("zoe@")
  })
}

test "neither a host nor a guest can look up an address" with scenarios {
  play(() => {
    for outsider in [joined("zoe"), invited("hal", :host).0] {
      expect outsider.send(Server.people.find("zoe@example.com")) fails e and e.kind is :forbidden
    }
  })
}

test "an invitation shows its address until it's accepted" with scenarios, test_tabs {
  play(() => {
    (admin, since) = (signed_in("admin"), checkpoint())
    admin.send(Server.people.invite("Kim", "kim@example.com", :guest))
    office = admin.open_tab("/people")
    expect office.is_visible("kim@example.com")
    anonymous().send(Server.reset.set_password(mailed_code("kim", since), "a-password"))

    // Asking for a new password doesn't make her an invitee again.
    anonymous().send(Server.reset.send_link("kim@example.com"))
    later = admin.open_tab("/people", browser: "another")
    expect later.is_visible("Kim") and not later.received_text().contains("kim@")
  })
}

// ## A disabled guest

test "Bo gets no table while he's disabled, and his match doesn't see his number"
    with scenarios, test_tabs {
  play(() => {
    (party, admin) = (planned(), signed_in("admin"))
    (ann, bo, _) = (party.arrived("ann"), party.arrived("bo"), party.next_round())
    for guest in [copy ann, copy bo] { guest.send(party.tick(1, :romance)) }
    with_phone = calls.Edit.of(entry_for("bo").contact, Contact { phone: "555 0100" })
    _ = bo.send(Server.tickets.change_contact(party.id, with_phone))

    (desk, bo_id) = (party.open_desk(), party.id_of("bo"))
    admin.send(Server.people.set_disabled(bo_id, true))
    wait(3s)
    expect desk.texts(css("td .status")) == ["Here", "Left"]
    desk.click("Check in bo")
    expect desk.has_text(css("body"), "bo's account is disabled, so they can't be checked in.")
    _ = party.arrived("cy")
    round = party.next_round()
    expect round.tables == [Seating { table_number: 1, first: "ann", second: "cy" }]
    expect round.sitting_out.is_empty()

    party.end()
    phone = party.open_phone(ann)
    expect ann.send(Server.chats.mine(party.id))[0].matched
      == Match { interest: :romance, contact: Contact {} }
    expect phone.is_visible("bo hasn't shared any contact details.")
    admin.send(Server.people.set_disabled(bo_id, false))
    wait(3s)
    expect phone.is_visible("555 0100")
  })
}

test "disabling checks a guest out of each evening that isn't over, and enabling checks nobody in"
    with scenarios {
  play(() => {
    (ended, admin, ann, bo) = (planned(), signed_in("admin"), joined("ann"), joined("bo"))
    (canceled, upcoming, live, closing) =
      (ended.sequel(), ended.sequel(), ended.sequel(), ended.sequel())
    parties = [copy ended, copy canceled, upcoming, copy live, copy closing]
    for party in parties {
      party.admit(ann, "ann")
      party.admit(bo, "bo")
    }

    _ = (ended.next_round(), live.next_round(), closing.next_round())
    for guest in [copy ann, bo] { guest.send(ended.tick(1, :both)) }
    ended.end()
    canceled.host.send(Server.planning.cancel(canceled.id))
    closing.make_last_call()

    for is_disabled in [true, true, false] {
      admin.send(Server.people.set_disabled(account_id(admin, "bo"), is_disabled))
      lists = parties.map(party => party.host.send(Server.door.guests(party.id)))
      expect lists.all(guests => guests[0].presence is :here)
      expect lists.map(guests => guests[1].presence) == [:here, :here, :expected, :left, :left]
      expect ann.send(Server.chats.mine(ended.id))[0].matched?.contact
        == if is_disabled { Contact {} } else { entry_for("bo").contact }
    }
  })
}

test "a check-in that races the disabling never leaves the guest checked in" with scenarios {
  play(() => {
    party = planned()
    (_, bo_id) = (party.signed_up("bo"), party.id_of("bo"))
    racers = [
      (signed_in("admin"), Server.people.set_disabled(bo_id, true)),
      (copy party.host, Server.door.check_in(party.id, bo_id)),
    ]
    simulate(only: [], () => {
      replies = tasks.map_index(2, i => racers[i].0.post_call(racers[i].1))
      expect replies[0].status() == 200
      expect replies[1].status() == 200 or replies[1].contains("account is disabled")
      expect party.host.send(Server.door.guests(party.id))[0].presence is :expected
    })
  })
}

test "a guest whom an earlier release disabled is shut out when this one starts" with scenarios {
  play(() => {
    (party, ann, bo) = ann_with_bo()
    for guest in [copy ann, bo] { guest.send(party.tick(1, :both)) }
    kill()
    expect run_command("", program: "earlier-release").exit_code == 0
    start([])

    expect party.host.send(Server.door.guests(party.id)).map(it => it.presence) == [:here, :left]
    expect refusal(party.host, Server.door.check_in(party.id, party.id_of("bo")))
      == "bo's account is disabled, so they can't be checked in."
    party.end()
    expect ann.send(Server.chats.mine(party.id))[0].matched?.contact == Contact {}
  })
}

test "an invitation that was disabled can still be withdrawn" with scenarios {
  play(() => {
    admin = signed_in("admin")
    admin.send(Server.people.invite("Kim", "kim@example.com", :guest))
    admin.send(Server.people.set_disabled(account_id(admin, "kim"), true))
    admin.send(Server.people.withdraw(account_id(admin, "kim")))
    expect scenarios.stored_rows("disabled").is_empty()
  })
}
