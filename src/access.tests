import server/access_test { Customer }
import server/scenarios { TestClient, anonymous, checkpoint }
import server/two_worlds
import ./account { joined, mailed_code, signed_in }
import ./helpers { Party, by_preference, entry_as, entry_for, planned, spring_mixer }
import ./main { play }
import ./people { account_id, invited }
import ./planning
import ./reset
import ./roles { Role }
import ./rows { Details, NameTag, Note, Title }
import ./tickets
import ./chats
import ./door

// This fails if a user can see or change what's another's, or use what's only for staff. It finds
// each export by itself. What the app is meant to share is listed.
test "each route keeps users apart" with scenarios {
  set_time_limit(5m)
  access_test.run(play, set_up_users, [
    :shared("/_calls/account/join"),
    :shared("/_calls/reset/*"),
    :shared("/_calls/evenings/*"),
    :shared_input("/_calls/tickets/*", "id"),             // Anyone may sign up for any evening.
    :shared_input("/_calls/tickets/change_tag", "name"),  // Two guests may have the same name.
  ])
}

// The test above lets a `:shared` route send anything. This one plays a scene twice, changing only
// a secret, and fails if any route then sends an outsider something different.
test "only an admin can tell what an invitation's address is" with scenarios {
  set_time_limit(5m)
  two_worlds.run(play, worlds => {
    (admin, (bo, _), party) = (signed_in("admin"), invited("bo"), planned())
    _ = worlds.secretly_either(
      owner: admin,
      outsiders: [copy bo, copy party.host, anonymous()],
      () => admin.post_call(Server.people.invite("Ann", "ann@example.com", :guest)),
      () => admin.post_call(Server.people.invite("Ann", "amy@example.com", :guest)),
    )

    party.sequel().try_ticket_writes(bo)
    one_table = calls.Edit.of(spring_mixer(), Details { ..spring_mixer(), tables: 1 })
    _ = party.host.send(Server.planning.change(party.id, one_table))
  })
}

// An admin may confirm a guess, in any letter case. So the two addresses differ only in their case,
// and a route that sends either one is caught.
test "nobody is sent the address that someone else signs in with, whatever their roles"
    with scenarios {
  set_time_limit(5m)
  role: Role = each(:guest, :host, :admin)
  two_worlds.run(play, worlds => {
    (inviter, (al, _), (bo, _)) = (signed_in("admin"), invited("al", :admin), invited("bo"))
    (party, since) = (planned(), checkpoint())
    _ = worlds.secretly_either(
      owner: inviter,
      outsiders: [copy al, copy bo, copy party.host],
      () => inviter.post_call(Server.people.invite("Zoe", "zoe@example.com", role)),
      () => inviter.post_call(Server.people.invite("Zoe", "zoe@Example.com", role)),
    )
    _ = inviter.send(Server.people.list())
    anonymous().send(Server.reset.set_password(mailed_code("zoe", since), "a-password"))

    zoe = signed_in("zoe")
    if role is not :guest { _ = zoe.send(Server.planning.plan(spring_mixer())) }
    partner = if role is :admin { joined("cy") } else { copy zoe }
    after_one_round(party.host, [(partner, "zoe"), (bo, "bo")]).end()

    // These are the writes that two_worlds can't make up.
    al.send(Server.people.invite("Kim", "kim@example.com", :guest))
    al.send(Server.people.withdraw(account_id(al, "kim")))
    next = party.sequel()
    next.try_ticket_writes(bo)
    _ = zoe.post_call(Server.tickets.sign_up(next.id, entry_for("zoe")))
    zoe_id = account_id(al, "zoe")
    for call in [
      Server.door.check_in(next.id, zoe_id),
      Server.door.check_out(next.id, zoe_id),
      Server.door.remove(next.id, zoe_id),
      Server.people.withdraw(zoe_id),
    ] {
      _ = al.post_call(call)
    }
  })
}

// This is called for each of two circles of people, on one server.
fn set_up_users(name: Str) -> Customer {
  (user, signed_out, admin) = (joined(name), joined("old-{name}"), signed_in("admin"))
  expect signed_out.post("/_calls/sign_out", "").status() == 204
  (leaver, leaver_id) = invited("left-{name}", :admin)
  ((host, _), partner) = (invited("host-{name}", :host), joined("partner-{name}"))
  guests: List<(TestClient, Text)> = [(copy user, name), (copy partner, "partner-{name}")]

  // There's an evening at each stage, so that every export has one to work on.
  under_way = after_one_round(host, guests)
  host.send(under_way.keep_apart(name, "partner-{name}"))
  under_way.give_table(name, 9)
  after_one_round(host, guests).end()
  upcoming = host.send(Server.planning.plan(spring_mixer()))
  entry = entry_for(name)
  user.send(Server.tickets.sign_up(upcoming, entry))
  new_tag = NameTag { ..entry.tag, about: "Keeps bees" }
  _ = user.send(Server.tickets.change_tag(upcoming, calls.Edit.of(entry.tag, new_tag)))
  _ = user.send(
    Server.tickets.change_contact(upcoming, calls.Edit.of(entry.contact, entry.contact))
  )
  asking = under_way.sequel(by_preference())
  user.send(Server.tickets.sign_up(asking.id, entry_as(name, :man)))
  _ = user.send(asking.change_gender(:man, :non_binary))
  _ = user.send(asking.change_wishes([:woman], [:man]))
  Customer {
    people: [host, user, partner],
    staff: [copy admin],
    staff_only: ["/_calls/people/*"],
    refused: [(signed_out, "/_calls/account/my_name")],
    leavers: [(leaver, admin.new_call(Server.people.set_disabled(leaver_id, true)))],
  }
}

fn after_one_round(host: TestClient, guests: [(TestClient, Text)]) -> Party {
  title = Title.of("An evening with {guests[0].1}") else never
  party = Party { id: host.send(Server.planning.plan(Details { ..spring_mixer(), title })), host }
  for (guest, name) in guests { party.admit(guest, name) }
  _ = party.next_round()
  for (guest, name) in guests {
    guest.send(party.tick(1, :both))
    note = Note.of("A note by {name}") else never
    _ = guest.send(Server.chats.write_note(party.chat(1), calls.Edit.of("", note)))
    _ = guest.send(Server.chats.mine(party.id))
  }

  party
}
