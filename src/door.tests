import calls { Edit }
import test_tabs { BrowserTab, css }
import server/scenarios { TestClient, wait }
import ./account { joined, signed_in }
import ./helpers {
  Party, ann_with_bo, by_preference, entry_as, entry_for, guest_column, open_touch_screen, party_of,
  planned, refusal, spring_mixer,
}
import ./main { play }
import ./people { account_id, invited }
import ./rows { Details }
import ./tickets
import ./chats

with scenarios

test "the host checks guests in and out, and removes one who didn't come" with test_tabs {
  play(() => {
    party = planned()
    (ann, _, cy) = (party.signed_up("ann"), party.signed_up("bo"), party.signed_up("cy"))
    desk = party.open_desk()
    desk.click("Check in ann")
    desk.click("Check in bo")
    expect desk.texts(css("td .status")) == ["Here", "Here", "Expected"]
    expect desk.is_visible("2 here, of 3 signed up")

    desk.click("Check out bo")
    desk.click("Remove cy")
    desk.click("Remove")
    expect desk.is_visible("1 here, of 2 signed up")
    expect ann.send(Server.tickets.mine(party.id))?.presence == :here
    expect cy.send(Server.tickets.mine(party.id)) is none
  })
}

test "the desk finds Zizi by the name on her account, though she isn't on its first page"
    with test_tabs {
  set_time_limit(2m)
  play(() => {
    party = planned(Details { ..spring_mixer(), places: 51 })
    for number in 0..50 { _ = party.signed_up("guest{number}") }
    joined("zoe").send(Server.tickets.sign_up(party.id, entry_for("Zizi")))
    (desk, names) = (party.open_desk(), css("tbody b"))
    expect desk.count(names) == 50 and not desk.texts(names).has("Zizi")

    desk.type("Find a guest", "zoe")
    wait(1s)
    expect desk.texts(names) == ["Zizi"]
    desk.click("Check in Zizi")
    expect desk.texts(names) == ["Zizi"] and desk.is_visible("1 here, of 51 signed up")
  })
}

test "by preference, the desk shows each guest's gender and counts them, and the display doesn't"
    with test_tabs {
  play(() => {
    party = planned(by_preference())
    expect not party.sequel().open_desk().screen().contains("Women")
    _ = (party.arrived_as("ann", :woman), party.arrived_as("bo", :man))
    _ = (party.arrived_as("cy", :man), party.signed_up_as("di", :non_binary))
    _ = (party.signed_up_as("ed", :man), party.next_round())
    desk = party.open_desk()
    desk.click("Check out cy")
    expect guest_column(desk, "Gender") == ["Woman", "Man", "Man", "Non-binary", "Man"]
    expect desk.texts(css(".stats :is(dt, dd)")) == [
      "Women", "1 here", "of 1 signed up",
      "Men", "1 here", "of 3 signed up",
      "Non-binary guests", "0 here", "of 1 signed up",
    ]

    display = party.host.open_tab("/evenings/{party.id}/display", browser: "projector")
    expect display.is_visible("Round 1") and not display.received_text().contains(`"woman"`)
  })
}

test "neither a guest nor another host can see the list or work the door" {
  play(() => {
    party = planned()
    outsiders = [party.signed_up("ann"), invited("ivy", :host).0]
    (ann_id, only_host) = (party.id_of("ann"), "That's only for this evening's host.")
    for outsider in outsiders {
      expect refusal(outsider, Server.door.guests(party.id)) == only_host
      expect refusal(outsider, Server.door.check_in(party.id, ann_id)) == only_host
      expect refusal(outsider, Server.door.check_out(party.id, ann_id)) == only_host
      expect refusal(outsider, Server.door.remove(party.id, ann_id)) == only_host
    }
  })
}

// An admin can test a guess at an address, and the guest list says whose account a name tag is.
test "a guest who is made an admin can't look up someone who refused them" {
  play(() => {
    (party, ann, bo) = ann_with_bo()
    bo.send(party.tick(1, :neither))
    party.end()
    signed_in("admin").send(Server.people.set_role(party.id_of("ann"), :admin))
    expect refusal(ann, Server.door.guests(party.id)) == "That's only for this evening's host."

    // She keeps her own results, and can stand in at any other evening.
    expect ann.send(Server.chats.mine(party.id)).size == 1
    expect refusal(ann, Server.door.guests(party.sequel().id)) is none
  })
}

test "a guest who has been checked in keeps their place and their name tag" {
  play(() => {
    party = planned()
    ann = party.arrived("ann")
    renaming = Edit.of(entry_for("ann").tag, entry_for("bo").tag)
    expect refusal(ann, Server.tickets.change_tag(party.id, renaming))
      == "Your name tag can't change once you've been checked in."
    expect refusal(ann, Server.tickets.give_up(party.id))
      == "You've been checked in. To leave early, ask the host to check you out."
    expect refusal(party.host, Server.door.remove(party.id, party.id_of("ann")))
      == "ann has been checked in, so they stay on the list."
  })
}

test "a guest who has just given up their place can't be checked in" {
  play(() => {
    party = planned()
    (ann, ann_id) = (party.signed_up("ann"), party.id_of("ann"))
    ann.send(Server.tickets.give_up(party.id))
    expect refusal(party.host, Server.door.check_in(party.id, ann_id))
      == "That guest is no longer on the list."
  })
}

test "a guest who has only sat out has still taken part, and stays on the list when they leave" {
  play(() => {
    party = party_of(["ann", "bo", "cy"])
    expect party.next_round().sitting_out == ["cy"]
    party.check_out("cy")
    expect refusal(party.host, Server.door.remove(party.id, party.id_of("cy")))
      == "cy has been checked in, so they stay on the list."
  })
}

// How many lines the first guest takes, if each cell is on one line and none is cut off or covered.
fn lines_taken(desk: BrowserTab) -> Int {
  (row, cells) = (desk.bounding_box(css("tbody tr")), desk.bounding_boxes(css("tbody td")))
  for i, cell in cells {
    expect cells[..i].all(other => not other.overlaps(cell))
    expect row.x <= cell.x and cell.x + cell.width <= row.x + row.width
    expect cell.height < if i < cells.size - 2 { 30.0 } else { 50.0 }  // The last two are buttons.
  }

  expect not desk.overflows_horizontally(css("tbody tr"))
  var lines = 0, bottom = 0.0
  for cell in cells.sorted_by(it => it.y) {
    if cell.y >= bottom { lines += 1 }
    bottom = max(bottom, cell.y + cell.height)
  }

  lines
}

test "on a phone, a guest takes three lines with their table, however long their names"
    with test_tabs {
  (details, name) = (each(spring_mixer(), by_preference()), "W".repeat(30))
  play(() => {
    (party, ann) = (planned(Details { ..details, tables: 100 }), joined("ann"))
    full_name = account.UserName.of("Wilhelmina".repeat(10)) else never
    _ = ann.send(Server.account.rename(Edit.of("ann", full_name)))
    ann.send(Server.tickets.sign_up(party.id, entry_as(name, :non_binary)))
    desk = open_touch_screen(party.host, "hal", "/evenings/{party.id}/desk")
    for (width, number) in [(320, none), (320, some(100)), (390, some(9)), (768, none)] {
      party.give_table(name, number)
      desk.resize(width, 800)
      wait(3s)
      expect lines_taken(desk) == 3
    }

    desk.resize(320, 800)
    desk.click("Check in {name}")
    expect lines_taken(desk) == 3
    desk.click("Give a table to {name}")
    expect desk.is_visible("A table for {name} ({full_name})")
  })
}

// Each guest's "Check in" or "Check out" shows whole, and nothing scrolls sideways.
fn check_door_buttons(desk: BrowserTab, guests: Int) {
  (list, buttons) = (desk.bounding_box(css(".guests")), css("tbody button[aria-label^=Check]"))
  boxes = desk.bounding_boxes(buttons)
  expect boxes.size == guests
  for box in boxes {
    expect list.x <= box.x and box.x + box.width <= list.x + list.width
  }

  for part in [buttons, css(".guests"), css("html")] {
    expect not desk.overflows_horizontally(part)
  }
}

test "on a tablet, Check in and Check out can be read whole during a round" with test_tabs {
  set_time_limit(2m)
  play(() => {
    party = planned(by_preference())
    for number in 0..13 {
      _ = party.arrived_as("christopher{number}", :non_binary, [:non_binary])
    }

    _ = party.signed_up_as("christopher13", :non_binary, [:non_binary])
    party.give_table("christopher0", 12)
    _ = party.next_round()
    desk = open_touch_screen(party.host, "hal", "/evenings/{party.id}/desk")
    for width in [320, 390, 820, 900, 1024, 1080, 1280] {
      desk.resize(width, 800)
      check_door_buttons(desk, 14)
    }
  })
}

test "they show whole from 320 to 1400 px, with the widest text that the desk can have"
    with test_tabs {
  set_time_limit(5m)
  (plan, is_touch) = each((by_preference(), true), (by_preference(), false), (spring_mixer(), true))
  play(() => {
    title = rows.Title.of("W".repeat(80)) else never
    venue = rows.Venue.of("W".repeat(120)) else never
    party = planned(Details { ..plan, title, venue, tables: 100 })
    names = ["A", "B", "C"].map(it => it + "W".repeat(29))
    for i, name in names {
      (guest, full_name) = (joined("guest{i}"), account.UserName.of("W".repeat(100)) else never)
      _ = guest.send(Server.account.rename(Edit.of("guest{i}", full_name)))
      guest.send(Server.tickets.sign_up(party.id, entry_as(name, :non_binary, [:non_binary])))
      if i < 2 { party.check_in(name) }
    }

    party.give_table(names[2], 100)
    party.host.send(party.keep_apart(names[0], names[2]))
    _ = party.next_round()
    address: Text = "/evenings/{party.id}/desk"
    desk = if is_touch { open_touch_screen(party.host, "hal", address) } else { party.open_desk() }

    // A layout is tightest where it begins, which is at a whole rem or one pixel past it.
    for rems in 20..=88 {
      for width in [16 * rems, 16 * rems + 1] {
        desk.resize(width, 800)
        check_door_buttons(desk, 3)
      }
    }
  })
}

// ## Guests with the same name

// Signs up a new account under that name tag, and checks them in. Also returns their id.
fn Party.arrived_with_tag(self, account_name: Str, typed: Str) -> (TestClient, Text) {
  (guest, guest_id) = (joined(account_name), account_id(signed_in("admin"), account_name))
  guest.send(Server.tickets.sign_up(@id, entry_for(typed)))
  @check_in_by_id(guest_id)
  (guest, guest_id)
}

test "three Sams are told apart on every screen, and one who leaves keeps his name" with test_tabs {
  play(() => {
    party = planned()
    sams =
      [("a", "Sam"), ("b", "sam"), ("c", "Sam 2")].map(it => party.arrived_with_tag(it.0, it.1))
    shown: List<Text> = ["Sam", "sam 2", "Sam 2 2"]
    (desk, phones) = (party.open_desk(), sams.map(sam => party.open_phone(sam.0)))
    expect desk.texts(css("tbody b")) == shown
    expect phones.flat_map(phone => phone.texts(css("aside h3"))) == shown
    expect phones.map(phone => phone.texts(css(".right-now b"))) == [[], ["sam 2"], ["Sam 2 2"]]

    _ = party.next_round()
    display = party.open_display()
    wait(3s)
    expect display.texts(css(".floor li > span")) == ["Sam", "sam 2"]
    expect display.is_visible("Sitting out: Sam 2 2")
    expect phones[0].is_visible("with sam 2") and phones[0].texts(css("article h3")) == ["sam 2"]

    desk.click("Check out Sam")
    _ = party.arrived_with_tag("d", "Sam")
    party.check_in_by_id(sams[0].1)
    expect party.host.send(Server.door.guests(party.id)).map(it => it.name) == shown + ["Sam 3"]

    for (sam, _) in sams[..2] { sam.send(party.tick(1, :romance)) }
    party.end()
    wait(3s)
    expect phones.flat_map(phone => phone.texts(css(".matches h3"))) == ["sam 2", "Sam"]
  })
}

test "undoing a check-in takes the number back, and leaves what was typed" with test_tabs {
  play(() => {
    party = planned()
    (_, (second, _)) = (party.arrived_with_tag("a", "Sam"), party.arrived_with_tag("b", "Sam"))
    desk = party.open_desk()
    desk.click("Check out Sam 2")
    phone = party.open_phone(second)
    expect not phone.screen().contains("Sam 2")
    phone.click("Change name tag")
    expect phone.value("First name or nickname") == "Sam"
    phone.type("First name or nickname", "Samuel")
    phone.click("Save")
    wait(3s)
    desk.click("Check in Samuel")
    expect desk.texts(css("tbody b")) == ["Sam", "Samuel"]
  })
}

test "a name of the greatest length still gets its number" {
  play(() => {
    (party, name) = (planned(), "é".repeat(30))
    ((first, _), _) = (party.arrived_with_tag("a", name), party.arrived_with_tag("b", name))
    _ = party.next_round()
    expect first.send(Server.chats.mine(party.id))[0].partner.name == "{name} 2"
  })
}

// What a guest might type, and how that reads on a screen.
table Spelling | typed: Str   | reads: Str {
  plain        | "Sam"        | "sam"
  shouted      | "SAM"        | "sam"
  padded       | " sam "      | "sam"
  numbered     | "Sam 2"      | "sam 2"
  spaced       | "Sam  3"     | "sam 3"
  accented     | "Zoë"        | "zoë"
  combined     | "ZOE\u{308}" | "zoë"
}

type OneOfSix = Int where 0 <= it < 6

type DoorStep = everyone_in | check_in(OneOfSix) | check_out(OneOfSix) | round

type DoorSteps = List<DoorStep> where 6 <= it.size <= 16

data Arrival { id: Text, spelling: Spelling, has_come: Bool = false, suffix: Text = "" }

fn Arrival.reads(self) -> Text { "{@spelling.reads}{@suffix}" }

test "whoever comes and goes, no two read alike, and each keeps the lowest number that was free" (
  spellings: [Spelling; 6],
  steps: DoorSteps,
) {
  set_time_limit(5m)
  play(() => {
    party = planned()
    for i, spelling in spellings {
      joined("guest{i}").send(Server.tickets.sign_up(party.id, entry_for(spelling.typed)))
    }

    listed = party.host.send(Server.door.guests(party.id))
    var model = List.filled_by(6, i => Arrival { id: listed[i].id, spelling: spellings[i] })
    for step in steps {
      match step {
        :everyone_in => for it in model { party.check_in_by_id(it.id) }
        :check_in(i) => party.check_in_by_id(model[i].id)
        :check_out(i) => party.check_out_by_id(model[i].id)
        :round => if party.overview().next_tables > 0 { _ = party.next_round() }
      }

      for i, row in party.host.send(Server.door.guests(party.id)) {
        if row.presence is :expected {
          model[i] = Arrival { id: row.id, spelling: spellings[i] }
        } else if not model[i].has_come {
          for number in 2..=7 {
            if not model.any(other => other.has_come and other.reads() == model[i].reads()) {
              break
            }

            model[i].suffix = " {number}"
          }

          model[i].has_come = true
        }

        (typed, suffix) = (spellings[i].typed, model[i].suffix)
        expect row.name == if suffix == "" { Text(typed) } else { "{typed.trim()}{suffix}" }
      }
    }
  })
}
