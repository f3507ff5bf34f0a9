import test_tabs { BoundingBox, BrowserTab, css }
import server/scenarios { TestClient, kill, start, wait }
import ./account { joined, signed_in }
import ./apart
import ./door
import ./helpers { Party, ann_with_bo, open_touch_screen, planned, refusal, spring_mixer }
import ./main { play }
import ./planning
import ./rows { Details }
import ./tickets

with scenarios

test "a card keeps its latest tick and its note through a restart, and the partner's stays blank" {
  play(() => {
    (party, ann, bo) = ann_with_bo()
    ann.send(party.tick(1, :romance))
    _ = ann.send(Server.chats.write_note(party.chat(1), Edit.of("", "Plays the cello")))
    expect ann.send(Server.chats.mine(party.id))[0].choice == :romance
    ann.send(party.tick(1, :both))
    kill()
    start([])

    expect ann.send(Server.chats.mine(party.id)) == [
      Chat {
        id: party.chat(1),
        table_number: 1,
        partner: ShownTag { name: "bo" },
        choice: :both,
        note: "Plays the cello",
        matched: none,
      },
    ]
    expect bo.send(Server.chats.mine(party.id)) == [
      Chat {
        id: party.chat(1),
        table_number: 1,
        partner: ShownTag { name: "ann" },
        choice: none,
        note: "",
        matched: none,
      },
    ]
  })
}

test "there's no card for someone who had no table, or for a round that's still to come" {
  play(() => {
    party = planned()
    (ann, _, cy) = (party.arrived("ann"), party.arrived("bo"), party.arrived("cy"))
    _ = party.next_round()
    no_chat = "You didn't have a chat in that round."
    expect refusal(ann, party.tick(2, :both)) == no_chat
    for other in [cy, joined("mal"), copy party.host, signed_in("admin")] {
      expect refusal(other, party.tick(1, :both)) == no_chat
      expect refusal(other, Server.chats.write_note(party.chat(1), Edit.of("", "Hello"))) == no_chat
      expect other.send(Server.chats.mine(party.id)).is_empty()
    }
  })
}

// ## Through the page

test "each guest's phone follows the evening, and shows their own table" with test_tabs {
  play(() => {
    party = planned()
    names = ["ann", "bo", "cy", "di", "ed"]
    phones = names.map(name => party.open_phone(party.signed_up(name)))
    expect phones[0].is_visible("You're on the list")
    for name in names { party.check_in(name) }

    wait(3s)
    expect phones[0].is_visible("You're checked in")
      and not phones[0].is_visible("Give up my place")

    _ = party.next_round()
    wait(3s)
    expect phones.map(phone => phone.texts(css(".right-now :is(h2, .partner)")).join(" ")) == [
      "Table 1 with di",
      "Table 2 with cy",
      "Table 2 with bo",
      "Table 1 with ann",
      "You're sitting out round 1",
    ]
    expect party.open_phone(party.arrived("flo")).is_visible("You're checked in")

    for name in ["ann", "cy", "di", "flo"] { party.check_out(name) }

    _ = party.next_round()
    wait(3s)
    expect phones[0].is_visible("You've checked out")
    expect phones[1].texts(css(".right-now .stack > *")) == ["Round 2", "Table 1", "with ed"]
    expect phones[1].is_visible("Round 2 has started. Go to table 1.")
    expect phones[1].texts(css("article .status")) == ["For after your chat", "Not ticked yet"]
    expect not phones[1].is_visible("cy: both") and not phones[1].is_visible("ed: both")
  })
}

test "a guest ticks a card, which is face down by the time they meet the next person"
    with test_tabs {
  play(() => {
    party = planned()
    phone = party.open_phone(party.arrived("ann"))
    _ = (party.arrived("bo"), party.arrived("cy"), party.next_round())
    wait(3s)
    expect not phone.is_visible("bo: friendship")
    phone.click("Open card for bo")
    phone.click("bo: friendship")
    phone.click("Note about bo")
    phone.type("What will remind you of bo?", "Plays the cello")
    phone.click("Save")
    ticked = css("[aria-pressed=true]")
    expect phone.texts(ticked) == ["Friendship"] and phone.is_visible("Plays the cello")

    _ = party.next_round()
    wait(3s)
    expect phone.texts(css("article h3")) == ["cy", "bo"]
      and phone.has_text(css("main"), "1 of 2 filled in.")
    expect phone.count(ticked) == 0 and not phone.is_visible("Plays the cello")
    phone.click("Open card for cy")
    phone.click("cy: neither")
    phone.click("Open card for bo")
    expect phone.texts(ticked) == ["Neither", "Friendship"]
      and phone.has_text(css("main"), "2 of 2 filled in.")
  })
}

test "a tick shows at once, and goes back if it can't be saved" with test_tabs {
  play(() => {
    (party, ann, _) = ann_with_bo()
    phone = party.open_phone(ann)
    phone.set_network(:offline)
    phone.click("Open card for bo")
    phone.click("bo: both")
    expect phone.texts(css("[aria-pressed=true]")) == ["Both"]
    wait(1m)
    expect phone.count(css("[aria-pressed=true]")) == 0
    expect phone.has_text(css("body"), "The server can't be reached")
  })
}

test "a note of 301 letters is refused and stays in its dialog, and one of 300 is saved whole"
    with test_tabs {
  play(() => {
    (party, ann, _) = ann_with_bo()
    (phone, field) = (party.open_phone(ann), "What will remind you of bo?")
    phone.click("Open card for bo")
    phone.click("Note about bo")
    phone.type(field, "é".repeat(301))
    phone.click("Save")
    expect phone.is_visible("Keep the note to 300 characters.")
    expect phone.value(field) == "é".repeat(301)
    expect ann.send(Server.chats.mine(party.id))[0].note == ""

    phone.type(field, "é".repeat(300))
    phone.click("Save")
    expect not phone.is_visible(field)
    expect ann.send(Server.chats.mine(party.id))[0].note == "é".repeat(300)
  })
}

test "the last call doesn't show a guest's note to the person across the table" with test_tabs {
  play(() => {
    (party, ann, _) = ann_with_bo()
    _ = ann.send(Server.chats.write_note(party.chat(1), Edit.of("", "Talks a lot")))
    phone = party.open_phone(ann)
    party.make_last_call()
    wait(3s)
    expect phone.is_visible("Last call for cards") and not phone.is_visible("Talks a lot")
    expect phone.is_visible("Not ticked yet")
  })
}

test "a refusal sends nothing to the other guest's phone, or to the desk" with test_tabs {
  play(() => {
    (party, ann, bo) = ann_with_bo()
    tabs = [party.open_phone(ann), party.open_desk()]
    wait(3s)
    before = tabs.map(tab => tab.received_text())
    bo.send(party.tick(1, :neither))
    wait(5s)
    expect tabs.map(tab => tab.received_text()) == before

    // Both were listening all along.
    party.make_last_call()
    wait(5s)
    expect tabs[0].is_visible("Last call for cards") and tabs[1].is_visible("End the evening")
  })
}

// ## While the screen changes

// All that can happen to Ann's phone while she has cards, short of the evening's end. The host does
// all but the reload. Each of the last five is undone by doing it again.
type Interruption =
  | reload
  | next_round
  | last_call
  | anns_door
  | others_door
  | own_table
  | keep_apart
  | replan

fn Party.interrupt(self, interruption: Interruption, ann: TestClient, phone: BrowserTab) {
  match interruption {
    :reload => phone.reload()
    :next_round => _ = @next_round()
    :last_call => @make_last_call()
    :anns_door => @toggle_door("ann")
    :others_door => @toggle_door("di")
    :own_table => {
      has_one = ann.send(Server.tickets.mine(@id))?.own_table is not none
      @give_table("ann", if has_one { none } else { 9 })
    }
    :keep_apart => {
      is_kept = not @host.send(Server.apart.pairs(@id)).is_empty()
      @host.send(if is_kept { @lift("ann", "di") } else { @keep_apart("ann", "di") })
    }
    :replan => {
      longer = Details { ..spring_mixer(), title: "The Spring Mixer, now upstairs in the Lantern" }
      is_longer = @host.send(Server.planning.current(@id)) == longer
      _ = @host.send(@change_plan(if is_longer { spring_mixer() } else { longer }))
    }
  }
}

fn Party.toggle_door(self, name: Str) {
  row = @host.send(Server.door.guests(@id)).first_where(guest => guest.name == name) else never
  if row.presence is :here { @check_out(name) } else { @check_in(name) }
}

test "whatever is on a card stays hidden until its author opens it" with test_tabs {
  choice: Choice? = each(none, :neither)
  note: Note = each("", "Talks a lot")
  (first, second) = each(
    (Interruption.next_round, Interruption.reload),
    (Interruption.last_call, Interruption.next_round),
    (Interruption.reload, Interruption.last_call),
  )
  play(() => {
    party = planned()
    (ann, _, _) = (party.arrived("ann"), party.arrived("bo"), party.arrived("cy"))
    _ = party.next_round()
    if choice is some(ticked) { ann.send(party.tick(1, ticked)) }
    _ = ann.send(Server.chats.write_note(party.chat(1), Edit.of("", note)))
    (phone, secrets) = (party.open_phone(ann), css("[aria-pressed=true], .note"))
    for interruption in [first, second] {
      party.interrupt(interruption, ann, phone)
      wait(3s)
      expect phone.count(secrets) == 0 and not phone.screen().contains("Talks a lot")
    }

    written = [choice is not none, note != ""].count(is_written => is_written)
    phone.click("Open card for bo")
    expect phone.is_visible("bo: both") and phone.count(secrets) == written
  })
}

// Six guests are in round 3, with blank cards, and Ann has her phone out.
fn in_round_three() -> (Party, TestClient, BrowserTab) {
  party = planned()
  ann = party.arrived("ann")
  for name in ["bo", "cy", "di", "ed", "gus"] { _ = party.arrived(name) }
  for _ in 1..=3 { _ = party.next_round() }
  phone = open_touch_screen(ann, "ann", "/evenings/{party.id}")
  phone.resize(390, 800)
  (party, ann, phone)
}

fn open_card(phone: BrowserTab, name: Str) {
  if not phone.is_visible("{name}: romance") { phone.click("Open card for {name}") }
}

// Scrolls the page to bring the target's middle as near to `y` as it can, and returns where it is.
fn aim_at(phone: BrowserTab, target: Str, y: F64) -> (F64, F64) {
  phone.hover(target)
  was = phone.bounding_box(target)
  phone.scroll_by(target, 0.0, was.y + was.height / 2.0 - y)
  wait(1s)
  now = phone.bounding_box(target)
  (now.x + now.width / 2.0, now.y + now.height / 2.0)
}

// Taps a spot of the screen, whatever is there by now.
fn tap_at(phone: BrowserTab, spot: (F64, F64)) {
  page = phone.bounding_box(css("html"))
  phone.finger_down(css("html"), spot.0 - page.x, spot.1 - page.y)
  phone.finger_up()
  wait(1s)
}

fn saved_ticks(party: Party, guest: TestClient) -> List<Choice?> {
  guest.send(Server.chats.mine(party.id)).map(chat => chat.choice)
}

test "a tap that's aimed at Romance for round 2 ticks that or nothing, as the host moves on"
    with test_tabs {
  set_time_limit(2m)
  interruption: Interruption = each(:next_round, :last_call, :anns_door)
  (y, delay) = each((120.0, 1s), (400.0, 10s), (400.0, 1s), (680.0, 10s))
  play(() => {
    (party, ann, phone) = in_round_three()
    names = ann.send(Server.chats.mine(party.id)).map(chat => chat.partner.name)
    open_card(phone, names[1])
    spot = aim_at(phone, "{names[1]}: romance", y)
    party.interrupt(interruption, ann, phone)
    wait(delay)
    tap_at(phone, spot)
    for i, tick in saved_ticks(party, ann) { expect tick is none or (i == 1 and tick == :romance) }

    for name in names {
      open_card(phone, name)
      wait(1s)
      phone.click("{name}: friendship")
    }

    expect saved_ticks(party, ann)[..3].all(tick => tick == :friendship)
  })
}

// Each button that makes a tick, and where it is on the page and on the screen. Those can differ,
// since some browsers scroll to make up for a move.
fn tick_buttons(phone: BrowserTab, names: [Text]) -> List<(Text, F64, BoundingBox)> {
  top = phone.bounding_box(css("html")).y
  names
    .flat_map(name => Choice.all.map(choice => Text("{name}: {choice.name}")))
    .filter(label => phone.is_visible(label))
    .map(label => (label, top, phone.bounding_box(label)))
}

test "whatever interrupts, no tick's button comes to a new spot, and nothing is turned up"
    with test_tabs {
  set_time_limit(5m)
  is_sitting_out = each(false, true)
  play(() => {
    party = planned()
    ann = party.arrived("ann")
    names: List<Text> = ["bo", "cy", "di"]
    for name in names[..2] { _ = party.arrived(name) }
    for _ in 1..=2 { _ = party.next_round() }
    _ = party.arrived("di")
    ann.send(party.tick(1, :romance))
    _ = ann.send(Server.chats.write_note(party.chat(1), Edit.of("", "Plays the cello")))
    if is_sitting_out {
      party.host.send(party.keep_apart("ann", "di"))
      expect party.next_round().sitting_out.has("ann")
    }

    (phone, secrets) = (party.open_phone(ann), css("[aria-pressed=true], .note"))
    phone.resize(390, 800)
    for interruption in Interruption.all.reversed() + Interruption.all {
      for chat in ann.send(Server.chats.mine(party.id)) { open_card(phone, chat.partner.name) }

      // She doesn't touch the phone between the two, so undoing a change can't bring a card back.
      for _ in 0..2 {
        (buttons, shown) = (tick_buttons(phone, names), phone.count(secrets))
        is_refused = interruption is :next_round and party.has_no_new_pairs()
        if not is_refused { party.interrupt(interruption, ann, phone) }
        wait(3s)
        for button in tick_buttons(phone, names) { expect buttons.has(button) }
        expect phone.count(secrets) <= shown
      }
    }
  })
}

test "opening a card puts none of its ticks where the finger is" with test_tabs {
  play(() => {
    (_, _, phone) = in_round_three()
    for width in [320, 390, 820] {
      phone.resize(width, 800)
      spot = aim_at(phone, "Open card for cy", 400.0)
      for is_open in [true, false] {
        tap_at(phone, spot)
        expect phone.is_visible("cy: romance") == is_open
      }
    }

    expect phone.has_text(css("main"), "0 of 3 filled in.")
  })
}

test "a card stays open through what doesn't show, and a half-typed note outlasts a new round"
    with test_tabs {
  play(() => {
    (party, ann, _) = ann_with_bo()
    phone = party.open_phone(ann)
    phone.click("Open card for bo")
    _ = party.arrived("cy")
    wait(3s)
    phone.click("bo: both")
    phone.click("Note about bo")
    phone.type("What will remind you of bo?", "Plays the cello")
    _ = party.next_round()
    wait(3s)
    phone.click("Save")
    expect ann.send(Server.chats.mine(party.id)).map(it => (it.choice, it.note))
      == [(some(Choice.both), "Plays the cello"), (none, "")]
    expect not phone.screen().contains("Plays the cello")
  })
}
