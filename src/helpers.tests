// What the scenes share.
import calls { Edit, ExportCall, Seen }
import email { Email }
import test_tabs { BrowserTab, css }
import time
import server/scenarios { TestClient }
import ../share/genders { Gender, Wishes }
import ./account { joined }
import ./apart
import ./chats { ChatId }
import ./door
import ./own_tables
import ./people { invited }
import ./planning
import ./rounds { Overview, Progress, Round }
import ./rows { Choice, Contact, Details, Limits, NameTag, TableCount, TagName }
import ./tickets { SignUp }

// An evening that Hal hosts.
pub data Party { id: Text, host: TestClient }

pub fn day(text: Str) -> time.Date { time.Date.parse(text) else panic("not a date") }

// This is on the day that every scene starts.
pub fn spring_mixer() -> Details {
  Details {
    title: "Spring Mixer",
    venue: "The Lantern Room, 12 Quay Street",
    date: day("2027-03-01"),
    starts: time.TimeOfDay.of(19, 30, 0) else never,
  }
}

pub fn by_preference() -> Details { Details { ..spring_mixer(), who_meets: :by_preference } }

pub fn with_limits(limits: Limits) -> Details { Details { ..by_preference(), limits } }

pub fn planned(details: Details = spring_mixer()) -> Party {
  (host, _) = invited("hal", :host)
  Party { id: host.send(Server.planning.plan(details)), host }
}

// Another evening with the same host.
pub fn Party.sequel(self, details: Details = spring_mixer()) -> Party {
  Party { ..self, id: @host.send(Server.planning.plan(details)) }
}

// The address that they share isn't the one that they sign in with.
pub fn entry_for(name: Str) -> SignUp {
  SignUp {
    tag: NameTag { name: TagName.of(name) else panic("not a name") },
    contact: Contact { email: Email.read("{name}@shared.example") },
  }
}

pub fn Party.signed_up(self, name: Str) -> TestClient {
  guest = joined(name)
  guest.send(Server.tickets.sign_up(@id, entry_for(name)))
  guest
}

pub fn Party.check_in(self, name: Str) { @check_in_by_id(@id_of(name)) }
pub fn Party.check_out(self, name: Str) { @check_out_by_id(@id_of(name)) }

// These two are for guests who may have the same name.
pub fn Party.check_in_by_id(self, guest_id: Str) { @host.send(Server.door.check_in(@id, guest_id)) }

pub fn Party.check_out_by_id(self, guest_id: Str) {
  @host.send(Server.door.check_out(@id, guest_id))
}

// Signs up someone who has an account, and checks them in.
pub fn Party.admit(self, guest: TestClient, name: Str) {
  guest.send(Server.tickets.sign_up(@id, entry_for(name)))
  @check_in(name)
}

pub fn Party.arrived(self, name: Str) -> TestClient {
  guest = joined(name)
  @admit(guest, name)
  guest
}

// An evening at which these guests are checked in, and no round has started.
pub fn party_of(names: [Str], details: Details = spring_mixer()) -> Party {
  party = planned(details)
  for name in names { _ = party.arrived(name) }
  party
}

// An evening in round 1, with only Ann and Bo. Returns the two of them too.
pub fn ann_with_bo() -> (Party, TestClient, TestClient) {
  party = planned()
  (ann, bo) = (party.arrived("ann"), party.arrived("bo"))
  _ = party.next_round()
  (party, ann, bo)
}

pub fn wishes_for(genders: [Gender]) -> Wishes {
  Wishes {
    women: genders.has(:woman),
    men: genders.has(:man),
    non_binary: genders.has(:non_binary),
  }
}

// Unless `wants` says otherwise, a man wants women, and anyone else wants men.
pub fn entry_as(name: Str, gender: Gender, wants: [Gender] = []) -> SignUp {
  usual = Wishes { women: gender is :man, men: gender is not :man }
  SignUp {
    ..entry_for(name),
    gender,
    wishes: if wants.is_empty() { usual } else { wishes_for(wants) },
  }
}

pub fn Party.signed_up_as(self, name: Str, gender: Gender, wants: [Gender] = []) -> TestClient {
  guest = joined(name)
  guest.send(Server.tickets.sign_up(@id, entry_as(name, gender, wants)))
  guest
}

pub fn Party.arrived_as(self, name: Str, gender: Gender, wants: [Gender] = []) -> TestClient {
  guest = @signed_up_as(name, gender, wants)
  @check_in(name)
  guest
}

pub fn Party.change_gender(self, was: Gender, now: Gender) -> ExportCall<Gender> {
  Server.tickets.change_gender(@id, Edit.of(was, now))
}

pub fn Party.change_wishes(self, was: [Gender], now: [Gender]) -> ExportCall<Wishes> {
  Server.tickets.change_wishes(@id, Edit.of(wishes_for(was), wishes_for(now)))
}

pub fn Party.change_plan(self, details: Details) -> ExportCall<Details> {
  Server.planning.change(@id, Edit.of(@host.send(Server.planning.current(@id)), details))
}

// Finds a listed guest by their name tag. `account_id`, in people.tests, finds anyone.
pub fn Party.id_of(self, name: Str) -> Text {
  guests = @host.send(Server.door.guests(@id))
  guests.first_where(guest => guest.name == name)?.id else panic("not on the list")
}

pub fn Party.set_tables(self, tables: TableCount) {
  details = @host.send(Server.planning.current(@id))
  _ = @host.send(Server.planning.change(@id, Edit.of(details, Details { ..details, tables })))
}

pub fn Party.keep_apart(self, name: Str, other: Str) -> ExportCall<()> {
  Server.apart.keep(@id, @id_of(name), @id_of(other))
}

pub fn Party.lift(self, name: Str, other: Str) -> ExportCall<()> {
  Server.apart.lift(@id, @id_of(name), @id_of(other))
}

pub fn Party.change_table(self, name: Str, number: Int?) -> ExportCall<Int?> {
  was = @host.send(Server.door.guests(@id)).first_where(guest => guest.name == name)?.own_table
  Server.own_tables.change(@id, @id_of(name), Edit.of(was, number))
}

pub fn Party.give_table(self, name: Str, number: Int?) {
  expect @host.send(@change_table(name, number)) == number
}

pub fn Party.overview(self) -> Overview { @host.send(Server.rounds.overview(@id)) }

pub fn Party.seen(self) -> Seen<Progress> { Seen.of(@overview().progress) }

pub fn Party.next_round(self) -> Round {
  @host.send(Server.rounds.start(@seen()))
  @overview().rounds.last() else panic("one has just started")
}

// Starts a round, and returns the two names at each table, as in "ann bo".
pub fn Party.seat_pairs(self) -> List<Text> {
  @next_round().tables.map(it => "{it.first} {it.second}").sorted()
}

pub fn Party.has_no_new_pairs(self) -> Bool {
  @overview().next_tables == 0
    and refusal(@host, Server.rounds.start(@seen())) == "There are no new pairs to seat."
}

pub fn Party.make_last_call(self) { @host.send(Server.rounds.last_call(@seen())) }

pub fn Party.end(self) {
  @make_last_call()
  @host.send(Server.rounds.end(@seen()))
}

pub fn Party.chat(self, round: Int) -> ChatId { ChatId { evening: @id, round } }

pub fn Party.tick(self, round: Int, choice: Choice) -> ExportCall<()> {
  Server.chats.tick(@chat(round), choice)
}

// Sends the writes that two_worlds can't make up, so that their replies are compared too.
pub fn Party.try_ticket_writes(self, outsider: TestClient) {
  (entry, other) = (entry_for("sam"), entry_for("max"))
  outsider.send(Server.tickets.sign_up(@id, entry))
  outsider.send(Server.tickets.give_up(@id))
  outsider.send(Server.tickets.sign_up(@id, entry))
  _ = outsider.send(Server.tickets.change_tag(@id, Edit.of(entry.tag, other.tag)))
  _ = outsider.send(Server.tickets.change_contact(@id, Edit.of(entry.contact, other.contact)))
  @try_answer_writes(outsider)
}

pub fn Party.try_answer_writes(self, outsider: TestClient) {
  asking = @sequel(by_preference())
  outsider.send(Server.tickets.sign_up(asking.id, entry_as("sam", :man)))
  _ = outsider.send(asking.change_gender(:man, :non_binary))
  _ = outsider.send(asking.change_wishes([:woman], [:man]))
}

pub fn Party.open_desk(self) -> BrowserTab { @host.open_tab("/evenings/{@id}/desk") }

// The cells under one heading of the desk's guest list. Which columns it has depends on the
// evening.
pub fn guest_column(desk: BrowserTab, heading: Str) -> List<Text> {
  at = desk.texts(css(".guests th")).find_where(it => it == heading) else panic("no such column")
  desk.texts(css(".guests tbody tr > :nth-child({at + 1})"))
}

pub fn Party.open_display(self) -> BrowserTab { @host.open_tab("/evenings/{@id}/display") }

// Opens the evening's page as that guest sees it.
pub fn Party.open_phone(self, guest: TestClient) -> BrowserTab { guest.open_tab("/evenings/{@id}") }

// Opens a page on a touch screen, which has larger buttons. `name` is who the client is.
pub fn open_touch_screen(client: TestClient, name: Str, address: Str) -> BrowserTab {
  client.open_tab("/").close()  // This signs their browser in.
  tab = test_tabs.open_blank_tab(browser: name)
  tab.add_touch_screen()
  tab.visit(address)
  tab
}

// What the server says when it refuses a call, or none if it accepts it.
pub fn refusal<T: Owned>(caller: TestClient, call: ExportCall<T>) -> Text? {
  _ = caller.send(call) catch error { return copy error.message }
  none
}
