# Mutual Interest Evening

A web app for speed meeting nights, written in Stet. The host checks guests in and starts each round, and every guest's phone shows a table with someone new at it. After each chat, guests privately tick romance, friendship, both or neither. When the host ends the evening, those who ticked the same kind of interest get the contact details that the other chose to share.

At an evening for "Everyone", anyone may meet anyone. "By preference", guests give their gender and who they'd like to meet, only share a table if each wants the other, and the host can limit each gender's places. At either kind, the host can keep two guests apart, and can give a guest a table of their own, so that their partners come to them. Two who each have a table are paired as late as possible, and then meet at the lower-numbered one.

## Trying it
It needs Node 22.15 or later.

    ADMIN_EMAIL=you@example.com ADMIN_PASSWORD=… stet run --watch

1. Open http://127.0.0.1:8081, sign in, and plan an evening. An admin can host but can't be a guest, and makes others hosts under People.
2. Guests create an account and sign up. `stet run` prints the codes that it would mail them.
3. Run the night from the evening's desk. Its Manage menu has a display of the seating, for a projector.

People shows an admin no address but their own and those of invitations not yet accepted. To find an account, they type its whole address. So an admin can still confirm a guess at someone's address.

## What people can work out
Nobody is told someone else's wishes, and no guest is told who is kept apart. But people can infer some of both:
- **From the seating.** Two who share a table each want the other's gender, so each also learns something of the other's gender. Two who sit out beside an empty table, and haven't met, either don't suit each other or are kept apart.
- **From the desk's forecast.** A host who checks in just two guests learns whether they suit each other.
- **From "There's nobody new for you to meet just now".** A guest who sees strangers in the room learns that each either doesn't suit them or is kept apart from them. They can narrow that down by changing their own wishes. At an evening for everyone, it can only mean that they're kept apart.

Guests also see when a gender becomes full, which says something of whoever has just signed up. They aren't sent the limits themselves.

No guest is told of another's own table, but anyone can see who doesn't move.

## What's proved, and what's only tested
NOTES.md has the rules and the open questions.

**Proved for every mutation** (src/state.stet):
- Only an evening's host or an admin changes it, checks guests in and out, keeps them apart, or seats them. Neither can sign up for it. The one exception is that the server, as it starts, checks out anyone whom an earlier release disabled.
- Only guests who are checked in and haven't met are seated together, and nobody is given two tables.
- Nobody is seated with someone whose gender isn't among their wishes, or whom they're kept apart from. Only the host or an admin lifts a pair, so giving up a place doesn't.
- Who meets whom can't change while anyone is signed up. By preference, nobody gets a place without a gender and wishes, and those are saved at no other evening.
- Only you write your gender, before check-in, and your wishes, until the evening is over.
- An account that's listed as disabled is never given a table, or left checked in to an evening that isn't over.
- Only the host or an admin gives a listed guest a table, changes it or clears it, and only until the evening is over. Otherwise it goes just when their place does.
- No table is given to a second guest, or is outside the evening's tables, and no change of plan cuts one that's been given.
- A guest who has their own table is only ever seated at it, or at their partner's own if that has a lower number. That two such guests aren't paired needlessly is only tested.
- Rounds start one at a time. Each keeps to the tables that the evening has then, and its seating never changes.
- A round counts as sat out for just those who are checked in and get no table. Nothing else changes that count for a guest on the list.
- A raise only comes as a round starts, and is never taken back from a guest on the list.
- No guest arrives under a name that's shown for another who is here or has left. They keep that name unless their check-in is undone.
- No sign-up or change of plan leaves an evening with more guests than places. None of those, and no change of gender, takes a gender past its limit.
- Only you write your name tag, your contact details and your cards, and a card is only for someone you've met.
- A guest who gives up their place, or is taken off the list, has their contact details, gender and wishes for that evening deleted.
- Once its rounds have begun, an evening can't be canceled, and only ends after a last call.
- No card changes after the evening ends, and an evening that has ended is never reopened.

**Proved of running the rounds** (src/rounds.stet, src/partners.stet, src/pairing.stet, src/floor_plan.stet and src/door.stet):
- The host or an admin is never refused a round, as long as they aren't on its guest list, the evening isn't over, their screen is up to date, and two guests who are there may share a table. That means that they haven't met, aren't kept apart, and fit each other's wishes.
- The round is then under way, and two who may share a table never both sit out beside an empty table. That holds whatever the pairing's search proposes, since a last step drops any bad pair and fills the gaps.
- A pair with no table of its own never passes over a better one that's left empty. Tables that are nobody's own come first, and then the lowest-numbered.
- The queue that the pairing is given has everyone who is there, in order of standing: their rounds sat out, plus any raises.
- Before that, whoever missed the previous round is raised to the lowest standing among those there who didn't, if that's higher. If any of those have the same gender and wishes, only they count. Nobody else is raised.
- The test behind "nobody new" is true just when a guest may share a table with nobody who is checked in. When that's shown is only tested.
- The host and the admins can see the guest list, the kept-apart pairs and the seating, and everyone else is refused. So is a guest of that evening who has since been made an admin.

**Proved of what a guest saves** (src/chats.stet and src/tickets.stet):
- By preference, a sign-up saves the gender and the wishes that it was given.
- Until the evening ends, a tick for any chat that you had is accepted, and replaces your last one.
- A tick or a note goes on your card for whoever you sat with in that round, and changes nothing else on that card or on any other.

**Proved of what people are told** (src/privacy.stet and src/other_queries.stet):
- A guest's list of chats has each table that they sat at and no other, with their partner's name tag and their own card.
- Once the evening has ended, it has every mutual interest as a match, with that partner's contact details unless their account is disabled.
- A refusal gets exactly the same reply as a missing card. Until the evening ends, so does any card.
- A match shows nothing of the other card but the interest that both ticked.
- Someone's contact details make no difference to the list unless they're your match. While their account is listed as disabled, the list is just as it would be if their details were blank.
- Every other query, apart from the two under People, gives the same reply whatever is on someone else's card or in their contact details, even to the host or an admin. A test compares that proof's list with the server's routes, and fails if a new query is missing from it.
- In those queries and the list of chats, someone else's wishes change nothing but the forecast and the "nobody new" message. The same goes for a kept-apart pair, apart from the desk's list of them.
- It goes for someone else's gender too, apart from the desk's guest list, and which genders an evening's page calls full. The list of all evenings is built by the same function, but is only tested.
- Someone else's own table changes none of those replies but the desk's guest list. So the room's display only has it once a round has seated them there.

These proofs use three of the code's lookups: whether two guests have met, whether one has a seat, and what's on your own card. Each is proved to agree with the saved rows. The compiler checks that just four functions can look inside a saved card, contact or wish: one that's proved to open only your own, the one that finds a match, the one that reads wishes for the seating, and the store's rules.

**Where the proofs stop:**
- They trust Stet's store and its sign-in, and don't cover the page.
- They're about calls that return. That nothing panics, in the pairing's search or elsewhere, is only tested.
- The store's rules are about this release's changes, and don't look again at rows that an older one saved.
- They go by the app's own list of disabled accounts. The compiler checks that only one function can disable or enable an account. That it keeps the list complete, and that the server's start adds those from earlier releases, is only tested.
- A gender's limit goes by the same count that the code uses, from an index. That the index counts the right rows is only tested.
- Nothing covers how long a reply takes.
- Whoever can read the server's disk can read every card and wish. Its log shows which account saved a card and when, though not what's on it.

**Checked on every save:**
- All that's proved for every mutation, above. The store's unique keys (src/rows.stet) refuse a repeated pair or a second table.
- That each of a round's table numbers exists and is used once. The proofs about rounds rest on that check, and that it never stops a round is only tested.
- These, which aren't proved: a guest who has had a chat or sat out stays on the list, a table has two different guests, wishes aren't empty, a change to the list of disabled accounts agrees with sign-in, and only an admin sets someone else's name.

**Only tested:**
- That a round fills the most tables that any seating could, and seats guests in the queue's order, and how ties in the queue are broken. The pairing is compared with a search of every seating, in rooms of up to nine.
- That own tables change nobody's seat in a round, and that no other way to pair its guests would spare a move, starting with the lowest-numbered table. That's compared with a search too.
- Whole evenings of up to seven guests, drawn at random and compared with a model (src/whole_evening.tests). Guests come late, leave and return, are disabled and enabled, change their wishes, are kept apart and are given tables, the number of tables changes, and the server restarts. This also covers the desk's figures, and that a guest's chats come once each and in order.
- That the mutations and the account routes give nothing away. An evening is played with and without a secret: a refusal, a match that's still to come, a second kind of interest, a note, contact details, a sign-in address, a wish, a gender, a kept-apart pair or an own table.
- That no route sends anyone, even an admin, the address that someone else signs in with.
- That a refusal sends no live update to the other guest or to the host.
- Which names count as the same, that a guest gets the lowest free number, and that every screen shows it. The proofs about names use the code's own `name_key` and `shown_tag`.
- That name tags, notes and contact details are saved as they were typed.
- All that the screens show, that a guest takes three lines of the desk on a phone, and what happens with races, lost replies and crashes.
- An evening of 200 guests, which is the most allowed, on the built server, another at which all 200 have one name, one of 60 women and 140 men, and one at which all 100 tables are someone's own. The last two start each round within two seconds (test/full_house.py).
- That an evening which an earlier build saved carries on as "Everyone" (test/old_evening.py), and that one from before own tables keeps its seating (test/old_seating.py).

To run it all, use `stet prove --thorough` and then `stet test --thorough --scripts`. The tests also need Python 3 and Chromium.

## The code
- src/ is the server. Start with rows.stet and state.stet for the data, access.stet and matches.stet for who may see what, partners.stet for who may share a table, pairing.stet for who sits with whom, and floor_plan.stet for where.
- site/ is the page, which starts in site/src/app.stet. share/ is for both.
- The page uses Stet's look, data_table, combobox, dialog, menus, tabs, toasts, avatar and icons. It leaves out relative_time, since a round's countdown needs seconds, and the seating is a floor plan and not a data_table, since it has to fill a projector's screen. A guest's wishes are three checkboxes and not a MultiSelect, so that every choice shows.

## Putting it online
Stet's pages are experimental, and `stet doc KNOWN.pages` lists their known bugs.

For a hosting service, run `stet release --verify --target x86_64-linux-gnu` and then `stet deploy docker`, which adds a Dockerfile and out/backup. Ship everything in out/, and give it these settings. `stet doc DEPLOY BACKUPS` has the rest.
- HOST=0.0.0.0 serves other machines, and PORT is 8080 by default. HOSTS lists the names that people call it by, separated by commas, such as notes.example.com or a router's nas.lan or nas.fritz.box. The server refuses any other, apart from an address or a local name such as localhost.
- STET_BEHIND_PROXY=https says that a proxy in front of it handles TLS. With no proxy, as on a local network, set it to `none`. Passwords and cookies then travel unencrypted.
- DATA is the folder that it saves in, which has to be on a disk that lasts. After the first start, set DATA_THERE=1, so that it won't start empty if that disk is missing. Back it up with `out/backup --from FOLDER --to NEW_FOLDER`, and never with cp.
- ADMIN_EMAIL and ADMIN_PASSWORD add an admin. Use an address that's yours, since its mail can reset the password. If no admin can sign in, a new address adds another. Any admin can demote or disable the others.
- SMTP is the mail relay's HOST:PORT, and SMTP_LOGIN is user:password@HOST if it needs a login. MAIL_FROM is the sender's address, and SITE_URL is where a mail's links lead.
