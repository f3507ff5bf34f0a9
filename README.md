# Mutual Interest Evening

A web app for speed meeting nights, written in Stet. The host checks guests in and starts each round, and every guest's phone shows a table with someone new at it. After each chat, guests privately tick romance, friendship, both or neither. When the host ends the evening, those who ticked the same kind of interest get the contact details that the other chose to share.

## Trying it
It needs Node 22.15 or later.

    ADMIN_EMAIL=you@example.com ADMIN_PASSWORD=… stet run --watch

1. Open http://127.0.0.1:8081, sign in, and plan an evening. An admin can host but can't be a guest, and makes others hosts under People.
2. Guests create an account and sign up. `stet run` prints the codes that it would mail them.
3. Run the night from the evening's desk. Its Manage menu has a display of the seating, for a projector.

People shows an admin no address but their own and those of invitations not yet accepted. To find an account, they type its whole address. So an admin can still confirm a guess at someone's address.

## What's proved, and what's only tested
NOTES.md has the rules and the open questions.

**Proved for every mutation** (src/state.stet):
- Only an evening's host or an admin changes it, checks guests in and out, or seats them. Neither can sign up for it. The one exception is that the server, as it starts, checks out anyone whom an earlier release disabled.
- Only guests who are checked in and haven't met are seated together, and nobody is given two tables.
- An account that's listed as disabled is never given a table, or left checked in to an evening that isn't over.
- Rounds start one at a time. Each keeps to the tables that the evening has then, and its seating never changes.
- A round counts as sat out for just those who are checked in and get no table. Nothing else changes that count for a guest on the list.
- A raise only comes as a round starts, and is never taken back from a guest on the list.
- No guest arrives under a name that's shown for another who is here or has left. They keep that name unless their check-in is undone.
- No sign-up or change of plan leaves an evening with more guests than places.
- Only you write your name tag, your contact details and your cards, and a card is only for someone you've met.
- A guest who gives up their place, or is taken off the list, has their contact details for that evening deleted.
- Once its rounds have begun, an evening can't be canceled, and only ends after a last call.
- No card changes after the evening ends, and an evening that has ended is never reopened.

**Proved of running the rounds** (src/rounds.stet, src/pairing.stet and src/door.stet):
- The host or an admin is never refused a round, as long as they aren't on its guest list, the evening isn't over, their screen is up to date, and two guests who are there haven't met.
- The round is then under way, and two strangers never both sit out beside an empty table. That holds whatever the pairing's search proposes, since a last step drops any bad pair and fills the gaps.
- The queue that the pairing is given has everyone who is there, in order of standing: their rounds sat out, plus any raises.
- Before that, whoever missed the previous round is raised to the lowest standing among those there who didn't, if that's higher. Nobody else is raised.
- The host and the admins can see the guest list and the seating, and everyone else is refused. So is a guest of that evening who has since been made an admin.

**Proved of what a guest saves** (src/chats.stet):
- Until the evening ends, a tick for any chat that you had is accepted, and replaces your last one.
- A tick or a note goes on your card for whoever you sat with in that round, and changes nothing else on that card or on any other.

**Proved of what people are told** (src/privacy.stet and src/other_queries.stet):
- A guest's list of chats has each table that they sat at and no other, with their partner's name tag and their own card.
- Once the evening has ended, it has every mutual interest as a match, with that partner's contact details unless their account is disabled.
- A refusal gets exactly the same reply as a missing card. Until the evening ends, so does any card.
- A match shows nothing of the other card but the interest that both ticked.
- Someone's contact details make no difference to the list unless they're your match. While their account is listed as disabled, the list is just as it would be if their details were blank.
- Every other query, apart from the two under People, gives the same reply whatever is on someone else's card or in their contact details, even to the host or an admin. A test compares that proof's list with the server's routes, and fails if a new query is missing from it.

These proofs use three of the code's lookups: whether two guests have met, whether one has a seat, and what's on your own card. Each is proved to agree with the saved rows. The compiler checks that just two functions can look inside a saved card or contact, and one of them is proved to open only your own.

**Where the proofs stop:**
- They trust Stet's store and its sign-in, and don't cover the page.
- They're about calls that return. That nothing panics, in the pairing's search or elsewhere, is only tested.
- The store's rules are about this release's changes, and don't look again at rows that an older one saved.
- They go by the app's own list of disabled accounts. The compiler checks that only one function can disable or enable an account. That it keeps the list complete, and that the server's start adds those from earlier releases, is only tested.
- Nothing covers how long a reply takes.
- Whoever can read the server's disk can read every card. Its log shows which account saved a card and when, though not what's on it.

**Checked on every save:**
- All that's proved for every mutation, above. The store's unique keys (src/rows.stet) refuse a repeated pair or a second table.
- These, which aren't proved: a guest who has had a chat or sat out stays on the list, a table has two different guests, a change to the list of disabled accounts agrees with sign-in, and only an admin sets someone else's name.

**Only tested:**
- That a round fills the most tables that any seating could, and seats guests in the queue's order, and how ties in the queue are broken. The pairing is compared with a search of every seating, in rooms of up to nine.
- Whole evenings of up to seven guests, drawn at random and compared with a model (src/whole_evening.tests). Guests come late, leave and return, are disabled and enabled, the number of tables changes, and the server restarts. This also covers the desk's figures, and that a guest's chats come once each and in order.
- That the mutations and the account routes give nothing away. An evening is played with and without a secret: a refusal, a match that's still to come, a second kind of interest, a note, contact details or a sign-in address.
- That no route sends anyone, even an admin, the address that someone else signs in with.
- That a refusal sends no live update to the other guest or to the host.
- Which names count as the same, that a guest gets the lowest free number, and that every screen shows it. The proofs about names use the code's own `name_key` and `shown_tag`.
- That name tags, notes and contact details are saved as they were typed.
- All that the screens show, and what happens with races, lost replies and crashes.
- An evening of 200 guests, which is the most allowed, on the built server, and another at which all 200 have one name (test/full_house.py).

To run it all, use `stet prove --thorough` and then `stet test --thorough --scripts`. The tests also need Python 3 and Chromium.

## The code
- src/ is the server. Start with rows.stet and state.stet for the data, access.stet and matches.stet for who may see what, and pairing.stet for the seating.
- site/ is the page, which starts in site/src/app.stet. share/ is for both.
- The page uses Stet's look, data_table, dialog, menus, tabs, toasts, avatar and icons. It leaves out relative_time, since a round's countdown needs seconds, and the seating is a floor plan and not a data_table, since it has to fill a projector's screen.

## Putting it online
Stet's pages are experimental, and `stet doc KNOWN.pages` lists their known bugs.

For a hosting service, run `stet release --verify --target x86_64-linux-gnu` and then `stet deploy docker`, which adds a Dockerfile and out/backup. Ship everything in out/, and give it these settings. `stet doc DEPLOY BACKUPS` has the rest.
- HOST=0.0.0.0 serves other machines, and PORT is 8080 by default. HOSTS lists the names that people call it by, separated by commas, such as notes.example.com or a router's nas.lan or nas.fritz.box. The server refuses any other, apart from an address or a local name such as localhost.
- STET_BEHIND_PROXY=https says that a proxy in front of it handles TLS. With no proxy, as on a local network, set it to `none`. Passwords and cookies then travel unencrypted.
- DATA is the folder that it saves in, which has to be on a disk that lasts. After the first start, set DATA_THERE=1, so that it won't start empty if that disk is missing. Back it up with `out/backup --from FOLDER --to NEW_FOLDER`, and never with cp.
- ADMIN_EMAIL and ADMIN_PASSWORD add an admin. Use an address that's yours, since its mail can reset the password. If no admin can sign in, a new address adds another. Any admin can demote or disable the others.
- SMTP is the mail relay's HOST:PORT, and SMTP_LOGIN is user:password@HOST if it needs a login. MAIL_FROM is the sender's address, and SITE_URL is where a mail's links lead.
