# Mutual Interest Evening

A web app for speed meeting nights, written in Stet. The host checks guests in and starts each round, and every guest's phone shows a table with someone new at it. After each chat, guests privately tick romance, friendship, both or neither. When the host ends the evening, those who ticked the same kind of interest get the contact details that the other chose to share.

At an evening for "Everyone", anyone may meet anyone. "By preference", guests give their gender and who they'd like to meet, only share a table if each wants the other, and the host can limit each gender's places. At either kind, the host can keep two guests apart, and can give a guest a table of their own, so that their partners come to them. Two who each have a table are only paired when the guests who get a seat in that round can't be paired without someone moving. They then meet at the lower-numbered one.

## Trying it
It needs Node 22.15 or later.

    ADMIN_EMAIL=you@example.com ADMIN_PASSWORD=… stet run --watch

1. Open http://127.0.0.1:8081, sign in, and plan an evening. An admin can host but can't be a guest, and makes others hosts under People.
2. Guests create an account and sign up. `stet run` prints the codes that it would mail them.
3. Run the night from the evening's desk. Its Manage menu has a display of the seating, for a projector.

People shows an admin no address but their own and those of invitations not yet accepted. To find an account, they type its whole address. So an admin can still confirm a guess at someone's address.

## Cards lie face down
**A card is face down until its author opens it, and turns face down again when the host changes their screen.** That's at a new round, the last call, a change of plan, being checked in or out, a change to their own table, and when "There's nobody new" comes or goes. A reload, or a change to their own details, does it too. So a tap on the spot where a tick's button was makes the tick that they aimed at, or none.

The rule has its limits:
- A tap that comes too late is lost, with no message. The card still says "Not ticked yet", or keeps its earlier tick, and they open it again.
- That tap goes to whatever is on the spot by then. If that's another card's "Open card", the card opens, and shows any tick or note on it. Tapping the spot again only hides it, but a guest who goes on without reading the name can still tick the wrong card.
- What a guest does themselves, such as opening another card, can move the ones that are open.

## What people can work out
Nobody is told someone else's wishes, and no guest is told who is kept apart. But people can infer some of both:
- **From the seating.** Two who share a table each want the other's gender, so each also learns something of the other's gender. Two who sit out beside an empty table, and haven't met, either don't suit each other or are kept apart.
- **From the desk's forecast.** A host who checks in just two guests learns whether they suit each other.
- **From "There's nobody new for you to meet just now".** A guest who sees strangers in the room learns that each either doesn't suit them or is kept apart from them. They can narrow that down by changing their own wishes. At an evening for everyone, it can only mean that they're kept apart.

Guests also see when a gender becomes full, which says something of whoever has just signed up. They aren't sent the limits themselves.

No guest is told of another's own table, but anyone can see who doesn't move.

## What's proved, and what's only tested
NOTES.md has the rules and the open questions, and REVIEWS.md has what reviews found. The proofs are about the server, apart from one about the desk.

**Proved of every change that's saved** (src/state.stet):

Running an evening
- Only its host or an admin changes it, checks guests in and out, keeps them apart, gives them tables or seats them. The one exception is that the server, as it starts, checks out anyone whom an earlier release disabled.
- Neither its host nor an admin can sign up for it.
- It never gets more guests than places, and no gender goes past its limit.
- It can't switch between "Everyone" and "By preference" while anyone is signed up.
- Once its rounds have begun, it can't be canceled, and only ends after a last call.
- Once it has ended, it's never reopened, and no card changes.

Seating
- Only guests who are checked in and haven't met are seated together, and nobody has two tables in a round.
- Nobody is seated against their saved wishes, or with someone they're kept apart from. Only the host or an admin lifts that, so giving up a place doesn't.
- A disabled account is never seated, or left checked in to an evening that isn't over.
- Rounds start one at a time. Each uses only tables that the evening has then, and its seating never changes.
- A round counts as sat out for just those who are checked in and get no table. Nothing else changes that count.

A table of one's own
- A guest who has one is only seated there, or at their partner's own if that has a lower number. That two such guests aren't paired needlessly is only tested.
- No table is two guests' own, or beyond the evening's number of tables, even after a change of plan.
- Only the host or an admin changes or clears it, and only until the evening is over. Otherwise a guest loses it just when they lose their place.

A guest's own details
- Only you write your name tag, your contact details and your cards, and a card is only for someone you've met.
- By preference, nobody gets a place without a gender and wishes, and no other evening saves them. Only you write your gender, before check-in, and your wishes, until the evening is over.
- If you give up your place, or are taken off the list, your contact details, gender and wishes for that evening are deleted.
- No guest is checked in under the same name as another who is here or has left. They keep their name unless their check-in is undone. Names that only look alike count as different.

**Proved of running the rounds** (src/rounds.stet, src/partners.stet, src/pairing.stet, src/table_numbers.stet and src/door.stet):

Two guests *may share a table* if they haven't met, aren't kept apart, and fit each other's wishes. A guest's *standing* is the rounds that they've sat out, plus any raise for coming late or stepping out.
- The host or an admin can always start a round if two guests who are there may share a table. The evening mustn't be over, their screen has to be up to date, and they can't be one of its guests.
- Two who may share a table never both sit out beside an empty one. That a round fills as many tables as it could is only tested.
- A guest who missed the previous round is raised to the lowest standing among those who stayed, if that's higher. If some of those have the same gender and wishes, only they count. Failing that, if some have the same gender and a wish in common, only they count. Nobody else is raised, nobody is lowered, and a raise is never taken back.
- Everyone who is there joins the queue for seats, highest standing first. That seats then go in that order is only tested.
- The table that's chosen for a pair with none of their own is the lowest-numbered that's free, with those that are nobody's own going first. That the round then seats them there is only tested.
- The server works out correctly whether a guest may share a table with anyone who is checked in. When it tells them that there's nobody new is only tested.
- The host and the admins can see the guest list, the kept-apart pairs and the seating. Everyone else is refused, and so is an admin who is a guest of that evening.

**Proved of what a guest saves** (src/chats.stet and src/tickets.stet):
- By preference, signing up saves the gender and the wishes that you gave. That a later change is saved as you made it is only tested.
- Until the evening ends, a tick for any chat that you had is accepted, and replaces your last one.
- A tick or a note goes on your card for whoever you sat with in that round, and changes nothing else on that card or on any other.

**Proved of what people are told** (src/privacy.stet and src/query_privacy.stet):

In a guest's list of chats
- It has each table that they sat at and no other, with their partner's name tag and their own card.
- Once the evening has ended, every mutual interest is a match, with that partner's contact details. A disabled account's details look just like blank ones.
- A refusal looks exactly like a missing card. Until the evening ends, so does any card of someone else's.
- A match shows nothing of the other card but the interest that both ticked.
- It tells nothing of someone's contact details unless they're your match, and nothing of anyone's gender, wishes or own table, or of who is kept apart, beyond the seating itself.

In all else that the screens load, apart from the admins' People screen
- Nothing depends on someone else's cards or contact details, even for the host or an admin.
- Someone else's wishes only affect the seating, the desk's forecast and the "nobody new" message. "What people can work out", above, says what those give away.
- The same goes for a kept-apart pair, which the desk also lists.
- It goes for someone else's gender too, except that the desk shows it, and an evening's page says which genders are full. That the list of all evenings says no more is only tested.
- Someone else's own table only shows on the desk's guest list, until a round seats them at it.

**Proved of the page** (site/src/app.stet and site/src/round_controls.stet):
- No screen starts a round or makes the last call unless the host has answered yes, or the round that it was given has no time left by that device's clock. That this is the round on the desk, that the countdown agrees, that a yes goes through, and that there's no question once time is up are only tested. The server doesn't ask.

**Where the proofs stop:**
- They trust Stet's store and its sign-in.
- Most say what can't happen. That an allowed action goes through, and saves just what was entered, is only tested unless it's listed above. That includes signing up, checking in and out, lifting a kept-apart pair, the number of an own table, and ending the evening.
- They're about calls that finish. That none crashes is only tested, and nothing covers what a reply's speed gives away.
- They cover this release's changes, and don't look again at what an older one saved.
- They go by the app's own list of disabled accounts, and its own count of each gender. That those are complete is only tested.
- Whoever can read the server's disk can read every card and wish. What's deleted can stay there for a day, and in backups for as long as they're kept. The log shows which account saved a card and when, though not what's on it.

**Checked by the compiler:**
- Just four functions can look inside a saved card, contact or wish: one that's proved to open only your own, the one that finds a match, the one that reads wishes for the seating, and the store's rules.
- Only one function can disable or enable an account.

**Checked on every save:**
- All that's proved of every change, above. The store's unique keys (src/rows.stet) refuse a repeated pair or a second table.
- That each of a round's table numbers exists and is used once. The proofs about rounds rest on that check, and that it never stops a round is only tested.
- These, which aren't proved: a guest who has had a chat or sat out stays on the list, a table has two different guests, wishes aren't empty, a change to the list of disabled accounts agrees with sign-in, and only an admin sets someone else's name.

**Only tested:**
- That a round fills the most tables that any seating could, and seats guests in the queue's order, and how ties in the queue are broken. The pairing is compared with a search of every seating, in rooms of up to nine.
- That own tables change nobody's seat in a round, and that no other way to pair its guests would spare a move, starting with the lowest-numbered table. That's compared with a search too.
- Whole evenings of up to seven guests, drawn at random and compared with a model (src/whole_evening.tests). Guests come late, leave and return, are disabled and enabled, change their wishes, are kept apart and are given tables, the number of tables changes, and the server restarts. This also covers the desk's figures, and that a guest's chats come once each and in order.
- That the proofs of what people are told leave out no query, apart from the two under People.
- That saving something, joining or signing in gives nothing away. An evening is played with and without a secret: a refusal, a match that's still to come, a second kind of interest, a note, contact details, a sign-in address, a wish, a gender, a kept-apart pair or an own table.
- That no route sends anyone, even an admin, the address that someone else signs in with.
- That a refusal sends no live update to the other guest or to the host.
- Which names count as the same, that a guest whose name is taken gets the lowest free number, and that every screen shows it.
- That name tags, notes and contact details are saved as they were typed.
- That nothing a host does brings a tick's button to a new spot, or turns up a tick or a note.
- That the door's buttons show whole from 320 to 1400 px, and that the room's display is as large as fits at zooms from 33% to 500% (test/zoomed_display.py). Layout is only tested in Chromium.
- All that the screens show, that a guest takes three lines of the desk on a phone, and what happens with races, lost replies and crashes.
- An evening of 200 guests, which is the most allowed, on the built server, another at which all 200 have one name, one of 60 women and 140 men, and one at which all 100 tables are someone's own. The last two start each round within two seconds (test/full_house.py).
- That an evening which an earlier build saved carries on as "Everyone" (test/saved_before_preferences.py), and that one from before own tables keeps its seating (test/saved_before_own_tables.py).

To run it all, use `stet prove --thorough` and then `stet test --thorough --scripts`. The tests also need Python 3 and Chromium.

## The code
- src/ is the server. Start with rows.stet and state.stet for the data, access.stet and matches.stet for who may see what, partners.stet for who may share a table, pairing.stet for who sits with whom, and table_numbers.stet for where.
- site/ is the page, which starts in site/src/app.stet. share/ is for both.
- The page uses Stet's look, data_table, combobox, dialog, menus, tabs, toasts, avatar and icons. It leaves out relative_time, since a round's countdown needs seconds, and the seating is a floor plan and not a data_table, since it has to fill a projector's screen. A guest's wishes are three checkboxes and not a MultiSelect, so that every choice shows.

## Putting it online
Stet's pages are experimental, and `stet doc KNOWN.pages` lists their known bugs.

For a hosting service, run `stet release --verify --target x86_64-linux-gnu` and then `stet deploy docker`, which adds a Dockerfile and out/backup. Ship everything in out/, and give it these settings. `stet doc DEPLOY BACKUPS` has the rest.
- HOST=0.0.0.0 serves other machines, and PORT is 8080 by default. HOSTS lists the names that people call it by, separated by commas, such as notes.example.com or a router's nas.lan or nas.fritz.box. The server refuses any other, apart from an address or a local name such as localhost.
- STET_BEHIND_PROXY=https says that a proxy in front of it handles TLS. With no proxy, as on a local network, set it to `none`. Passwords and cookies then travel unencrypted.
- DATA is the folder that it saves in, which has to be on a disk that lasts. After the first start, set DATA_THERE=1, so that it won't start empty if that disk is missing. Back it up with `out/backup --from FOLDER --to NEW_FOLDER`, and never with cp.
- ADMIN_EMAIL and ADMIN_PASSWORD add an admin. Use an address that's yours, since its mail can reset the password. If no admin can sign in, a new address adds another. Any admin can demote or disable the others.
- SMTP is the mail relay's HOST:PORT, and SMTP_LOGIN is user:password@HOST if it needs a login. MAIL_FROM is the sender's address, and SITE_URL is where a mail's links lead.
