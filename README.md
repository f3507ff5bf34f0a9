# Mutual Interest Evening

This is a web app for running a speed meeting night, written in Stet. The host checks guests in and starts each round, and every guest's phone shows a table with someone new at it. Whoever has sat out most gets a seat first. After each chat, guests privately tick romance, friendship, both or neither. When the host ends the evening, two guests who ticked the same kind of interest get the contact details that the other chose to share.

## Running an evening
You need Stet, and Node 22.15 or later. Run this in the project's folder. It saves in data/, and prints the mail that it would send.

    ADMIN_EMAIL=you@example.com ADMIN_PASSWORD=only-for-trying-it stet run --watch

The app is then at http://127.0.0.1:8081. To play a small evening, give each of three people a browser profile of their own.

1. **Plan it.** Sign in with that address and password, and press "Plan an evening". Give it a title, a venue, today's date and a time, and press "Open for sign-ups". You're now at the evening's desk.
2. **Sign up.** As Ann, press "Create an account", and use ann@example.com. The code that it asks for is in the terminal. Open the evening, type a name and a phone number to share, and press "Sign up". Do the same as Bo.
3. **Start a round.** On the desk, press "Check in" for each of them, and then "Start round 1". Both of their pages now say "Table 1". With more guests, you'd start another round whenever the countdown runs out.
4. **Fill in the cards.** Each guest presses "Open card". Have Ann tick "Both", and Bo "Friendship".
5. **End it.** On the desk, press "Make the last call", and "Move on" if it asks. Then press "End the evening" and "End it". Ann and Bo are each told "You both ticked friendship", and get the other's number.

A host has more choices than that:
- At an evening for "Everyone", anyone may meet anyone. At one "By preference", guests give their gender and who they'd like to meet, and only share a table if each wants the other. The host can then limit each gender's places.
- On the desk, the host can keep two guests apart, or give a guest a table of their own, so that their partners come to them.
- The desk's Manage menu changes the plan, and opens a display of the seating for a projector.
- An admin makes other people hosts, under People.

NOTES.md has the full rules.

## What's proved, and what's only tested
To check all of this, run `stet prove --thorough` and then `stet test --thorough --scripts`. The tests also need Python 3 and Chromium.

**These are proved of every change that's saved,** and checked again on every save (src/state.stet):
- Only an evening's host or an admin runs it, and neither can sign up for it. The one exception is that the server, as it starts, checks out anyone whom an earlier release disabled.
- An evening never gets more guests than places, and no gender goes past its limit.
- Once the rounds have begun, it only ends after a last call. After that it's never reopened, and no card changes.
- Two guests are only seated together if both are checked in, they haven't met, they aren't kept apart, and it's against neither's saved wishes. Nobody has two tables in a round, and a disabled account has none.
- A round's seating never changes, and the round counts as sat out for just those who are checked in and get no table.
- No table is two guests' own, and a guest only leaves theirs for a partner's that has a lower number.
- Only you write your name tag, contact details, gender, wishes and cards. If you lose your place, your contact details, gender and wishes are deleted.
- No guest arrives under the same name as another who is here or has left.

**These are proved of running the rounds:**
- Its host, or an admin who isn't one of its guests, can always start a round if the evening isn't over, their screen is up to date, and two guests who are there may share a table. Two such guests never both sit out beside an empty table.
- Everyone who is there joins the queue for seats, highest standing first. Latecomers are raised just as NOTES.md says, nobody who stayed is raised, and nobody is lowered.
- The page only starts a round or makes the last call if the host has answered yes, or the round that it was given has no time left by that device's clock. The server doesn't ask.

**These are proved of the cards, and of what people are told** (src/chats.stet, src/privacy.stet and src/query_privacy.stet):
- Until the evening ends, a tick for any chat that you had is accepted. It changes only your card for that partner.
- A guest's list of chats has each table that they sat at, and no other. Once the evening has ended, it has every mutual interest as a match, with that partner's contact details unless their account is disabled.
- In that list, a refusal looks exactly like a missing card. A match shows only the interest that both ticked, and only a match shows anyone's contact details.
- Nothing else that the screens load depends on someone else's cards or contact details, even for the host or an admin. The admins' People screen is outside this proof.
- Only the host and the admins get the guest list, the kept-apart pairs and the whole seating.
- In what those screens load, someone else's wishes only affect the seating, the desk's forecast and the "nobody new" message. The same goes for kept-apart pairs, and for others' own tables and genders, except that the desk shows them, and an evening's page says which genders are full. That the list of all evenings says no more of genders is only tested.

The compiler also checks that just four functions can look inside a saved card, contact or wish. A few rules are checked on every save but aren't proved, such as that a guest who has taken part stays on the list, and that each of a round's table numbers exists and is used once. The proofs about rounds rest on that last check.

**The rest is only tested,** and that includes the following:
- A round fills as many tables as it could, gives seats in the queue's order, and moves nobody from their own table needlessly. Small rooms are compared with a search of every seating, and whole evenings with a model (src/whole_evening.tests).
- An allowed action goes through and saves just what was entered, unless it's listed above. Most of the proofs only say what can't happen.
- Saving something, joining or signing in gives no secret away, and nobody is sent the address that someone else signs in with.
- The screens show the right things, nothing that a host does brings a tick's button to a new spot, and races, lost replies and crashes do no harm.
- Evenings of 200 guests run on the built server, and evenings that earlier builds saved still open (test/). One from before the choice of who meets whom is for "Everyone".

The proofs trust Stet's store and its sign-in, and the app's own list of disabled accounts and count of each gender. They're about calls that finish, and say nothing of what a reply's speed gives away, or of what an older release saved.

## Limits and known faults
**Three faults are known, and haven't been fixed:**
- Searching the desk for "Ted" or "Ed" finds every guest who hasn't arrived, since the search also matches "Expected".
- A guest who comes back to their tab can be told "Go to table 3" during the last call, or after they've been checked out.
- If a guest gives up their place while the form for their table is open on the desk, the form opens again by itself when they next sign up.

**People can work out some of what they aren't told:**
- Two who share a table each want the other's gender. Two who haven't met, and sit out beside an empty table, either don't suit each other or are kept apart.
- A host who checks in just two guests learns from the forecast whether they suit each other. Before their first round, checking them out again leaves no trace on the desk.
- A guest who is told "There's nobody new for you to meet just now" learns that each stranger in the room doesn't suit them or is kept apart from them, and can narrow that down by changing their wishes. At an evening for everyone, it can only mean that they're kept apart.
- Guests see when a gender becomes full, so a small limit can give away the gender of whoever has just signed up. Anyone can see who never changes tables.
- An admin can confirm a guess at someone's address, by typing all of it under People.
- Whoever can read the server's disk can read every card and wish. What's deleted can stay there for a day, and in backups for as long as they're kept. The log shows which account saved a card and when, though not what's on it.

**A host should know these:**
- An evening has at most 200 places and 100 tables. The app mails only account codes and links, and not results, changes of plan or cancellations.
- Keeping two guests apart changes no card or match. If they've already ticked each other, they still match unless one of them changes that card before the end.
- Who sits out is decided first, so a guest can be moved from their own table while there are still others whom they could meet there. A short evening may never pair two guests who each have a table, and one that runs until everyone has met may take a few more rounds.
- The countdown is only a guide, and goes by each device's own clock. If the host's is fast, a round can be cut short with no question.
- Names that only look alike, as with an invisible character or a Cyrillic "а", aren't numbered, and nor are namesakes whom an earlier release checked in. The desk shows the name on each account.
- An evening stays open for sign-ups if its host is disabled or loses the role, and nobody tells the admins to stand in.

**A guest can run into these:**
- Cards turn face down when the host changes the screen, so a tap that comes too late is lost, with no message. If it lands on another card's "Open card", that card shows its tick and note, and a guest who goes on without reading the name can tick the wrong one. Opening a card can also move the others.
- A tap outside a note's dialog throws away what was typed.
- A guest who was checked in to an evening that's then canceled can't delete their gender or wishes.

Stet's pages are experimental. The layout has only been tested in Chromium, and not on a real phone.

## The code
The server is in src/, the page starts in site/src/app.stet, and share/ is for both. AGENTS.md says what to take care of when you change them.
- rows.stet and state.stet have the data, and access.stet and matches.stet say who may see what.
- rounds.stet moves an evening through its stages. To start a round, it raises latecomers (raises.stet), lines up the guests (queue.stet), finds who may share a table (partners.stet), pairs them (pairing.stet), picks their tables (table_numbers.stet) and saves the result (round_records.stet).
- The page uses Stet's look, data_table, combobox, dialog, menus, tabs, toasts, avatar and icons. It leaves out relative_time, since a round's countdown needs seconds. The seating is a floor plan and not a data_table, since it has to fill a projector's screen, and a guest's wishes are three checkboxes and not a MultiSelect, so that every choice shows.

## Putting it online
For a hosting service, run `stet release --verify --target x86_64-linux-gnu` and then `stet deploy docker`, which adds a Dockerfile and out/backup. Ship everything in out/, and give it these settings.
- HOST=0.0.0.0 serves other machines, and PORT is 8080 by default. HOSTS lists the names that people call it by, separated by commas, such as notes.example.com or a router's nas.lan or nas.fritz.box. The server refuses any other, apart from an address or a local name such as localhost.
- STET_BEHIND_PROXY=https says that a proxy in front of it handles TLS. With no proxy, as on a local network, set it to `none`. Passwords and cookies then travel unencrypted.
- DATA is the folder that it saves in, which has to be on a disk that lasts. After the first start, set DATA_THERE=1, so that it won't start empty if that disk is missing. Back it up with `out/backup --from FOLDER --to NEW_FOLDER`, and never with cp.
- ADMIN_EMAIL and ADMIN_PASSWORD add an admin. Use an address that's yours, since its mail can reset the password. If no admin can sign in, a new address adds another. Any admin can demote or disable the others.
- SMTP is the mail relay's HOST:PORT, and SMTP_LOGIN is user:password@HOST if it needs a login. MAIL_FROM is the sender's address, and SITE_URL is where a mail's links lead.
