# Mutual Interest Evening

A web app for speed meeting nights, written in Stet. The host checks guests in and starts each round, and every guest's phone shows a table with someone new at it. After each chat, guests privately tick romance, friendship, both or neither. When the host ends the evening, those who ticked the same kind of interest get the contact details that the other chose to share.

## Trying it
It needs Node 22.15 or later.

    ADMIN_EMAIL=you@example.com ADMIN_PASSWORD=… stet run --watch

1. Open http://127.0.0.1:8081, sign in, and plan an evening. An admin can host, and makes others hosts under People.
2. Guests create an account and sign up. `stet run` prints the codes that it would mail them.
3. Run the night from the evening's desk. Its Manage menu has a display of the seating, for a projector.

## What's proved, and what's only tested
NOTES.md has the rules and the open questions. The proofs trust Stet's store and its sign-in.

**Proved for every mutation** (src/state.stet):
- Only an evening's host or an admin changes it, checks guests in and out, or seats them.
- Only guests who are checked in are seated, and a round's tables never change once it has started.
- Only you write your name tag, your contact details and your cards.
- No card changes after the evening ends, and an evening that has ended is never reopened.

**Proved of the query that gives a guest their chats and matches** (src/privacy.stet):
- A refusal gets exactly the same reply as a missing card. Until the evening ends, so does any card.
- A match shows nothing of the other card but the interest that both ticked.
- Someone's contact details make no difference to the reply unless they're your match.
- The function that it asks finds every mutual interest, with the right person's details.

Those proofs share two lookups with the code, which are only tested: whether two guests have met, and what's on your own card. That the reply lists each of your chats is only tested too. The compiler checks that just two functions can look inside a saved card or contact, and one of them is proved to open only your own. That the other routes give nothing away is tested, by playing an evening with and without a secret, though those tests report a few writes that they could not try. Nothing covers how long a reply takes, and whoever can read the server's disk can read every card.

**Checked on every save,** by the store's unique keys (src/rows.stet): no two guests are seated together twice in an evening, and nobody has two tables in one round.

**Only tested:**
- A round fills as many tables as it can, and favors whoever has sat out most. The pairing is compared with a search of every seating, in rooms of up to nine.
- Who may see the guest list and the seating, and the limit on places.
- All that the screens show, and what happens with races, lost replies and crashes.
- An evening of 200 guests, which is the most allowed, on the built server (test/full_house.py).

To run it all, use `stet prove --thorough` and then `stet test --thorough --scripts`. The tests also need Python 3 and Chromium.

## The code
- src/ is the server. Start with rows.stet and state.stet for the data, access.stet and matches.stet for who may see what, and pairing.stet for the seating.
- site/ is the page, which starts in site/src/app.stet. share/ is for both.
- The page uses Stet's look, data_table, dialog, menus, tabs, toasts, avatar and icons. It leaves out relative_time, since a round's countdown needs seconds, and the seating is a floor plan and not a data_table, since it has to fill a projector's screen.

## Putting it online
Stet's pages are experimental, and `stet doc KNOWN.pages` lists their known bugs.

For a hosting service, run `stet release --verify --target x86_64-linux-gnu` and then `stet deploy docker`, which adds a Dockerfile and out/backup. Ship everything in out/, and give it these settings. `stet doc DEPLOY BACKUPS` has the rest.
- HOST=0.0.0.0 serves other machines, and PORT is 8080 by default. HOSTS lists the names that people call it by, separated by commas, such as notes.example.com or a router's nas.lan or nas.fritz.box. The server refuses any other, apart from an address or a local name such as localhost.
- STET_BEHIND_PROXY=https says that a proxy in front of it handles TLS. With no proxy, as on a local network, set it to `none`. Passwords and cookies then travel unencrypted.
- DATA is the folder that it saves in, which has to be on a disk that lasts. After the first start, set DATA_THERE=1, so that it won't start empty if that disk is missing. Back it up with `out/backup --from FOLDER --to NEW_FOLDER`, and never with cp.
- ADMIN_EMAIL and ADMIN_PASSWORD add an admin. Use an address that's yours, since its mail can reset the password. If no admin can sign in, a new address adds another. Any admin can demote or disable the others.
- SMTP is the mail relay's HOST:PORT, and SMTP_LOGIN is user:password@HOST if it needs a login. MAIL_FROM is the sender's address, and SITE_URL is where a mail's links lead.
