# Reviews

## 2027-01-08, at e60c148
I found three bugs, all on the host's desk. None loses saved data, leaks a card or gives a wrong match.

### What I tried
- **On the built server:** 300 random evenings of nine guests (3,424 rounds), with comings and goings, wishes, kept-apart pairs and own tables. Every seating and match agreed with a full search written from NOTES.md.
- Eight rooms of 200 guests, some lopsided and two played until everyone had met. The slowest round took 0.4 s.
- Strangers and visitors at the host's routes, races for a place, a name, a table and a round, `kill -9` and a restart, and odd names, dates and addresses.
- **On the page:** changing a tick while the network was slow, lost or down, double presses, a second device moving the evening on, a plan that changed under a sign-up form, and the desk at 320, 820 and 1024 px.
- I didn't try 200 pages open at once, or a damaged data folder.

### Bugs
**1. The last call cuts a round short without asking.**
- Input: check in Ann, Bo and Cy, and start round 1. With 4:57 left, press "Make the last call", which is next to "Start round 2".
- Right: the host is asked first. NOTES.md says that "the host is asked to confirm if they move on early", and "Start round 2" does ask.
- Seen: no question. The room's display loses the seating and the countdown, Ann's phone loses its "Table 1" panel, and her card for Bo turns face up. Nothing brings the round back but starting another, which then doesn't ask either. Ann and Bo count as having met, so they can't be seated together again.

**2. Searching the desk for "Ted" or "Ed" finds everyone who hasn't arrived.**
- Input: guest0 to guest54 and ted sign up, and nobody is checked in. Type "Ted" in "Find a guest".
- Right: just ted, since nobody else has that in their name.
- Seen: a full page of 50 other guests, with no ted on it. With ann, bo, ed, ted and zoe expected and cy checked in, "ted" and "ed" each list all five, while "bo" lists only bo.

**3. On a tablet, "Check in" and "Check out" both read "Chec".**
- Input: open the desk of an evening that's by preference, on a touch screen 1024 px wide. Mine had 13 non-binary guests with names such as Christopher, and one own table.
- Right: the door's main buttons can be read, as they can at 820 px.
- Seen: the seating cuts them off, and the host has to scroll the table sideways.

### For the owner to decide
README.md or NOTES.md allows each of these. I saw each one, and it could hurt someone.

1. **A latecomer who ticks one more wish can wait all evening.** Eight women who want men and 16 men who want women play eight rounds, and then Max arrives. If he wants women, he has a table in round 10, and about every other round after. If he wants women and non-binary guests, of whom there are none, he sits out rounds 9 to 16. No man has just his wishes, so he starts level with the women, who never sit out. Should he start level with those who compete for the same partners?
2. **A guest with their own table can be moved while there are others they could meet without moving.** Ann has table 1, Bo has table 2, and Cy has none. Round 1 moves Bo to Ann and leaves Cy out, though nobody has sat out yet. With 16 guests at 4 tables, and the four oldest accounts owning those, two owners move in round 9, when they've yet to meet any of eight guests who have no table. Rule 24 allows both, since who sits out is settled first. But the ticket says "never needlessly", and NOTES.md's first open question says "as late as possible". Should sparing a move break ties between guests of equal standing?
3. **A guest can work out that they're kept apart from someone.** At an evening for everyone, with Ann, Bo and Cy, keep Ann and Bo apart. In round 2, Ann is told "There's nobody new for you to meet just now", though she hasn't met Bo. The desk tells the host "No guest is told", with no warning of this.
4. **A host can test a guest's wishes, and leave no trace on the desk.** Before round 1, check in only Ann and a woman who wants women. The forecast is one table if Ann wants women, and none if she doesn't. Checking both out makes them "Expected" again.
5. **A small limit gives away a gender.** With a limit of 1, anyone with an account sees non-binary places become full as that guest signs up.
6. **Two guests can still read alike.** "Sam" and "Sam" with a zero-width space aren't numbered, and nor are two names that differ only by a no-break space. Their partners' cards show the same name twice.
7. **The server keeps more than a guest might expect.** Its log names the account behind each tick, so whoever reads it can tell who filled in no card. Contact details were still in the data folder after their guest gave up the place and was told that they "will be deleted". They were gone after a restart, and `stet doc STORE.erasing` says that they can stay for a day.

## 2027-01-08, a second review, at d342229
I looked where the first didn't, and found four more bugs, all in what the screens show. None loses saved data, leaks a card or gives a wrong match. No code has changed since the first review, so its three are still open.

### What I tried
All of it was on the built server, and the pages were in Chromium.
- **200 guests following live changes,** three real pages among them (a phone, the desk and the display), for 25 rounds in which everyone ticked. The other guests were scripts that polled as the page does. The seven rounds that I timed each reached them all within half a second, even on one core, and no call failed.
- **A damaged data folder:** each file cut short, emptied, removed or with a bit flipped, after a clean stop and after `kill -9`. The server either had the whole evening or refused to start, with one exception: after a kill, a journal cut in half starts from what's left, and the log says so.
- **What the replies' headers and the live polls give away.** A partner's tick didn't wake a guest's poll, or show in its reply.
- **Accounts:** joining, a wrong code, a reset link, inviting an address that's in use, ADMIN_EMAIL set to a guest's, a session that ends under a half-typed note, and a host who is demoted or disabled.
- **Forms and lists:** mistakes on the sign-up, plan, table and keep-apart forms, paging on the desk and in People, and searching for accented names.
- **Devices:** browser zoom, screen scaling, five languages and time zones, a wrong clock, a tab that's hidden during a round, and long, right-to-left and emoji names.
- I didn't try Safari, Firefox, a real phone, a real mail relay, a full disk or restoring a backup.

### Bugs
**1. The room's display can shrink the seating until nobody can read it.**
- Input: check in four guests, and start a round. Open the display in a window that's 1280 by 800 inside, with the browser's zoom at 90%.
- Right: the two tables at full size. NOTES.md says that it "shrinks the seating until all of it fits the screen", and it fits already. At 100% zoom the names are 24 px.
- Seen: the names are 5 px, on a screen that's almost empty. A reload and the next round leave them so. It also happens at 75%, and at 1920 by 953 with 90%, 75% or 67%. I never saw it at 100% or above, or at 1920 by 1080.

**2. A map link as the venue pushes a phone's dialogs off the screen.**
- Input: plan an evening whose venue is `https://www.google.com/maps/place/The+Lantern+Room/@53.4808,-2.2426,17z`. As a guest on a phone 390 px wide, open a card and press "Note to self".
- Right: the venue wraps, as a long title or name tag does, and the page fits the phone.
- Seen: the guest's page and the desk are both 586 px wide. The note's dialog runs 82 px off the right edge, with part of its text box and of "Save". The bar with "Evenings" and "Account" is out of view.

**3. A guest is sent to a table during the last call, or after they've left.**
- Input: in round 1, Ann switches to another tab. The host starts round 2, which seats her, and then makes the last call. Ann switches back.
- Right: just "Last call for cards", since the round is over.
- Seen: that, and a new toast that says "Round 2 has started. Go to table 3." If the host checks her out in place of the last call, she gets the same toast under "You've checked out".

**4. The form for a guest's table opens by itself.**
- Input: on the desk, press "Give" for Ann, who is expected. While the form is open, Ann gives up her place, and it closes. Stay on the desk, and have her sign up again.
- Right: she's back on the list, and nothing else happens.
- Seen: "A table for Ann" opens over the desk, though the host pressed nothing.

### For the owner to decide
I saw each of these. An owner could have wanted it, but it could hurt someone.

1. **A new round puts someone else's "Romance" under a guest's thumb.** In round 3, with blank cards, Ann is about to tick Romance for Bo, from round 2. Round 4 starts, and the same button for Gus, from round 3, takes that spot. A tap in the first half second was dropped with a notice, but one a second later saved Romance for Gus. If she doesn't notice, he may get her details.
2. **Keeping two guests apart doesn't stop them from matching.** Ann and Bo meet and both tick romance. The host then checks Bo out and keeps them apart, as after a complaint. At the end he gets her details, as rule 23 allows. From then on she can only withdraw them from all of her matches at once. Should the desk warn the host that she has to change her card?
3. **The countdown goes by each device's clock.** With the host's six minutes fast, a new round reads "Time's up" at once, and "Start round 2" cuts it short without the question that NOTES.md promises.
4. **A guest who was checked in to a canceled evening can't delete their gender or wishes.** Giving up the place is refused with "ask the host to check you out", and the host is refused with "This evening was canceled".
5. **An evening stays open when its host is disabled.** Ann can still sign up, and is told "ask Hal to check you in". An admin can stand in, but the desk doesn't tell them that nobody else can run it.
6. **A tap outside the note's dialog throws away what was typed,** with no question or notice. On a phone, that's also a way that people try to put the keyboard away.
