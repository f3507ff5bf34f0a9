# Reviews

## 2027-01-08, at e60c148
I found three bugs, all on the host's desk. None loses saved data, leaks a card or gives a wrong match.

### What I tried
- **On the built server:** 300 random evenings of nine guests (3,424 rounds), with comings and goings, wishes, kept-apart pairs and own tables. Every seating and match agreed with a full search written from NOTES.md.
- Eight rooms of 200 guests, some lopsided and two played until everyone had met. The slowest round took 0.4 s.
- Strangers and visitors at the host's routes, races for a place, a name, a table and a round, `kill -9` and a restart, and odd names, dates and addresses.
- **On the page:** changing a tick while the network was slow, lost or down, double presses, a second device moving the evening on, a plan that changed under a sign-up form, and the desk at 320, 820 and 1024 px.
- I didn't try 200 pages open at once, or a damaged data folder.

### Bugs
**1. The last call cuts a round short without asking.**
- Input: check in Ann, Bo and Cy, and start round 1. With 4:57 left, press "Make the last call", which is next to "Start round 2".
- Right: the host is asked first. NOTES.md says that "the host is asked to confirm if they move on early", and "Start round 2" does ask.
- Seen: no question. The room's display loses the seating and the countdown, Ann's phone loses its "Table 1" panel, and her card for Bo turns face up. Nothing brings the round back but starting another, which then doesn't ask either. Ann and Bo count as having met, so they can't be seated together again.

**2. Searching the desk for "Ted" or "Ed" finds everyone who hasn't arrived.**
- Input: guest0 to guest54 and ted sign up, and nobody is checked in. Type "Ted" in "Find a guest".
- Right: just ted, since nobody else has that in their name.
- Seen: a full page of 50 other guests, with no ted on it. With ann, bo, ed, ted and zoe expected and cy checked in, "ted" and "ed" each list all five, while "bo" lists only bo.

**3. On a tablet, "Check in" and "Check out" both read "Chec".**
- Input: open the desk of an evening that's by preference, on a touch screen 1024 px wide. Mine had 13 non-binary guests with names such as Christopher, and one own table.
- Right: the door's main buttons can be read, as they can at 820 px.
- Seen: the seating cuts them off, and the host has to scroll the table sideways.

### For the owner to decide
README.md or NOTES.md allows each of these. I saw each one, and it could hurt someone.

1. **A latecomer who ticks one more wish can wait all evening.** Eight women who want men and 16 men who want women play eight rounds, and then Max arrives. If he wants women, he has a table in round 10, and about every other round after. If he wants women and non-binary guests, of whom there are none, he sits out rounds 9 to 16. No man has just his wishes, so he starts level with the women, who never sit out. Should he start level with those who compete for the same partners?
2. **A guest with their own table can be moved while there are others they could meet without moving.** Ann has table 1, Bo has table 2, and Cy has none. Round 1 moves Bo to Ann and leaves Cy out, though nobody has sat out yet. With 16 guests at 4 tables, and the four oldest accounts owning those, two owners move in round 9, when they've yet to meet any of eight guests who have no table. Rule 24 allows both, since who sits out is settled first. But the ticket says "never needlessly", and NOTES.md's first open question says "as late as possible". Should sparing a move break ties between guests of equal standing?
3. **A guest can work out that they're kept apart from someone.** At an evening for everyone, with Ann, Bo and Cy, keep Ann and Bo apart. In round 2, Ann is told "There's nobody new for you to meet just now", though she hasn't met Bo. The desk tells the host "No guest is told", with no warning of this.
4. **A host can test a guest's wishes, and leave no trace on the desk.** Before round 1, check in only Ann and a woman who wants women. The forecast is one table if Ann wants women, and none if she doesn't. Checking both out makes them "Expected" again.
5. **A small limit gives away a gender.** With a limit of 1, anyone with an account sees non-binary places become full as that guest signs up.
6. **Two guests can still read alike.** "Sam" and "Sam" with a zero-width space aren't numbered, and nor are two names that differ only by a no-break space. Their partners' cards show the same name twice.
7. **The server keeps more than a guest might expect.** Its log names the account behind each tick, so whoever reads it can tell who filled in no card. Contact details were still in the data folder after their guest gave up the place and was told that they "will be deleted". They were gone after a restart, and `stet doc STORE.erasing` says that they can stay for a day.
