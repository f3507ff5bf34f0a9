# Notes

## Open questions
None.

## Rules that always hold
Who may see and do what:

1. A **visitor** can only join, sign in or reset a password.
2. A **guest** is anyone with an account. They see each evening's details, and sign up for it. Of the other guests, their own screen shows only the name tags of those they've been seated with, and the contact details of their matches.
3. A **host** also plans evenings. Only an evening's host, while they have that role, or an admin sees its guest list, genders and seating, or runs it. That means changing, ending or canceling it, checking guests in and out, starting rounds, and, until it's over, keeping listed guests apart and giving, changing or clearing their tables. A host can't sign up for their own evening.
4. An **admin** also gives out roles, and finds an account by typing its whole address in any letter case. They can't sign up. If they did so before they had the role, they keep their place, and are only a guest at that evening.
5. Only you write your name tag, your contact details, your gender, your wishes and your cards. A name tag and a gender can change until you're checked in, wishes until the evening is over, and contact details at any time.

What stays private:

6. No role shows anyone else's cards, notes or matches, or any count of cards, since in a small room that tells a refusal from a missing card. Those two look alike to the other guest too.
7. Contact details appear only once the evening has ended, only to a partner who ticked the same kind of interest, and never while their owner's account is disabled.
8. A match shows only the interest that both ticked. If you ticked both kinds and they ticked friendship, they never learn of the romance.
9. Nobody is told someone else's wishes. No guest is told another's gender or own table, or who is kept apart, and the room's display shows none of these. README.md says what people can still work out.
10. Nobody is told the address that someone else signs in with, unless they typed it or a match chose to share it. An admin is sent only their own, and those of invitations not yet accepted, whichever admin sent them.

Seating:

11. No two guests are seated together twice in an evening. Nobody has two tables in one round, and a table has exactly two guests.
12. Only guests who are checked in are seated, and never a disabled account.
13. No round seats two guests together against the wishes of either, or while they're kept apart. A table stays empty rather than break this. They stay kept apart for that evening until the host lifts it, even if one gives up their place and signs up again.
14. A round fills as many of the evening's tables as these rules allow, and favors whoever has the highest *standing*. That's the rounds that they've sat out, plus any raises. A guest has sat out just the rounds in which they were checked in and got no table.
15. A latecomer starts level with the guests most like them. As a round starts, each checked-in guest who missed the previous one is raised to the lowest standing among their peers. Those are the first of these groups that has anyone who was there for the previous round and is checked in now: guests with the same gender and wishes, guests with the same gender and a wish in common, and everyone. If nobody stayed, nobody is raised. Nobody who stayed is raised, nobody is lowered, and a raise lasts for the evening.
16. Who sits out is decided first, by rule 14, so no table stays empty and nobody sits out to save a move. Two guests who each have a table of their own are paired only if that round's guests can't be paired without a move, and they meet at the lower number. Otherwise a guest who has one is never seated at another.
17. No table is two guests' own, and each is from 1 to the evening's number of tables, which the host can't cut below one that's been given.
18. Rounds start one at a time, and a round's seating never changes. One that shows time left on the desk is never cut short, by the next round or the last call, unless the host confirms it.

The guest list:

19. An evening has no more guests than places, and no gender has more than its limit, so the host can't cut either below the number who have signed up. A limit may exceed the places, but adds none.
20. An evening is for "Everyone" or "By preference", and that can't change while anyone is signed up. Each guest of one that's by preference has a gender and at least one wish, and no other guest has either.
21. A guest's name tag, contact details, gender, wishes and own table are deleted with their place, and not when they're checked out. A guest who has had a chat or has sat out stays on the list.
22. No guest arrives under a name that's shown for another who is checked in or has left.

Cards:

23. A card is only for someone you've met, and can only change until the evening ends. An evening is never reopened, so nobody can change a card to find out what the other person ticked.
24. Nothing that the host does turns a guest's tap into a tick for someone else, and a tick or a note is never turned up unasked. So a card lies face down until its author opens it, and turns down again when the host changes their screen. That's at a new round, the last call, a change of plan, being checked in or out, a change to their own table, and when "There's nobody new" comes or goes. A reload, or a change to their own details, does it too.

## Other rules
Planning and signing up:
- An evening's date and time are the venue's own, with no time zone. A date counts as passed at noon UTC on the next day. An evening can't be planned for such a date, and is then listed only for its host, its guests and the admins.
- An evening can be canceled until its first round. After that it can only be ended, after a last call. Starting another round takes the last call back.
- Sign-ups stay open during the rounds, for walk-ins, until the places are gone or the date has passed. So a host who runs an evening on a later day has to change its date.
- "Everyone" is the default. By preference, the genders are woman, man and non-binary. Nothing is preselected, and the form says who sees each answer.
- A gender's limit is from 0 to 200, or blank for none, and the form says that it adds no places. Guests see which genders are full, but not the limits or the counts. The desk shows how many of each are signed up and here.
- Contact details are entered for each evening, and may all be blank. The address that someone signs in with is never filled in for them. Their matches see any later change.
- Until a guest is checked in, they can give up their place, or the host can remove them. They can then sign up again.

The door:
- A name that's taken at check-in is shown everywhere with the lowest number from 2 that makes it free, as in "Sam 2", and that guest's screen tells them. Signing up says nothing of who else is coming. Names are compared without letter case or spaces at either end, and a run of spaces counts as one, since that's how it's drawn. A guest keeps the name for the evening, unless their check-in is undone, which brings back what they typed.
- Checking someone out before their first round undoes their check-in. Someone who leaves later keeps their cards and matches, and can be checked in again.
- Disabling an account checks that guest out of every evening that isn't over. They keep their place, and can't be checked in until they're enabled. Enabling checks nobody in. Meanwhile their matches at any evening see just what they would if the contact details were blank.
- The host can keep two guests apart even if they've met. If one then gives up their place, the desk shows the pair under the name on their account, and it can still be lifted. Nobody sees the pairs once the evening is over.

The rounds:
- Among guests of equal standing, a seat goes to whoever sat out latest, then to whoever has had the fewest chats, and then to the older account. Screens count only the rounds really sat out, and not raises.
- A change to wishes, to who is kept apart or to an own table counts from the next round. The desk, the forecast and the guests' screens follow it at once.
- If one of several guests has to leave their own table, those with the lowest-numbered tables are spared first. So a host should give the lowest number to whoever can least move.
- Pairs with no table of their own take the lowest-numbered tables that are nobody's own, whether or not an owner is there. If those run out, they take the lowest-numbered that their owners aren't using in that round.
- If no two guests who are there may share a table, the round is refused with "There are no new pairs to seat". With fewer than two there, the host is asked to check in two first.
- A guest who is sitting out, and may share a table with nobody who is checked in, is told "There's nobody new for you to meet just now", with no reason. That round still counts as sat out.
- Two guests who were seated count as having met, and neither as sitting out, even if one slipped away. Both keep the card. They can be seated together again at another evening, where their old cards don't count.
- Nothing happens when a round's countdown runs out, except that the host can then move on without being asked.

The screens:
- A card has room for a private note, and one that's being typed stays open when the cards turn face down. At the last call, each guest is reminded of their own blank cards.
- A guest's own gender and wishes are folded away on their screen, and fold again at each round.
- A guest who has a table is told "Your own table is 9" until the evening is over, even before check-in or after they've left.
- A phone number is shown as typed. Its link keeps a leading plus, and drops spaces, dashes, dots and parentheses. One with anything else in it, such as an extension, isn't a link, since that could dial the wrong number.
- At every width from 320 to 1400 px, the desk shows each "Check in" and "Check out" whole, and doesn't scroll sideways. Below 1152 px, the seating goes under the guest list.
- On a phone, each guest takes at most three lines of the desk. Names that don't fit on one line are cut short there, and the form for that guest's table has them in full.
- The room's display shows the seating at full size whenever that fits, at any zoom. Otherwise it shrinks it, in steps of 2% and to a fifth at most, just until all of it fits the screen.
