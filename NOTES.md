# Notes

## Open questions
None.

## Rules that always hold
Who may see and do what:
- A **visitor** can only join, sign in or reset a password.
- A **guest** is anyone with an account. They see each evening's details, and sign up for it. Of the other guests, their own screen shows only the name tags of those they've been seated with, and the contact details of their matches.
- A **host** also plans evenings. For their own, they see the guest list, each guest's gender and the seating, check guests in and out, keep two apart, give a guest a table of their own, start rounds, and end or cancel the evening. They can put the current seating on a screen for the room.
- An **admin** also gives out roles, finds an account by typing its whole address in any letter case, and can stand in for an evening's host. They can't sign up. If they did so before they had the role, they keep their place, and are only a guest at that evening.
- No role shows anyone else's cards, notes, matches, or the contact details that they entered.
- Other guests never see a gender, and the room's display shows no gender, wish or kept-apart pair.
- Other guests and the room's display aren't told whose own a table is, beyond what the seating shows.
- Nobody, in any role, is told someone else's wishes, and no guest is told who is kept apart, beyond what the seating, the forecast and the "nobody new" message let them infer.
- The host sees no count of cards, and nor does anyone else, since in a small room that tells a refusal from a missing card. Each guest is reminded of their own blank cards at the last call.
- Nobody, in any role, is told the address that someone else signs in with, unless they typed it or a match chose to share it. An admin is sent only their own, and those of invitations not yet accepted, whichever admin sent them.

Seating:
1. No two guests are seated together twice in an evening.
2. Nobody has two tables in one round, and a table has exactly two guests.
3. Only guests who are checked in are seated.
4. A round fills as many of the evening's tables as these rules allow, and no more, and favors whoever has the highest standing. That's the rounds that they've sat out, plus any raises.
5. Rounds start one at a time, and a round's seating never changes once it has started.
6. Only the evening's host, or an admin, changes an evening, checks guests in and out, keeps them apart, or seats them.

Cards and contact details:

7. Only you can fill in your card, only for someone you've met, and only until the evening ends.
8. Contact details appear only once the evening has ended, and only when two people who met ticked the same kind of interest.
9. A refusal and a missing card look alike to the other guest.
10. A match shows only the interest that both ticked. If you ticked both kinds and they ticked friendship, they never learn of the romance.
11. Only you can write your name tag and your contact details.
12. An evening that has ended is never reopened, so nobody can change a card to find out what the other person ticked.

The guest list:

13. A guest has sat out just the rounds in which they were checked in and got no table. Rounds that they miss by coming late or stepping out don't count.
14. A guest who has had a chat or has sat out stays on the list.
15. An evening has no more guests than places.
16. A guest's contact details are deleted along with their place.
17. No guest arrives under a name that's shown for another who is checked in or has left. Namesakes who were checked in before names were numbered stay as they are, even if they leave and return.
18. A disabled account is never given a table, and its contact details are never shown.

Who meets whom:

19. No round seats two guests together against the wishes of either, or while they're kept apart. A table stays empty rather than break this.
20. An evening is for "Everyone" or "By preference", and that can't change while anyone is signed up. Each guest of one that's by preference has a gender and at least one wish, and no other guest has either.
21. Only you write your gender, until you're checked in, and your wishes, until the evening is over. Both are deleted along with your place.
22. No gender has more guests than its limit. A limit may exceed the evening's places, but adds none, so a sign-up needs both a place and room under its limit.
23. Two guests stay kept apart for that evening until the host lifts it, even if one gives up their place and signs up again. It changes no card or match.

A table of one's own:

24. Who sits out is decided first, by rule 4, so no table stays empty and nobody sits out to save a move. Two guests who each have a table are paired only if that round's guests can't be paired without a move, and they meet at the lower number. Otherwise a guest who has a table of their own is never seated at another.
25. Only the evening's host or an admin gives a listed guest a table, changes it or clears it, and only until the evening is over.
26. No table is two guests' own, and each is from 1 to the evening's number of tables. The host can't cut the tables below one that's been given.
27. A guest keeps their table when they're checked out, and loses it with their place.

On the night:

28. Nothing that the host does turns a guest's tap into a tick for someone else. README.md has the rule that sees to it.
29. A tick or a note is never turned up unasked.
30. A latecomer starts level with the guests most like them, and nobody who stayed is raised or lowered.
31. A round that shows time left on the desk is never cut short, by the next round or the last call, unless the host confirms it.

## Other rules
- An evening's date and time are the venue's own, with no time zone. A date counts as passed at noon UTC on the next day. An evening can't be planned for such a date, and is then listed only for its host, its guests and the admins.
- An evening can be canceled until its first round. After that it can only be ended.
- A host who loses the role can no longer run their evenings.
- Sign-ups stay open during the rounds, for walk-ins, until the places are gone or the date has passed. So a host who runs an evening on a later day has to change its date. A host can't sign up for their own evening, or cut its places below the number who have signed up.
- Until they're checked in, a guest can change their name tag or their gender, or give up their place.
- A name that's taken at check-in is shown everywhere with the lowest number from 2 that makes it free, as in "Sam 2", and that guest's screen tells them. Names are compared without letter case or spaces at either end, and a run of spaces counts as one, since that's how it's drawn. A guest keeps the name for the evening, unless their check-in is undone. What they typed doesn't change, and signing up says nothing of who else is coming.
- Names that only look alike, as with an invisible character or a Cyrillic "а", aren't numbered. The host can see the name on their account at the door.
- Contact details are entered for each evening, and may all be blank. The address that someone signs in with is never filled in for them. They can change or clear the details at any time, and their matches then see the new ones.
- A phone number is shown as typed. Its link keeps a leading plus, and drops spaces, dashes, dots and parentheses. One with anything else in it, such as an extension, isn't a link, since that could dial the wrong number.
- The host sees each guest's name tag and the name on their account, and can remove a guest who hasn't been checked in. That guest can sign up again.
- "Everyone" is the default, and is what evenings from before this choice are. By preference, a guest gives their gender (woman, man or non-binary) and which of those three they'd like to meet. Nothing is preselected, and the form says who sees each answer.
- By preference, the host may limit each gender's places, from 0 to 200, but not to fewer than have signed up. Blank means no limit, and the form says that a limit adds no places. Guests see which genders are full, but not the limits or the counts. The desk shows how many of each are signed up and here.
- A guest's own gender and wishes are folded away on their screen, and fold again at each round.
- A change of wishes, or of who is kept apart, counts from the next round. The forecast and the "nobody new" message follow it at once.
- The host can keep any two listed guests apart, even if they've met. If one then gives up their place, the desk shows the pair under the name on their account, and it can still be lifted. Nobody sees the pairs once the evening is over.
- A table that's given, changed or cleared counts from the next round. The desk and that guest's screen show it at once. The guest's says "Your own table is 9" until the evening is over, even before check-in or after they've left.
- If one of several guests has to move, those with the lowest-numbered tables are spared first. So a host should give the lowest number to whoever can least move.
- A short evening may never seat two guests together who each have a table, and one that runs until everyone has met may take a few more rounds for their sake.
- Pairs with no table of their own take the lowest-numbered tables that are nobody's own, whether or not an owner is there. If those run out, they take the lowest-numbered that their owners aren't using in that round.
- At every width from 320 to 1400 px, the desk shows each "Check in" and "Check out" whole, and doesn't scroll sideways. Below 1152 px, the seating goes under the guest list.
- On a phone, each guest takes at most three lines of the desk. Names that don't fit on one line are cut short there, and the form for that guest's table has them in full.
- If no two guests who are there may share a table, the round is refused with "There are no new pairs to seat". With fewer than two there, the host is asked to check in two first.
- A guest who is sitting out, and may share a table with nobody who is checked in, is told "There's nobody new for you to meet just now", with no reason. That round still counts as sat out.
- Two guests who were seated count as having met, and neither as sitting out, even if one slipped away. Both keep the card.
- When a round starts, each checked-in guest who wasn't checked in when the previous round started is raised to the lowest standing among the checked-in guests who were. By preference, only the first of these groups that has anyone who stayed counts: those with the same gender and wishes, those with the same gender and at least one wish in common, and everyone. Nobody is lowered, those who stayed are never raised, and if none stayed, nobody is. A raise lasts for that evening. Screens count only the rounds really sat out.
- Among guests of equal standing, a seat goes to whoever sat out latest, then to whoever has had the fewest chats, and then to the older account.
- Checking someone out before their first round undoes their check-in. Someone who leaves later keeps their cards and matches, and can be checked in again.
- Disabling an account checks that guest out of every evening that isn't over, as the host would. They keep their place, and can't be checked in until they're enabled. Enabling checks nobody in. Meanwhile their matches at any evening see just what they would if the contact details were blank. That covers accounts that were disabled before this rule, too.
- The room's display shows the seating at full size whenever that fits, at any zoom. Otherwise it shrinks it, in steps of 2% and to a fifth at most, just until all of it fits the screen.
- A round's countdown is only a guide, and goes by each device's own clock. Nothing happens when it runs out, except that the host can then move on without being asked.
- A card has room for a private note. A note that's being typed stays open when the cards turn face down.
- The host has to make a last call before ending the evening. Starting another round takes it back.
- An evening has at most 200 places and 100 tables. Two guests who have met can be seated together again at another evening, where their old cards don't count.
- The app mails only account codes and links. It doesn't mail results, changes of plan or cancellations.
