# Notes

## Open questions
The brief and the tickets don't settle these. Each says what the app does today.

- **Should a saved copy hide an open original's bearings at every later visit?** It hides them from the save onward, through its form and back. But a copy keeps no link to its original, so reached from the list of rounds it's like any draft, and shows them.

## Rules that must always hold
Who may do what:

| | May see | May do |
|-|-|-|
| A visitor | The sign-in form | Join, or sign in |
| A contestant | Open rounds, with their landmarks' names and how far each person has got. Their own answers. A closed round that they played, and their own overall places if they're ranked in it | Give, change or take back their own answers in any open round, unless they're struck out of it or were a contestant in an earlier group |
| A host | The same, and their own rounds at every stage, with the true bearings and, until the close, who is struck out. The overall results of their own series | Make a round, and edit, open, close, delete or run again their own. Copy their own, or a closed one that they may see. Strike people out of their own open rounds, and put them back. Play in other hosts' rounds |
| An admin | The same as a host, every closed round, all overall results, and everyone's email address | The same as a host, except to answer in a later group. Invite or disable people, give out roles, delete anyone's open or closed round, and close an open one whose host is disabled |

Secrets:
1. Nobody but a round's host sees its true bearings until it's closed. A later group has the same ones as the closed groups before it, so those who may read one of them can't answer in it. A copy keeps nobody out, whatever they know of its original.
2. Nobody sees another person's answers until the round is closed, not even its host or an admin.
3. Nobody but its host sees a draft, or the order in which they listed a round's landmarks.
4. Nobody but a closed round's host, admins, and whoever had an answer in it at the close and wasn't struck out can learn its true bearings, contestants or answers from it. For anyone else it isn't listed, and its address says only that it's closed and that its results are for those who played.
5. Nobody else ever sees the answers of someone who is struck out at the close.

Fair play:

6. Only a host makes a round, and only its own host edits, opens or closes it, except that an admin can close it while that host is disabled. Only that host or an admin deletes it.
7. Someone who is no longer a host or an admin can't edit or open a draft, or copy a round or run it again. They can still read or delete a draft, run their open rounds, and see their overall results.
8. A round goes from draft to open to closed, and never back.
9. Once a round is open, its landmarks stay the same. Once it's closed, nothing in it changes, though it can be deleted whole. That includes its scores, its places, and its host's and contestants' names, which stay as they were at the close.
10. Only you can give, change or take back your answers, and only while the round is open and you aren't struck out of it. Otherwise they go only when the round is deleted.
11. A host doesn't compete in their own round.
12. Nothing that a contestant does can stop "Close anyway".
13. Only a round's host strikes out someone who has answered, or puts them back, and only while it's open. Their answers are kept, and count again if they're put back.
14. Striking someone out gives everyone else exactly the results that they'd have had if that person had never played.

Scoring:

15. An error is measured the short way around, so 359 and 1 are two degrees apart.
16. All of a person's answers are turned together, by the whole angle that leaves the least total error.
17. The error after turning never exceeds the original.
18. In each ranking, less error is a better place, and equal errors share a place.
19. Someone who hasn't answered every landmark at the close isn't ranked. They still see the results.

Series:

20. Only a closed round's own host runs it again. That makes a draft with its title, instructions, landmarks and true bearings, and no answers or strikes. Rounds that are linked this way are the groups of a series, and in all else each is an ordinary round.
21. The original is Group 1, and a new group's number is one more than how many have ever closed in the series. A series has at most one draft or open group.
22. Every group of a series is scored against the same bearings, so a later group's landmarks and bearings can never be edited.
23. Nobody competes in a group after being a contestant in a closed group of its series, whatever has been deleted. A contestant is whoever had an answer at the close and wasn't struck out, even if they didn't finish.
24. An admin can't give, change or take back answers in a later group. Those that they gave before becoming one still count.
25. A series has overall results while it has two or more closed groups. The overall places are exactly those that one round with all of the remaining closed groups' contestants would give.
26. Only the host and admins see the overall results whole. A ranked contestant sees their own two overall places, and how many are ranked. Nobody else sees anything of them, even that there are any.
27. Apart from its host and admins, someone learns no more than that from a closed group that they didn't play in.

Copies:

28. Only a host or an admin copies a round, and only one whose true bearings they may see. That's their own at any stage, or a closed one that they may read. Another host's open round can't be copied until it's closed.
29. A copy that's saved without edits has the same landmarks as its original, each with the same true bearing.
30. Nothing is made until a copy is saved. It's then an ordinary draft, hosted by whoever copied it, with no answers or strikes, and is no part of the original's series.
31. Nothing done to a copy changes its original or the original's series, and nothing done to the original changes a saved copy.

The screen in the room:

32. While a group is open, none of its series' screens shows the host a true bearing until they ask.

Typing:

33. A host's corrected bearing is never left out without a word in the browser that has it.
34. A typed angle never goes to another landmark.

Verdicts:

35. Nobody whose best turn and average miss both exceed 20° is called "Well oriented".

## Other rules that a user would notice
- Anyone may join, and play in an open round. Two people may have the same name.
- A round that was closed before names were kept has the names that people had at the upgrade.
- A bearing is a whole number from 0 to 359. The dial's 0 is north, and angles grow clockwise.
- A round has 3 to 20 landmarks, with different names. With fewer, turning would explain away nearly any mistake, and more can't be told apart in a drawing.
- Landmarks are numbered in alphabetical order, so the order in which the host listed them gives nothing away.
- While a round is open, its host can still correct the title, the instructions or, unless it's a later group, a true bearing.
- If a round is opened while its edit form has a different list of landmarks, the form goes back to the saved list and bearings, and says so.
- Once a round is open, its true bearings stay off the host's screen until they ask, since contestants are in the room. That goes for the form that edits it too, and they have to ask again at each visit. A later group's stay off even as a draft, and opening it hides them again.
- While a group is open, the earlier groups' edit forms and Spokes and Landmarks tabs, and the overall Landmarks tab, wait for their host to ask too. Each tab asks for itself, and again for the next group. Rankings, downloads and what anyone else sees don't wait. A screen that hasn't yet heard whether a group is open waits as well, unless it's a draft that has just been fetched.
- What a host has typed for a round stays on their device until they save it, cancel or sign out. "New round" and each round's copy keep theirs apart, so none replaces another's.
- While a browser has anything unsaved from an open round's edit form, the round's screen and the questions at the close say that a correction may be unsaved. The host may still close, and the closed round's screen then goes on saying so.
- A form that isn't using earlier typing says so at once. The typing is listed once the bearings are showing, and can be taken up if it still fits. It goes at Cancel, and in the edit form also at a save while it's listed. What another tab is still using stays.
- Once a host has typed in a round's form, a notice that would quote their typing waits for "Show what you typed", since that may be a bearing.
- "Copy to a new round" opens the form for a new round with the original's title, without a group number, and its instructions, landmarks and bearings. All of it can be edited, even in a later group's copy. The landmarks are in alphabetical order.
- While the original or another group of its series is open, or is your own later group's draft, a copy keeps the bearings off the screen until you ask. That goes for the form, for the draft's screen that saving leads to, and for the forms that it links to and the screens after them.
- A copy's form follows changes to the original until you type in it. If the original is deleted, the form says so and can still be saved.
- A contestant who has typed an angle without saving it is asked before they move to another landmark.
- What's typed while an answer is being saved isn't taken, whether it's a correction or the next angle. The sheet moves on with an empty field, and quotes what it didn't take.
- A close is refused if it would leave someone unranked whom the host wasn't warned about, or if someone has finished who wasn't on the list when the question was asked. The refusal names all who finished unseen, and offers "Close anyway", which says that whoever hasn't finished won't be ranked. That doesn't ask again, even if yet another person finishes.
- An admin who closes a round gets the same warning, refusal and "Close anyway" as its host.
- Someone who is struck out is told so on their answer sheet and on the round's card. Until the close, the host's list marks them. Everyone else's list, every count and the warning at the close leave them out.
- The host's list shows only names, even if two are the same, since a wrong strike can be undone.
- An admin who is struck out of a round can still read its results, as an admin, but isn't in them and has no score.
- If several turns fit equally well, the smallest is used, and clockwise before counterclockwise.
- After a tie, places are skipped, as in 1, 1, 3.
- Turns and misses are given as left or right, as someone on the dial would turn, so right is clockwise. In the CSV file, clockwise is positive.
- The averages for each landmark count only those who are ranked.
- Someone's layout is called "mixed up" if more than 20° of error per landmark is left after turning. They're called "turned around" if turning removes more than 20° per landmark, or if their layout isn't mixed up and both their best turn and their unrounded average miss are over 20°. Closed rounds go by today's rule.
- From Group 2 on, the number shows with the title, as in "Campus (Group 2)". Any closed group can be run again, and the draft takes that group's title and instructions.
- Running a round again while its series has a draft or an open group is refused, and says which.
- Someone who is kept out of a group is told why, on its card and in place of the answer form. They see "Your answers" and the compass only if they have answers in it.
- Everyone sees who is playing in an open group, even those who are kept out of it.
- A series remembers who its contestants were, but not a deleted group's names or answers. It forgets them when its last group is deleted.
- The overall results are reached from a closed group that you may read. Each row has the person's group, and their name at its close.
- The overall CSV file has a round's columns, in which the places are those within the group, and then the group and both overall places. No two contestants share a number in it.
