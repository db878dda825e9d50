# Notes

## Open questions
The brief doesn't settle these. Each says what the app does today.

- **Should a host be able to strike out someone who has taken their answers back?** Only someone with an answer is on the list, so only they can be struck out. Someone who sends a full set while the host is being asked whether to close is ranked before the host has seen them. The refusal at the close could cover them too.
- **How does a host tell two people with the same name apart?** Their list shows only names, and how far each has got. So someone who takes another's name could get the wrong one struck out, until that person says so and is put back.

## Rules that must always hold
Who may do what:

| | May see | May do |
|-|-|-|
| A visitor | The sign-in form | Join, or sign in |
| A contestant | Open rounds, with their landmarks' names and how far each person has got. Their own answers. A closed round that they played | Give, change or take back their own answers in any open round, unless they're struck out of it |
| A host | The same, and their own rounds at every stage, with the true bearings and, until the close, who is struck out | Make a round, and edit, open, close or delete their own. Strike people out of their own open rounds, and put them back. Play in other hosts' rounds |
| An admin | The same as a host, every closed round, and everyone's email address | The same as a host. Invite or disable people, give out roles, delete anyone's open or closed round, and close an open one whose host is disabled |

Secrets:
1. Nobody but a round's host sees its true bearings until it's closed.
2. Nobody sees another person's answers until the round is closed, not even its host or an admin.
3. Nobody but its host sees a draft, or the order in which they listed a round's landmarks.
4. Nobody but a closed round's host, admins, and whoever had an answer in it at the close and wasn't struck out can learn its true bearings, contestants or answers from it. For anyone else it isn't listed, and its address says only that it's closed and that its results are for those who played.
5. Nobody else ever sees the answers of someone who is struck out at the close.

Fair play:

6. Only a host makes a round, and only its own host edits, opens or closes it, except that an admin can close it while that host is disabled. Only that host or an admin deletes it.
7. Someone who is no longer a host or an admin can't edit or open a draft. They can still read or delete it, and run their open rounds.
8. A round goes from draft to open to closed, and never back.
9. Once a round is open, its landmarks stay the same. Once it's closed, nothing in it changes, though it can be deleted whole. That includes its scores, its places, and its host's and contestants' names, which stay as they were at the close.
10. Only you can give, change or take back your answers, and only while the round is open and you aren't struck out of it. Otherwise they go only when the round is deleted.
11. A host doesn't compete in their own round.
12. Nothing that a contestant does can stop "Close anyway".
13. Only a round's host strikes out someone who has answered, or puts them back, and only while it's open. Their answers are kept, and count again if they're put back.
14. Striking someone out gives everyone else exactly the results that they'd have had if that person had never played.

Scoring:

15. An error is measured the short way around, so 359 and 1 are two degrees apart.
16. All of a person's answers are turned together, by the whole angle that leaves the least total error.
17. The error after turning never exceeds the original.
18. In each ranking, less error is a better place, and equal errors share a place.
19. Someone who hasn't answered every landmark at the close isn't ranked. They still see the results.

## Other rules that a user would notice
- Anyone may join, and play in an open round. Two people may have the same name.
- A round that was closed before names were kept has the names that people had at the upgrade.
- A bearing is a whole number from 0 to 359. The dial's 0 is north, and angles grow clockwise.
- A round has 3 to 20 landmarks, with different names. With fewer, turning would explain away nearly any mistake, and more can't be told apart in a drawing.
- Landmarks are numbered in alphabetical order, so the order in which the host listed them gives nothing away.
- While a round is open, its host can still correct a true bearing, the title or the instructions.
- If a round is opened while its edit form has a different list of landmarks, the form goes back to the saved list and bearings, and says so.
- Once a round is open, its true bearings stay off the host's screen until they ask, since contestants are in the room. That goes for the form that edits it too, and they have to ask again at each visit.
- What a host has typed for a round stays on their device until they save it, cancel or sign out.
- A contestant who has typed an angle without saving it is asked before they move to another landmark.
- A close is refused if it would leave someone unranked whom the host wasn't warned about. The refusal offers "Close anyway", which says that whoever hasn't finished won't be ranked.
- An admin who closes a round gets the same warning, refusal and "Close anyway" as its host.
- Someone who is struck out is told so on their answer sheet and on the round's card. Until the close, the host's list marks them. Everyone else's list, every count and the warning at the close leave them out.
- An admin who is struck out of a round can still read its results, as an admin, but isn't in them and has no score.
- If several turns fit equally well, the smallest is used, and clockwise before counterclockwise.
- After a tie, places are skipped, as in 1, 1, 3.
- Turns and misses are given as left or right, as someone on the dial would turn, so right is clockwise. In the CSV file, clockwise is positive.
- The averages for each landmark count only those who are ranked.
- Someone is called "turned around" if turning removes more than 20° of error per landmark. Their layout is called "mixed up" if more than 20° per landmark is left.
