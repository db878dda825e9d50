# Notes

## Open questions
The brief doesn't settle these. Each says what the app does today.

- **What does a skipped landmark cost?** Someone who hasn't answered every landmark at the close isn't ranked, since skipping the hard ones would otherwise lower their total. They still see their spokes.
- **Who is "everyone" after the close?** Anyone who is signed in, whether or not they played. So a later round with the same room and landmarks can be looked up. And since anyone with an email address can join, any stranger can read the contestants' names and answers. It could be just that round's contestants and host, or joining could be by invitation.
- **Are answers hidden from the host too?** Yes. Until the close, the host sees only how many landmarks each person has answered.
- **Where is the dial's zero?** The app takes it that 0 is north and that angles grow clockwise, as on a compass.
- **Should a host choose who plays?** Today anyone who is signed in can, from anywhere, and nobody can remove an entry. So someone with a map, or the host under a second account, can come first. A host could admit contestants instead, or strike out an entry.
- **What becomes of a round whose host has been disabled?** Nobody can close it, so its contestants never get their results. An admin can only delete it, and could be allowed to close it too.
- **How much may a host do after losing that role?** They can still run the rounds that they've made, which includes rewriting an old draft and opening it to everyone. Admins can't see those drafts. They could be limited to closing the rounds that are already open.

## Rules that must always hold
Who may do what:

| | May see | May do |
|-|-|-|
| A visitor | The sign-in form | Join, or sign in |
| A contestant | Open rounds, with their landmarks' names and how far each person has got. Their own answers. All of a closed round | Give, change or take back their own answers while a round is open |
| A host | The same, and their own rounds' drafts and true bearings | Make a round, and edit, open, close or delete their own. Play in other hosts' rounds |
| An admin | The same as a host, and everyone's email address | The same as a host. Invite or disable people, give out roles, and delete anyone's open or closed round |

Secrets:
1. Nobody but a round's host sees its true bearings until it's closed.
2. Nobody sees another person's answers until the round is closed, not even its host or an admin.
3. Nobody but its host sees a draft, or the order in which they listed a round's landmarks.

Fair play:

4. Only a host makes a round, and only its own host edits, opens or closes it. Only that host or an admin deletes it.
5. A round goes from draft to open to closed, and never back.
6. Once a round is open, its landmarks stay the same. Once it's closed, nothing in it changes, though it can be deleted whole. That includes its scores, its places, and its host's and contestants' names, which stay as they were at the close.
7. Only you can give, change or take back your answers, and only while the round is open. Otherwise they go only when the round is deleted.
8. A host doesn't compete in their own round.
9. Nothing that a contestant does can stop "Close anyway".

Scoring:

10. An error is measured the short way around, so 359 and 1 are two degrees apart.
11. All of a person's answers are turned together, by the whole angle that leaves the least total error.
12. The error after turning never exceeds the original.
13. In each ranking, less error is a better place, and equal errors share a place.

## Other rules that a user would notice
- Two people may have the same name.
- A round that was closed before names were kept has the names that people had at the upgrade.
- A bearing is a whole number from 0 to 359.
- A round has 3 to 20 landmarks, with different names. With fewer, turning would explain away nearly any mistake, and more can't be told apart in a drawing.
- Landmarks are numbered in alphabetical order, so the order in which the host listed them gives nothing away.
- While a round is open, its host can still correct a true bearing, the title or the instructions.
- If a round is opened while its edit form has a different list of landmarks, the form goes back to the saved list and bearings, and says so.
- Once a round is open, its true bearings stay off the host's screen until they ask, since contestants are in the room. That goes for the form that edits it too, and they have to ask again at each visit.
- What a host has typed for a round stays on their device until they save it, cancel or sign out.
- A contestant who has typed an angle without saving it is asked before they move to another landmark.
- A close is refused if it would leave someone unranked whom the host wasn't warned about. The refusal offers "Close anyway", which says that whoever hasn't finished won't be ranked.
- If several turns fit equally well, the smallest is used, and clockwise before counterclockwise.
- After a tie, places are skipped, as in 1, 1, 3.
- Turns and misses are given as left or right, as someone on the dial would turn, so right is clockwise. In the CSV file, clockwise is positive.
- The averages for each landmark count only those who are ranked.
- Someone is called "turned around" if turning removes more than 20° of error per landmark. Their layout is called "mixed up" if more than 20° per landmark is left.
