# Notes

There are no open questions about the spec.

## Rules that must always hold
Who may do what:

| | May see | May do |
|-|-|-|
| A visitor | The sign-in form | Join, or sign in |
| A contestant | Open rounds, with their landmarks' names and how far each person has got. Their own answers. A closed round that they played, and their own overall places if they're ranked in it | Give, change or take back their own answers in any open round, unless they're struck out of it or were a contestant in an earlier group |
| A host | The same, and their own rounds at every stage, with the true bearings and, until the close, who is struck out. The overall results of their own series | Make a round, and edit, open, close, delete or run again their own. Copy their own, or a closed one that they may see. Strike people out of their own open rounds, and put them back. Play in other hosts' rounds |
| An admin | The same as a host, every closed round, all overall results, and everyone's email address | The same as a host, except to answer in a later group. Invite or disable people, give out roles, delete anyone's open or closed round, and close an open one whose host is disabled |

Nobody may do more than that. Someone who is no longer a host or an admin can still read or delete their drafts, run their open rounds and see their overall results. They can't edit or open a draft, or copy a round or run it again.

Secrets:

1. Nobody but a round's host sees its true bearings until it's closed. A later group has the same ones as the closed groups before it, so those who may read one of them can't answer in it. A copy keeps nobody out, whatever they know of its original.
2. Nobody sees another person's answers until the round is closed, not even its host or an admin, and never those of someone who is struck out at the close.
3. Nobody but its host sees a draft, or the order in which they listed a round's landmarks.
4. Nobody but a closed round's host, its contestants and admins can learn its true bearings, contestants or answers from it. A contestant is whoever had an answer at the close and wasn't struck out, even if they didn't finish. For anyone else the round isn't listed, and its address says only that it's closed and that its results are for those who played.
5. While a group is open, none of its series' screens shows the host a true bearing until they ask.

Fair play:

6. A round goes from draft to open to closed, and never back. Once it's open, its landmarks stay the same. Once it's closed, nothing in it changes, though it can be deleted whole. That includes its scores, its places, and its host's and contestants' names.
7. Only you can give, change or take back your answers, and only while the round is open. Otherwise they go only when the round is deleted.
8. A host doesn't compete in their own round.
9. Nothing that a contestant does can stop "Close anyway".
10. Striking out someone who has answered gives everyone else exactly the results that they'd have had if that person had never played. Their answers are kept, and count again if they're put back.

Scoring:

11. An error is measured the short way around, so 359 and 1 are two degrees apart.
12. All of a person's answers are turned together, by the whole angle that leaves the least total error. The error after turning never exceeds the original.
13. In each ranking, less error is a better place, and equal errors share a place.
14. Someone who hasn't answered every landmark at the close isn't ranked. They still see the results.
15. Nobody whose best turn and average miss both exceed 20° is called "Well oriented".

Series:

16. Running a closed round again makes a draft with its title, instructions, landmarks and true bearings, and no answers or strikes. Rounds that are linked this way are the groups of a series. They're all scored against the same bearings, so a later group's landmarks and bearings can never be edited.
17. The original is Group 1, and a new group's number is one more than how many have ever closed in the series. A series has at most one draft or open group.
18. Nobody competes in a group after being a contestant in a closed group of its series, whatever has been deleted.
19. An admin can't give, change or take back answers in a later group. Those that they gave before becoming one still count.
20. A series has overall results while it has two or more closed groups. The overall places are exactly those that one round with all of the remaining closed groups' contestants would give.
21. Only the host and admins see the overall results whole. A ranked contestant sees their own two overall places and how many are ranked, and learns no more from a closed group that they didn't play in. Nobody else sees anything of them, even that there are any.

Copies:

22. A host or an admin copies only a round whose true bearings they may see. Saved without edits, the copy has the same landmarks, each with the same true bearing.
23. Nothing is made until a copy is saved. It's then an ordinary draft, hosted by whoever copied it, with no answers or strikes, and is no part of the original's series. Nothing done to a saved copy changes its original or that series, and nothing done to the original changes the copy.

Typing:

24. A host's corrected bearing is never left out without a word in the browser that has it.
25. A typed angle never goes to another landmark.

## Other rules that a user would notice
- A round that was closed before names were kept has the names that people had at the upgrade.
- While a round is open, its host can still reword its title and instructions. If it's opened while its edit form has a different list of landmarks, the form goes back to the saved list and bearings, and says so.
- These screens hide the bearings until the host asks. Each tab asks for itself, at each visit, and again when a group is opened. One that hasn't yet heard whether a group is open waits too, unless it's a draft that has just been fetched.

  | Screen | Hides them |
  |-|-|
  | Your own round's screen until the close, and its edit form | While the round is open, and at all times if it's a later group |
  | Your own closed group's edit form, its Spokes and Landmarks tabs, and the overall Landmarks tab | While a group of the series is open |
  | A copy's form, and the screens and forms that saving it leads to | While a group of the original's series is open, or is your own later group's draft, or once the original is gone |

- What a host has typed for a round stays on their device until they save it, cancel or sign out. "New round" and each round's copy keep theirs apart.
  - While anything from an open round's edit form is unsaved, the round's screen and the questions at the close say so. The host may still close, and the closed round's screen goes on saying so.
  - A form that isn't using earlier typing says so at once, lists it once the bearings are showing, and can take it up if it still fits. It goes at Cancel, and in the edit form also at a save while it's listed. What another tab is still using stays.
  - A notice that would quote a host's typing waits for "Show what you typed", since that may be a bearing.
- A copy's form has the original's title without a group number, and all of it can be edited, even for a later group. It follows changes to the original until you type in it. If the original is deleted, the form says so and can still be saved.
- A contestant who has typed an angle without saving it is asked before they move to another landmark. What they type while an answer is being saved isn't taken: the sheet moves on with an empty field, and quotes it.
- A close is refused if it would leave someone unranked whom the host wasn't warned about, or if someone has finished who wasn't on the list when the question was asked. The refusal names all who finished unseen, and offers "Close anyway", which says that whoever hasn't finished won't be ranked, and doesn't ask again. It's the same for an admin who closes a round.
- Someone who is struck out is told so on their answer sheet and on the round's card. Until the close, the host's list marks them. Everyone else's list, every count and the warning at the close leave them out. An admin who is struck out can still read the results, but isn't in them and has no score.
- Turns and misses are given as left or right, as someone on the dial would turn, so right is clockwise. In the CSV file, clockwise is positive.
- The averages for each landmark count only those who are ranked.
- Someone's layout is called "mixed up" if more than 20° of error per landmark is left after turning. They're called "turned around" if turning removes more than 20° per landmark, or if their layout isn't mixed up and both their best turn and their unrounded average miss are over 20°.
- Any closed group can be run again, and the draft takes that group's title and instructions. If the series already has a draft or an open group, the refusal says which. From Group 2 on, the number shows with the title, as in "Campus (Group 2)".
- Someone who is kept out of a group is told why, on its card and in place of the answer form. They see "Your answers" and the compass only if they have answers in it.
- A series remembers who its contestants were, but not a deleted group's names or answers. It forgets them when its last group is deleted.
- The overall results are reached from a closed group that you may read. Each row has the person's group, and their name at its close. Their CSV file has a round's columns, with the places within the group, and then the group and both overall places. No two contestants share a number in it.
