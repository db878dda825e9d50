# Reviews

## 2027-01-09, at 68d51a2
I found two bugs, both on the page. I found no wrong score, and no reply from the server that the rules forbid.

**Tried on the page,** in scenes: the copy and edit forms with a second tab, a reload, Back, lost replies, and an original that's corrected, opened or deleted meanwhile. Also 17 ways to type an angle, leaving an answer half typed, names that look like formulas in the CSV file, and 28 people with 20 landmarks and the longest names.

**Tried on the built server:** strangers, a contestant making a host's calls, bad ids and positions, landmarks' names that look alike, and an invited address that joins by itself. Also a repeated close, four "Run it again" at once, restarts, and a round of 480 people and 20 landmarks, whose results took 0.04 s.

In each case below, Hal hosts "Campus", with Gate at 0, Library at 90 and Tower at 180.

### Bugs
**1. A copy's corrected bearing is left out without a word, and the old one is saved.** Seen in Chromium.
- **Input.** Campus is open. Hal presses "Copy to a new round" and "Show the true bearings", and changes Library to 100. He goes Back, presses "Correct a bearing", rewords the original's instructions and saves. He presses "Copy to a new round" again, and then "Save as a draft".
- **Right answer.** The form has his 100, or tells him that there's earlier typing which it isn't using. NOTES.md says that a copy follows its original only "until you type in it", and README.md that unsaved typing isn't lost without a word. He does get a warning if the original hasn't changed.
- **What happened.** The form had no notice, and its bearings said "Hidden". The draft was saved with Library at 90, which its screen hid too. A typed title and an added landmark are left out in the same way. The typing is still on the device, even after Save or Cancel, but is only mentioned once "Show the true bearings" is pressed.
- **The same silence, in scenes.** Hal retitles a copy, the original is deleted, and he reloads: the form is blank, with no word of his typing. Or he changes a draft's title and a bearing, removes a landmark, goes Back without saving, opens the round and presses "Correct a bearing": all three changes are left out, and nothing says so.

**2. Back puts an open group's true bearings on the host's screen, unasked.** Seen in Chromium.
- **Input.** Campus is open. Hal presses "Correct a bearing", and then Save or Cancel. He closes the round, presses "Run it again", and opens Group 2. He presses the browser's Back twice.
- **Right answer.** No bearings until he asks, since Group 2 is in the room and has the same ones. NOTES.md keeps them off his screen, and its only exception for a closed group is the Spokes and Landmarks tabs. Group 1's copy form does hide them.
- **What happened.** Group 1's edit form showed Gate 0, Library 90 and Tower 180, with their spokes, and had no button to hide them.

### For the owner to decide
README.md or NOTES.md admits the first four, so they aren't counted as bugs. I reproduced each.

1. **Another host can give away an open group's bearings with a copy.** Ida, a host, gave one answer in Group 1. While Group 2 was open, she copied Group 1 and opened the copy. Dee gave one answer in it, and Ida closed it. Dee read the true bearings there, entered them in Group 2, and came first overall. It needs no cheating by the host, since any closed copy does this. Should closing a copy warn, or wait, while its bearings are being played for?
2. **A saved copy shows an open round's bearings one press later.** Hal copies open Campus and saves. That screen hides the bearings, but its "Edit the draft" shows all of them at once, while Campus is still open. Should a copy keep hiding them until then?
3. **A former admin can win a later group.** Al read Group 1's bearings as an admin, was made a contestant, entered them in Group 2, and came first overall. Should a series remember who could read it?
4. **One answer from a spare account gets the bearings for every later group.** An account that answered only Gate in Group 1 read all three at the close. A new account entered them in Group 2, and won with no error. The only defenses are striking out, and turning off open joining. Should someone who didn't finish see the bearings of landmarks that they skipped?
5. **One long name pushes everyone's figures out of the rankings' view.** At 1280 pixels wide, a 43-character email address as a name left the best turns and verdicts beyond the table's edge. With 100 letters, the errors were too. A closed round keeps its names, so renaming doesn't help. Should such names wrap?

## 2027-01-09, a second review, at 4a1f50d
I looked where the review above didn't, and found four more bugs, all on the page. The last two are small. I found no mistake in the scoring, and no reply from the server that the rules forbid.

**Tried in Chromium, against the built server:** the answer sheet and the edit form on a slow network and in an outage, and two edits that clash while the bearings are hidden. Also a shared computer after a sign-out or an ended session, joining with a reload halfway, 22 odd names, angles typed in four locales, the past rounds' search and sorting, and a phone's screen. On four series of 36 people with many ties, the overall rankings and their CSV file matched a scorer that I wrote separately, before and after a group was deleted. So did the slider, at all 360 turns.

**Tried on the built server:** inviting members and disabled people, two admins demoting each other at once, and restarts with other values of ADMIN_EMAIL. A second server on the same data and a damaged store were refused, and a store that was cut short started with a warning. With 200 closed rounds of 40 people and 20 landmarks, the list of rounds took 0.06 s.

As above, Hal hosts "Campus", with Gate at 0, Library at 90 and Tower at 180.

### Bugs
**1. A corrected bearing that fails to save is lost without a word, and the wrong person wins.**
- **Input.** Campus is open. Ann has answered 0, 100, 180, and Bo 0, 90, 180. Hal presses "Correct a bearing" and "Show the true bearings", and changes Library to 100. The server goes down. He presses Save, and closes the tab two seconds later. Once the server is back, he opens the app in the same browser, goes to Campus and closes it.
- **Right answer.** He's told that the correction may not have been saved, before he closes the round for good. README.md says that unsaved typing isn't lost without a word. When a contestant closes the tab on an answer that's still being sent, the browser asks first, and their next visit says that it may not have been saved.
- **What happened.** The browser didn't ask. The list of rounds, the round's screen and the question at the close said nothing, and the bearings are hidden there. Library was scored at 90, so Bo won with 0° and Ann had 10°. Only the edit form mentions the correction, and he has no reason to go back to it. If he waits a few seconds longer before he closes the tab, he's asked to keep the page open, but the next visit is as silent.

**2. An angle that's corrected during a slow save goes to the next landmark.**
- **Input.** Replies take 0.7 s or more. Ann types 10 for Gate and presses Enter. While the screen still asks for Gate, she double-clicks the 10, or presses Ctrl+A, and types 20.
- **Right answer.** The 20 stays with Gate, or she's told that it wasn't taken, as she is if she erases the 10 with Backspace. NOTES.md says that someone who has typed an angle without saving it is asked before they move to another landmark.
- **What happened.** The sheet moved on to Library with 20 in its field, and no notice. Her next Enter saved it, which left Gate at 10 and Library at 20.

**3. One contestant's name can make the warning at the close unreadable.**
- **Input.** Ann renames herself "Ann" followed by U+202E, an invisible character that reverses text. She and Bob Smith each give one answer, and Hal presses "Close and show results".
- **Right answer.** He can read that Ann and Bob Smith haven't finished and won't be ranked. That warning is all that protects Bob.
- **What happened.** All that follows her name was drawn backward: "Anneb t'now dna ,dehsinif t'nevah htimS boB dna…". Her name looks ordinary on his list, and the round can still be closed.

**4. A long title in Japanese stops the overall CSV file from downloading.** Seen on Linux.
- **Input.** The title is 東 76 times, which is within the limit of 80. Two groups have closed, and Hal presses "Download as CSV" on the overall results.
- **Right answer.** He gets the file, as he does with 70 of them. A closed round can't be retitled.
- **What happened.** No file was saved, and the page said nothing. A single round's file failed in the same way with a title of 80 emoji.

### For the owner to decide
NOTES.md allows the first three, so they aren't counted as bugs. I reproduced each.

1. **One press of Back shows an open group's bearings, after an ordinary session.** Hal closes Group 1, shows the room its Spokes tab, presses "Run it again" and opens Group 2. Back then shows all of the bearings, unasked. Should a closed group's Spokes and Landmarks tabs ask first while a later group is open?
2. **Someone who misses by 40° on average can be "Well oriented".** For 0, 150, 240, the screen says "Turned 60° left, they miss by 20°. This is a good mental map, and it faces about the right way." Someone who answers 31, 90, 150 has about half that error, and is "Layout mixed up". Should "Well oriented" also limit the total error, or the turn?
3. **An outsider who copies a contestant's name can't be told from them.** With two finished people called Ann, Hal's list has two identical rows. A wrong strike can only be undone until the close, so it rests on the real Ann noticing in time. Should the host see something that tells them apart?
4. **On a phone, the host's list breaks names every six letters or so.** At 360 pixels wide, the row of someone who hasn't finished showed "Participant" as "Partici" and "pant". Should the progress bar give way to the name?
