# Reviews

## 2027-01-09, at 68d51a2
I found two bugs, both on the page. I found no wrong score, and no reply from the server that the rules forbid.

**Tried on the page,** in scenes: the copy and edit forms with a second tab, a reload, Back, lost replies, and an original that's corrected, opened or deleted meanwhile. Also 17 ways to type an angle, leaving an answer half typed, names that look like formulas in the CSV file, and 28 people with 20 landmarks and the longest names.

**Tried on the built server:** strangers, a contestant making a host's calls, bad ids and positions, landmarks' names that look alike, and an invited address that joins by itself. Also a repeated close, four "Run it again" at once, restarts, and a round of 480 people and 20 landmarks, whose results took 0.04 s.

In each case below, Hal hosts "Campus", with Gate at 0, Library at 90 and Tower at 180.

### Bugs
**1. A copy's corrected bearing is left out without a word, and the old one is saved.** Seen in Chromium.
- **Input.** Campus is open. Hal presses "Copy to a new round" and "Show the true bearings", and changes Library to 100. He goes Back, presses "Correct a bearing", rewords the original's instructions and saves. He presses "Copy to a new round" again, and then "Save as a draft".
- **Right answer.** The form has his 100, or tells him that there's earlier typing which it isn't using. NOTES.md says that a copy follows its original only "until you type in it", and README.md that unsaved typing isn't lost without a word. He does get a warning if the original hasn't changed.
- **What happened.** The form had no notice, and its bearings said "Hidden". The draft was saved with Library at 90, which its screen hid too. A typed title and an added landmark are left out in the same way. The typing is still on the device, even after Save or Cancel, but is only mentioned once "Show the true bearings" is pressed.
- **The same silence, in scenes.** Hal retitles a copy, the original is deleted, and he reloads: the form is blank, with no word of his typing. Or he changes a draft's title and a bearing, removes a landmark, goes Back without saving, opens the round and presses "Correct a bearing": all three changes are left out, and nothing says so.

**2. Back puts an open group's true bearings on the host's screen, unasked.** Seen in Chromium.
- **Input.** Campus is open. Hal presses "Correct a bearing", and then Save or Cancel. He closes the round, presses "Run it again", and opens Group 2. He presses the browser's Back twice.
- **Right answer.** No bearings until he asks, since Group 2 is in the room and has the same ones. NOTES.md keeps them off his screen, and its only exception for a closed group is the Spokes and Landmarks tabs. Group 1's copy form does hide them.
- **What happened.** Group 1's edit form showed Gate 0, Library 90 and Tower 180, with their spokes, and had no button to hide them.

### For the owner to decide
README.md or NOTES.md admits the first four, so they aren't counted as bugs. I reproduced each.

1. **Another host can give away an open group's bearings with a copy.** Ida, a host, gave one answer in Group 1. While Group 2 was open, she copied Group 1 and opened the copy. Dee gave one answer in it, and Ida closed it. Dee read the true bearings there, entered them in Group 2, and came first overall. It needs no cheating by the host, since any closed copy does this. Should closing a copy warn, or wait, while its bearings are being played for?
2. **A saved copy shows an open round's bearings one press later.** Hal copies open Campus and saves. That screen hides the bearings, but its "Edit the draft" shows all of them at once, while Campus is still open. Should a copy keep hiding them until then?
3. **A former admin can win a later group.** Al read Group 1's bearings as an admin, was made a contestant, entered them in Group 2, and came first overall. Should a series remember who could read it?
4. **One answer from a spare account gets the bearings for every later group.** An account that answered only Gate in Group 1 read all three at the close. A new account entered them in Group 2, and won with no error. The only defenses are striking out, and turning off open joining. Should someone who didn't finish see the bearings of landmarks that they skipped?
5. **One long name pushes everyone's figures out of the rankings' view.** At 1280 pixels wide, a 43-character email address as a name left the best turns and verdicts beyond the table's edge. With 100 letters, the errors were too. A closed round keeps its names, so renaming doesn't help. Should such names wrap?
