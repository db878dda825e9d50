# Point to the Landmark

A sense-of-direction contest for a navigation lab. A host lists landmarks and their true bearings from a windowless room. Contestants point toward each, and type in the angle from the dial on the floor. When the host closes the round, people are ranked by total error, and again after all of a person's answers are turned by the angle that fits best. That separates being turned around from having the layout wrong.

Those who played then see their guesses as spokes beside the true ones, and can turn them by hand. The results also show which landmarks were hardest, and can be downloaded as CSV. Only they, the round's host and admins can read them. NOTES.md has the rules.

A host can run a closed round again for the next group, with the same landmarks and bearings. Earlier groups' contestants and admins can't answer in it. Once two groups have closed, the host and admins see everyone ranked together, and each ranked contestant sees just their own overall places.

Hosts and admins can also copy a round as the start of a new one, and edit any of it before they save. That's any round of their own, or a closed one that they may read. Another host's open round can't be copied, since its bearings are secret until the close. A copy is an ordinary draft, and no part of the original's series, so those who played the original may play in it, although they've seen its bearings. Its own results show its bearings to whoever played it, even if the original or a later group is still open.

The app can't tell who is in the room, or spot a second account. That's left to the host, who can strike out anyone who has answered, and put them back, until the close. Nor does anything stop a host from telling someone the bearings, or from playing under a second account themselves. The app can't stop earlier contestants from telling a later group, either. And it doesn't remember who was once an admin, so someone who read a group's results as one can play in a later group after losing that role.

While a group is open, the screens of its series keep the true bearings from its host until they ask, since contestants may be in the room. That includes the earlier groups' Spokes and Landmarks tabs. A screen that's already showing them hides them when it hears of the opening. So one that's offline, or in a background tab of another browser, has them until it catches up. A saved copy that's reached from the list of rounds shows its bearings like any draft.

If a host has typed a correction and it isn't saved, the round's screen and the question at the close say so. That's only in the browser where it was typed. Another browser can't know, so a round that's closed from there gets no warning, and is scored against what was saved.

## Starting it
    ADMIN_EMAIL=you@example.com ADMIN_PASSWORD=… stet run --watch

Open http://127.0.0.1:8081, sign in as that admin, and press "New round". It needs Node 22.15 or later. The server also starts with no settings, but then nobody can host.

Anyone can join as a contestant, with a code that's mailed to them, which `stet run` prints. To have everyone invited instead, edit share/joining.stet. Admins make people hosts on the People screen, and can demote or disable each other.

## What's proved
`stet prove` proves these, for the server. A *series* is a round and its reruns, which are its *groups*. A *contestant* is someone who has an answer in a round and isn't struck out.

- **Scoring** (share/). An error is measured the short way around. The turn that's chosen leaves the least total error of any whole angle. If several do, it's the smallest, and clockwise first. The error after turning never exceeds the original.
- **Verdicts** (share/scoring.stet). Nobody whose best turn and average miss are both over 20° is "Well oriented", and each score gets just the verdict that NOTES.md describes.
- **Results** (src/results.stet, ranking.stet and rounds.stet). A closed round lists each contestant once, and ranks exactly those who answered every landmark. Each score comes from that person's saved answers and that round's bearings, both in the results and in the list of rounds. In each ranking, less error is a better place, equal errors share one, and the next places are skipped.
- **Who sees a round** (src/access.stet and rounds.stet). A draft is for its host alone, an open round is for everyone who is signed in, and a closed one is for its host, its contestants and admins. Your list has just the rounds that you may see.
- **A closed round stays as it is** (src/hosting.stet, state.stet and privacy.stet). Its bearings, answers and results never change, and its host and contestants keep the names that they had at the close. It can be deleted, and its link to the overall results can come and go.
- **Striking out** (src/hosting.stet and privacy.stet). You can strike someone out, or put them back, exactly when the round is your own and open, and they have an answer in it. That changes no answer, and nobody else's strike. After the close, everyone else gets the results that they would have if that person had never played.
- **Answering** (src/answers.stet). An angle is accepted exactly when the round is open and has that landmark, you aren't its host, struck out or kept out of a later group, and the answer that it replaces is the one that your screen showed. It's saved as it was sent, and no other answer changes. Taking back your answers follows the same rules, and removes just yours, in that round.
- **Making and editing a round** (src/plans.stet and hosting.stet). A host or an admin can make a round, or edit their own draft, exactly when it has 3 to 20 landmarks with different names. A later group's draft has to keep the ones that it had. An edit is refused if the round was edited elsewhere in the meantime. Each bearing is saved with its own landmark, and opening and closing leave it alone, so it's the one that's scored.
- **Opening and deleting** (src/hosting.stet). Each goes through exactly when you may do it, and your screen had the round's current heading, which includes its stage and its landmarks' names. A changed bearing or a new answer that you haven't seen stops neither. Deleting a round leaves every other round's answers alone.
- **Closing** (src/rounds.stet and hosting.stet). An open round can be closed by its host, or by an admin while that host is disabled, and by nobody else. A contestant has finished exactly when they've answered every landmark. A close is refused exactly when a contestant hasn't finished and you weren't warned about them, or has finished and wasn't on your list. "Close anyway" is never refused to someone who may close the round.
- **Running a round again** (src/series.stet, valid_series.stet and state.stet). You can do that exactly when the round is your own and closed, you're still a host or an admin, and its series has no draft or open group. It makes a draft with the same title, instructions, landmarks and bearings and no strikes, and changes no other round or any answer. A series' groups always have the same host and bearings and different numbers, and at most one isn't closed. A later group's landmarks and bearings never change.
- **Which group is open** (src/series.stet). A series' host is told exactly which of its groups is open, if any. That their screens then hide the bearings is only tested.
- **No account competes twice in a series** (the same files, and src/answers.stet). A closed group's contestants are kept out of every later group, even if their own is deleted. So is anyone while they're an admin, and nobody else is. Someone who is kept out can't give, change or take back an answer.
- **Overall results** (src/overall.stet and access.stet). They list each contestant of the series' remaining closed groups once, with their group and their name at its close. Everyone is scored and placed as they would be in one round. While two or more groups are closed, the host and admins are sent all of that. A ranked contestant is sent only their own two places and how many are ranked, and anyone else nothing.
- **Copying a round** (src/plans.stet and proofs/copies.stet). You can start a copy exactly when you're a host or an admin, and the round is your own, or is closed and you may read it. Saved without edits, it has the original's title, instructions and landmarks, each with the same bearing. Edited or not, it's a draft of your own, with no answers or strikes, and is in no earlier round's series. Nothing that's done to a copy or its original changes the other.
- **Secrets** (src/privacy.stet). No reply or refusal about rounds, plans, answers or series depends on any of these, however many rounds and people there are:
  - Someone else's draft.
  - Another host's true bearings, or another person's angles, until that round is closed. Which landmarks a contestant has answered isn't treated as a secret.
  - Anything about a closed round that you may not read, beyond its being closed. A series makes three exceptions: a later group shows its number and what it took from the earlier ones, you're told if you played before, and a ranked contestant gets their overall places.
  - The answers of someone else who is struck out, except that until the close the host can tell which landmarks they're for.
  - The order in which another host listed their landmarks.
- **Who can read a secret in the code** (src/access.stet and main.stet). Only three functions can read a saved bearing or answer, and each is proved to follow the rules above. Other code can't find one by trying all 360 values either, since only the three exports that save them can make one to compare with.
- **Every change that's saved** (src/state.stet) follows these rules, which are also checked at run time:
  - Only a host or an admin makes a round, or edits or opens a draft.
  - Only its own host changes a round, except that an admin can close it while that host is disabled. Only its host or an admin deletes it, which deletes its answers and the names that it kept.
  - A round only moves forward. Opening fixes its landmarks, and closing fixes the rest.
  - Only you change your answers, only while the round is open, and never in your own round or one that you're struck out or kept out of. Each answer is for one of its round's landmarks.
  - Only you or an admin set your name.

### Where the proofs stop
- **Bearings are kept secret one round at a time.** A copy has the same numbers, and closing it shows them to its contestants and admins, even while the original or a later group is open.
- **The rules go by accounts and their present roles.** They don't stop someone with a second account, or a former admin, from playing with bearings that they've already read.
- **The page isn't proved.** The proofs begin with a request's arguments and end with its reply. They rest on Stet's store, sign-in and transport working as they say, and they say nothing of a call that panics. They don't cover how long a reply takes or when a screen refreshes, and they take the time and a new round's id as given.
- **The landmarks' order is only partly proved.** The function that sorts them goes by their names alone (src/proofs/landmark_order.stet). That a round is then saved in that order is only tested, and the secrecy of the order in which they were listed rests on that.
- That a valid edit of an open round is accepted is only tested, and so is that an unedited copy is. That a new round's id isn't that of a deleted original is checked on every call.
- **A new export needs proofs of its own.** Those of secrets cover the 18 exports in answers.stet, hosting.stet, overall.stet, plans.stet, rounds.stet and series.stet, or for `hosting.may_close`, the function that it calls. A new one can't get a round from access.stet until it's listed in src/main.stet. One that went straight to the tables could still show a draft, or compare two saved angles, and only the tests would notice. A new mutation also has to be added to the proof that a copy and its original stay apart.

## What's only tested
`stet test --scripts` runs the tests.

- That the running server, with every export, keeps those secrets and people's email addresses. src/access.tests plays scenes with two different secrets, and compares all that outsiders are sent.
- That rounds which were closed before names were kept get theirs at the upgrade, and can be run again. test/upgrade.py starts the built server on such a store.
- The counts of players and answers, the host's list of who is struck out, and the order of people and of rounds. src/model.tests compares the counts, the people and the results with a plain model, after each of a run of generated steps.
- That a group's number is one more than how many have ever closed, which reason someone is given for being kept out, and the places within a group that the overall CSV file has. src/series_model.tests compares the numbers, who may play and the overall places with a plain model of a series.
- Which spellings count as the same name for a landmark, and that the landmarks' order is the alphabet's.
- That each screen shows the verdict for the right score, in the right words.
- Everything on the page, including that it sends what was typed and who was listed at the close, that it offers "Close anyway" and only what someone may do, the drawings, the averages and the CSV files. So is that a copy's form starts with the plan that it was sent.
- That an open group's bearings stay off its host's screens and a copy's until they ask. src/discretion.tests follows every link and tab of a series, and comes back to each in four ways.
- That a host's unsaved typing isn't left out without a word (src/unsaved.tests), and that an angle which is typed during a slow save reaches no other landmark (src/answers.tests).
- Lost replies, answers and strikes that race the close, and crashes. test/full_room.py has 40 people answer 20 landmarks at once on the built server, in each of three groups.
- Accounts and roles.

## Finding your way around
- share/ has the angles and the scoring, which both the server and the page use.
- src/ is the server. Start with state.stet, which has the data and its rules, and access.stet, which says who may see what. series.stet runs a round again, and overall.stet ranks its groups together. privacy.stet and the folder src/proofs/ have only proofs.
- site/ is the page. round_screen.stet chooses between the host's desk, the answer sheet and the results. overall_screen.stet has the overall results, and compass.stet draws the spokes. discretion.stet keeps bearings off the host's screen, and unsaved.stet tells them of typing that isn't saved.

The page uses Stet's look, data tables, dialogs, menus, tabs, toasts, tooltips and icons. It leaves out extra/sortable, since landmarks are kept in alphabetical order on purpose, and the combobox, since a room's contestants fit in a plain select.

## Putting it online
Stet's pages are experimental.

For a hosting service, run `stet release --verify --target x86_64-linux-gnu` and then `stet deploy docker`, which adds a Dockerfile and out/backup. Ship everything in out/, and give it these settings. `stet doc DEPLOY BACKUPS` has the rest. Take a backup before you upgrade from a release that couldn't run a round again, since that one won't start on the data afterward.
- HOST=0.0.0.0 serves other machines, and PORT is 8080 by default. HOSTS lists the names that people call it by, separated by commas, such as notes.example.com or a router's nas.lan or nas.fritz.box. The server refuses any other, apart from an address or a local name such as localhost.
- STET_BEHIND_PROXY=https says that a proxy in front of it handles TLS. With no proxy, as on a local network, set it to `none`. Passwords and cookies then travel unencrypted.
- DATA is the folder that it saves in, which has to be on a disk that lasts. After the first start, set DATA_THERE=1, so that it won't start empty if that disk is missing. Back it up with `out/backup --from FOLDER --to NEW_FOLDER`, and never with cp.
- ADMIN_EMAIL and ADMIN_PASSWORD add an admin. Use an address that's yours, since its mail can reset the password. If no admin can sign in, a new address adds another.
- SMTP is the mail relay's HOST:PORT, and SMTP_LOGIN is user:password@HOST if it needs a login. MAIL_FROM is the sender's address, and SITE_URL is where a mail's links lead.
