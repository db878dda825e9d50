# Point to the Landmark

This is a sense-of-direction contest for a navigation lab. In a room with no windows, contestants point toward landmarks that they can't see, and type in the angle from a dial on the floor. The app ranks them by total error, and again after turning all of a person's answers by the angle that fits best. That tells someone who is only turned around from someone who has the layout wrong.

## Starting it
You need Stet, and Node 22.15 or later.

    ADMIN_EMAIL=you@example.com ADMIN_PASSWORD=… stet run --watch

Open http://127.0.0.1:8081, and sign in with that address and password. As an admin you can host rounds, and make other people hosts on the People screen.

Contestants press "Create an account", and enter a code that's mailed to them, which `stet run` prints. To have everyone invited instead, edit share/joining.stet.

## Running a round
1. Press "New round", and enter the title "Campus". List Tower at 180, Gate at 359 and Library at 90. A round has 3 to 20 landmarks with different names, and a bearing is a whole number from 0 to 359, clockwise from north.
2. Press "Save as a draft", then "Open the round" and "Open it". The bearings now stay off your screen until you press "Show the true bearings". You can still correct one, but the list of landmarks is fixed.
3. Each contestant presses the round's card, and is asked for the landmarks in alphabetical order: Gate, Library and Tower. They type each angle, and press "Save and go on". Say that Ann answers 1, 92 and 182, Bo 89, 180 and 275, and Cy 359, 180 and 90.
4. Your screen shows how far each has got, and lets you strike out anyone who shouldn't count. When it says "3 of 3 finished", press "Close and show results" and "Close it".

The Rankings tab then has two tables. The first is "As pointed", where each row also has a bar that shows where its error comes from.

| Place | Name | Error |
|-|-|-|
| 1 | Ann | 6° |
| 2 | Cy | 180° |
| 3 | Bo | 275° |

The second is "After turning".

| Place | Name | Error | Best turn | Verdict |
|-|-|-|-|-|
| 1 | Ann | 0° | 2° left | Well oriented |
| 2 | Bo | 5° | 90° left | Turned around |
| 3 | Cy | 180° | 0° | Layout mixed up |

Ann missed each landmark by 2°, since 359 and 1 are that far apart. Bo had the layout almost right, but was facing a quarter turn away. Cy swapped Library and Tower, which no turn can mend.

The Spokes tab draws each person's guesses beside the true bearings, the Landmarks tab shows which were hardest, and "Download as CSV" saves the answers. Only the round's contestants, its host and admins can read these results.

You can use a round again in two ways:
- "Run it again" makes a draft of a closed round for the next *group*, with the same bearings. Earlier groups' contestants and admins can't answer in it. The groups make up a *series*, and once two have closed, "Overall results" ranks them together.
- "Copy to a new round" starts a separate round, in which you can change anything, and which keeps nobody out.

NOTES.md has the rest of the rules.

## Known limits
- The app can't tell who is in the room, spot a second account, or stop a host or an earlier contestant from passing on the bearings. One answer in a round is enough to see all of them at the close.
- It doesn't remember who was once an admin, so someone who read a group's results as one can play in a later group after losing that role.
- Those who played a round may play in its copy. Closing a copy shows its bearings to its contestants and admins, even while the original or a later group is open.
- A saved copy that's reached from the list of rounds shows its bearings like any draft, even while its original is open.
- A screen that's offline, or in a background tab of another browser, keeps the bearings that it was showing until it hears that a group has opened.
- Only the browser in which a correction was typed can warn that it's unsaved. A round that's closed from another is scored against what was saved, with no warning.
- The host's list shows only names, so two people with the same name look alike there.
- A name that ends in U+202E, an invisible character that reverses text, makes the rest of the warning at the close read backward.
- A title that's very long in bytes, such as 76 Japanese characters, can stop a CSV file from being saved.
- A long unbroken name pushes the rankings' last columns out of view, and on a narrow phone the host's list breaks names.

## What's proved
`stet prove` proves these things about the server. A *contestant* is someone who has an answer in a round and isn't struck out.

- **Scores are right.** An error is measured the short way around. The best turn leaves the least total error of any whole angle, and what it leaves never exceeds the original error. If several turns tie, the smallest is used, and clockwise first. Each score gets the verdict that NOTES.md describes.
- **Rankings are fair.** A closed round lists each contestant once, and ranks exactly those who answered every landmark, by their saved answers and its bearings. Less error is a better place, equal errors share one, and the next places are skipped.
- **A round is seen by the right people.** A draft is for its host alone, an open round is for everyone who is signed in, and a closed one is for its host, its contestants and admins.
- **Secrets are kept.** No reply or refusal about rounds, plans, answers or series depends on someone else's draft, on another host's bearings or another person's angles before the close, or on the angles of someone else who is struck out. Nor does one depend on what's in a closed round that you may not read, except that a later group shows its number and what it took from earlier ones, you're told if you played before, and a ranked contestant gets their overall places.
- **Only the right people change things.** Making a round, editing a draft, opening, answering, striking out, closing, deleting, running a round again and starting a copy each go through exactly when the rules allow. Each angle and bearing is saved as it was sent, with its own landmark. Only you change your answers, and only while the round is open.
- **A close is fair and final.** It's refused if it would rank someone who wasn't on the host's list, or leave unranked someone whom they weren't warned about. No contestant can stop "Close anyway". A closed round can be deleted, but its bearings, answers, names and results never change. If someone is struck out, the others get the results that they would have if that person had never played.
- **A series is one contest.** Its groups have the same host and bearings, at most one isn't closed, and no account is a contestant in two. Once two are closed, their contestants are placed overall as they would be in one round. The host and admins are sent all of that, a ranked contestant only their own places and how many are ranked, and anyone else nothing.
- **A copy stands apart.** Saved without edits, it has its original's title, instructions, landmarks and bearings. It starts with no answers or strikes, and nothing that's done to either round changes the other.

The proofs begin with a request's arguments and end with its reply. They rest on Stet's store, sign-in and transport, and they don't cover a call that panics, or how long a reply takes. Those about secrets go one round at a time, which leaves the limits above on copies, and a new call needs a proof of its own. That a new round's id isn't a deleted original's is checked on every call.

## What's only tested
`stet test --scripts` runs the tests, which play the example above among much else.

- The whole page is only tested. That includes sending what was typed and who was listed at the close, hiding the bearings, warning of unsaved typing, the drawings, the averages and the CSV files.
- So are accounts, roles and the secrecy of email addresses.
- That landmarks are saved in alphabetical order is only tested, and the secrecy of the order in which their host listed them rests on that. So is which spellings count as the same name.
- That a valid edit of an open round is accepted is only tested, and so is that an unedited copy is.
- The counts of players and answers, the order of lists, a group's number and the reason that someone is given for being kept out are only tested.
- Other tests lose replies, race the close, crash the server and upgrade an old store. One has 40 people answer 20 landmarks at once on the built server.

## Finding your way around
The server is in src/, the page is in site/, and the scoring that both use is in share/. AGENTS.md says where to start and what a change has to keep.

The page uses Stet's look, data tables, dialogs, menus, tabs, toasts, tooltips and icons. It leaves out extra/sortable, since landmarks are kept in alphabetical order on purpose, and the combobox, since a room's contestants fit in a plain select.

## Putting it online
Stet's pages are experimental.

For a hosting service, run `stet release --verify --target x86_64-linux-gnu` and then `stet deploy docker`, which adds a Dockerfile and out/backup. Ship everything in out/, and give it these settings. `stet doc DEPLOY BACKUPS` has the rest. Take a backup before you upgrade from a release that couldn't run a round again, since that one won't start on the data afterward.
- HOST=0.0.0.0 serves other machines, and PORT is 8080 by default. HOSTS lists the names that people call it by, separated by commas, such as notes.example.com or a router's nas.lan or nas.fritz.box. The server refuses any other, apart from an address or a local name such as localhost.
- STET_BEHIND_PROXY=https says that a proxy in front of it handles TLS. With no proxy, as on a local network, set it to `none`. Passwords and cookies then travel unencrypted.
- DATA is the folder that it saves in, which has to be on a disk that lasts. After the first start, set DATA_THERE=1, so that it won't start empty if that disk is missing. Back it up with `out/backup --from FOLDER --to NEW_FOLDER`, and never with cp.
- ADMIN_EMAIL and ADMIN_PASSWORD add an admin. Use an address that's yours, since its mail can reset the password. If no admin can sign in, a new address adds another.
- SMTP is the mail relay's HOST:PORT, and SMTP_LOGIN is user:password@HOST if it needs a login. MAIL_FROM is the sender's address, and SITE_URL is where a mail's links lead.
