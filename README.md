# Point to the Landmark

A sense-of-direction contest for a navigation lab. A host lists landmarks and their true bearings from a windowless room. Contestants point toward each, and type in the angle from the dial on the floor. When the host closes the round, people are ranked by total error, and again after all of a person's answers are turned by the angle that fits best. That separates being turned around from having the layout wrong.

Everyone then sees their guesses as spokes beside the true ones, and can turn them by hand. The results also show which landmarks were hardest, and can be downloaded as CSV. NOTES.md has the rules, and the questions that the brief left open.

## Starting it
    ADMIN_EMAIL=you@example.com ADMIN_PASSWORD=… stet run --watch

Open http://127.0.0.1:8081, sign in as that admin, and press "New round". It needs Node 22.15 or later. The server also starts with no settings, but then nobody can host.

Anyone can join as a contestant, with a code that's mailed to them, which `stet run` prints. To have everyone invited instead, edit share/joining.stet. Admins make people hosts on the People screen, and can demote or disable each other.

## What's proved
`stet prove` proves these.

- **Scoring** (share/). An error is measured the short way around. The turn that's chosen leaves the least total error of any whole angle, and no smaller turn does as well. The error after turning never exceeds the original.
- **Places** (src/ranking.stet). In each ranking, less error is a better place, and equal errors share one.
- **Secrets** (src/access.stet). Only two functions can read a saved bearing or answer. Until a round is closed, one gives its true bearings only to its host, and the other gives a person's answers only to that person.
- **Changes** (src/state.stet), for every mutation. Only a host or an admin makes a round. Only its own host changes it, and only they or an admin delete it. It only moves forward, opening fixes its landmarks, and closing fixes the rest. Only you change your answers, only while the round is open, and never in your own round. Deleting a round deletes its answers.

These rest on Stet's store and sign-in working as they say.

## What's only tested
`stet test --scripts` runs the tests.

- That no reply gives away a bearing, an answer or a draft in some other way. Tests play a scene with two different secrets, and compare all that outsiders are sent.
- That an answer is saved as it was typed, that only those who finished are ranked, and that each score and place goes to the right person.
- Which way a turn goes when both are equally good, and verdicts such as "Turned around".
- Everything on the page, including the drawings, the averages and the CSV file.
- Screens that are out of date, lost replies, answers that race the close, and crashes. test/full_room.py has 40 people answer 20 landmarks at once on the built server.
- Accounts and roles.

Nothing stops a host from telling someone the bearings, or from playing under a second account.

## Finding your way around
- share/ has the angles and the scoring, which both the server and the page use.
- src/ is the server. Start with state.stet, which has the data and its rules, and access.stet, which says who may see what.
- site/ is the page. round_screen.stet chooses between the host's desk, the answer sheet and the results, and compass.stet draws the spokes.

The page uses Stet's look, data tables, dialogs, menus, tabs, toasts, tooltips and icons. It leaves out extra/sortable, since landmarks are kept in alphabetical order on purpose, and the combobox, since a room's contestants fit in a plain select.

## Putting it online
Stet's pages are experimental.

For a hosting service, run `stet release --verify --target x86_64-linux-gnu` and then `stet deploy docker`, which adds a Dockerfile and out/backup. Ship everything in out/, and give it these settings. `stet doc DEPLOY BACKUPS` has the rest.
- HOST=0.0.0.0 serves other machines, and PORT is 8080 by default. HOSTS lists the names that people call it by, separated by commas, such as notes.example.com or a router's nas.lan or nas.fritz.box. The server refuses any other, apart from an address or a local name such as localhost.
- STET_BEHIND_PROXY=https says that a proxy in front of it handles TLS. With no proxy, as on a local network, set it to `none`. Passwords and cookies then travel unencrypted.
- DATA is the folder that it saves in, which has to be on a disk that lasts. After the first start, set DATA_THERE=1, so that it won't start empty if that disk is missing. Back it up with `out/backup --from FOLDER --to NEW_FOLDER`, and never with cp.
- ADMIN_EMAIL and ADMIN_PASSWORD add an admin. Use an address that's yours, since its mail can reset the password. If no admin can sign in, a new address adds another.
- SMTP is the mail relay's HOST:PORT, and SMTP_LOGIN is user:password@HOST if it needs a login. MAIL_FROM is the sender's address, and SITE_URL is where a mail's links lead.
