# Too Hot, Too Cold

Coworkers say what the wall thermometer reads, and whether they're cold, fine or hot. The app charts how many of each room's occupants would be bothered at every degree, marks the best setting, flags the rooms where no setting suits everyone, and tells each worker which rooms would suit them better. Reports are private, so a room's chart appears once three of its occupants have reported.

    ADMIN_EMAIL=you@example.com ADMIN_PASSWORD=a-long-password stet run --watch

Open http://127.0.0.1:8081, sign in as that admin, and list the rooms. Others join with a code that's mailed to them, which `stet run` prints instead. Admins appoint office managers under People, and can demote or disable each other. Running it this way, and `stet test --scripts`, need Node 22.15 or later, and one script needs Python 3.9.

NOTES.md has the rules, and the open questions, such as what a chart's totals can give away.

## What's proved, and what's only tested

| Proved, by `stet prove` | Only tested |
|-|-|
| A report stands unless a newer one contradicts it. A person is cold exactly at and below their standing "cold" readings, hot exactly at and above their "hot" ones, and never both. Their latest report is always believed. | Where else they're fine, and that their reports are read in order. |
| A chart counts the cold and the hot among the people that it's given, once each. No setting on it bothers fewer than the best, including the current one. It's split exactly when each of its settings bothers someone. | That those people are the room's occupants, which degrees are charted, and how ties are broken. |
| No suggested setting is known to bother the person, and someone who is bothered is offered every room whose setting isn't. | That the right person, rooms and settings are compared, and the order of the list. |
| Only its author can make, change or delete a report. Only a manager or an admin can change the rooms or the scale. Nobody can put someone else in a room, or move into one that doesn't exist. | That the changes which are allowed get saved, once, through races, lost replies and restarts. |
| Only three functions can look inside private rows. `access.own` opens a row just for its owner, `access.room_chart` gives no chart of fewer than three people, and the third is `State.rules`. | That no reply gives a report away, beyond its effect on a chart. Scenes are played with a report and without it, and all that others are sent is compared. |

Three more rules are checked on every change: room names are unique, nobody is left in a removed room, and what's charted for a person matches their reports. The proofs take Stet's store on trust. Nothing about the page is proved, and its tests read back the figures, lists and charts. Whoever runs the server can read its files, which aren't encrypted.

## The code

- share/ has the arithmetic, which both sides use. Start at comfort.stet, and then chart.stet.
- src/ is the server. state.stet has the saved data and its rules, and access.stet says who may see what.
- site/ is the page, which starts in site/src/app.stet. It uses Stet's look, data table, dialogs, menus, toasts, tooltips and icons. The charts are drawn by hand, since Stet has no part for them. A report's room is a plain select and not a combobox, since it starts at your own room, and shouldn't open a phone's keyboard.

## Putting it online
Stet's pages are experimental, and `stet doc KNOWN.pages` lists their known bugs.

For a hosting service, run `stet release --verify --target x86_64-linux-gnu` and then `stet deploy docker`, which adds a Dockerfile and out/backup. Ship everything in out/, and give it these settings. `stet doc DEPLOY BACKUPS` has the rest.
- HOST=0.0.0.0 serves other machines, and PORT is 8080 by default. HOSTS lists the names that people call it by, separated by commas, such as notes.example.com or a router's nas.lan or nas.fritz.box. The server refuses any other, apart from an address or a local name such as localhost.
- STET_BEHIND_PROXY=https says that a proxy in front of it handles TLS. With no proxy, as on a local network, set it to `none`. Passwords and cookies then travel unencrypted.
- DATA is the folder that it saves in, which has to be on a disk that lasts. After the first start, set DATA_THERE=1, so that it won't start empty if that disk is missing. Back it up with `out/backup --from FOLDER --to NEW_FOLDER`, and never with cp.
- ADMIN_EMAIL and ADMIN_PASSWORD add an admin. Use an address that's yours, since its mail can reset the password. If no admin can sign in, a new address adds another.
- SMTP is the mail relay's HOST:PORT, and SMTP_LOGIN is user:password@HOST if it needs a login. MAIL_FROM is the sender's address, and SITE_URL is where a mail's links lead.
