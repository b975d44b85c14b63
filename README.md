# Too Hot, Too Cold

Coworkers say what the wall thermometer reads, and whether they're cold, fine or hot. The app charts how many of each room's occupants would be bothered at every degree, marks the best setting, flags the rooms where no setting suits everyone, and tells each worker which rooms would suit them better. If a room's desks are all taken, they can wait for one, or swap with someone who wants theirs. Reports are private, so a room's chart appears once three of its occupants have reported. For a building with one control, Rooms also charts the best single setting for the whole office, from the rooms that have a chart.

    ADMIN_EMAIL=you@example.com ADMIN_PASSWORD=a-long-password stet run --watch

Open http://127.0.0.1:8081, sign in as that admin, list the rooms, and invite your coworkers under People. Nobody can create their own account. An invitation mails a link for choosing a password, which `stet run` prints instead. Admins also appoint office managers there, and can demote or disable each other. Running it this way, and `stet test --scripts`, need Node 22.15 or later, one script needs Python 3.9, and a few tests need Chromium.

NOTES.md has the rules.

## What totals can give away

Counts are exact and current, and that limits how private a report can be.
- Someone who compares a room's totals before and after a coworker reports or moves can work out exactly which temperatures bother them. That's easiest in a small room. And a degree that bothers everyone plainly bothers each of them.
- Coworkers choose their own room, with no approval. So one who moves into a room of two can open its chart, if all three have reported.
- A manager can get someone's exact limits by disabling their account, and comparing the two charts.
- Managers are trusted not to invite made-up people, whose accounts could open the chart of someone who sits alone.
- A room's count may show that someone came or went, though the app never names its occupants.

The office's chart leaves out every room that has no chart of its own. Otherwise, subtracting the rooms' charts from it would show how those few people feel.

The report form warns anyone who has no reports, ahead of its buttons, and My reports always has that warning.

## What an offer can give away

Lines, offers and their mails name nobody, and managers see no more of them than workers do. Even so:
- An offer tells a room's occupants that someone in another room is waiting for theirs. Seats are in plain sight, so that identifies a person who sits alone, and narrows it down in a small room. It may also suggest that they'd like it warmer or cooler, though anyone can wait, whatever their reports say.
- Everyone sees how many are waiting for each room, and can see who turns up after a move or a swap.
- An occupant can bring a waiting person's move about, by swapping or leaving, and a manager can by adding a desk. They can then compare the totals, as above.
- A manager can tell what someone was waiting for by disabling them, which also takes them out of the line.

Before anyone waits, they're told that they'll be moved automatically, and that the room's occupants will see which room they're in.

## What's proved, and what's only tested

| Proved, by `stet prove` | Where that stops, and tests take over |
|-|-|
| **Feelings.** A report stands unless a newer one gives a different feeling for some temperature. A person is cold exactly at and below their standing "cold" readings, hot exactly at and above their "hot" ones, and fine exactly at and between their "fine" ones. They never have two feelings at once, and their latest report is always believed. Their list has each of their reports, from the newest, and marks exactly those that don't stand. | How many reports a new one is said to override. |
| **Reports.** One is accepted exactly when its room exists and its author has fewer than 50 from the last 24 hours. It's saved as their newest, with its time and its room's name, and a history is read whole and in order. Deleting one takes just that one, and starting over takes them all. Deleting is refused only if another report has taken that one's number, and starting over only if the newest isn't the one that was shown. Each of those changes keeps what's charted for the person equal to what their reports add up to. | That a change is saved once, through races, lost replies and restarts. |
| **Charts.** Every room is sent, with how many sit there. It has a chart exactly when three of its occupants have reported. That has one column for each whole degree from 15 to 30 °C (59 to 86 °F) and for the current setting, and each counts which of those occupants are cold, fine and hot, once each. A chart holds nothing but such totals. | That no room is listed twice, and how a temperature is written out. |
| **The best setting.** No column bothers fewer. A tie goes to where most are fine, then to the smallest change, and then to the cooler. A chart is split exactly when each of its columns bothers someone. | That the page marks that column, and flags that room. |
| **The office's chart.** It exists exactly when some room has a chart. It counts everyone who has reported and sits in such a room, once each at every degree, and nobody else. It has a column for each whole degree, and none for a room's setting. No column bothers fewer than its best, and ties go as a room's do, from 20 °C. | That the page draws it, words its sentence and keeps it current. |
| **Suggestions.** A worker is offered exactly the rooms that suit them better than their own, as NOTES.md defines that, with those where they're fine first. None is known to bother them. | That none is offered twice, and the rest of the order. |
| **Changes, by any route.** Only its author can make, change or delete a report. Only a manager or an admin can change the rooms or the scale. A person is only put in a room by their own call, or because they were waiting for it. Nobody can move into one that doesn't exist, or be left in one that's removed. No change leaves a room with more occupants than desks, or anyone waiting for a room that has space or is gone. Nobody can start or change someone else's wait, and only its owner, their move or a manager can end it. | That a manager's changes are accepted, that a manager only ends a wait by disabling its owner or removing its room, that a name which looks like another room's is refused, and what's done to accounts. That visitors and disabled people are refused. |
| **Moves and lines.** A move is accepted exactly when its room is listed and has space, or is already yours, which changes nothing. Leaving takes you out of just the room that you named, and keeps your wait unless it brings your turn. Asking for a listed room that isn't yours moves you if it has space, swaps you if it can, and otherwise keeps your place in its line or puts you last. Withdrawing ends just your wait for the room that you named, and being disabled ends both seat and wait. When someone moves, leaves or is disabled, or a room is edited, everyone else stays as they were or is moved, with a note, to the room that they waited for. None of them gets in while someone ahead of them is left waiting. | The count and the place that people are shown, dismissing a note, and everything about the mail. That lines and notes survive races and restarts. That people are told the terms, though the compiler checks that only the button which tells them asks to wait. |
| **Swaps.** A worker is offered exactly the rooms where someone is waiting for theirs, apart from those known to bother them, with those where they're fine first. Accepting succeeds exactly when they still sit where they got the offer, and someone in the other room is still waiting for theirs. Both then move, the partner is whoever there has waited longest, and nobody else's seat or wait changes. A refusal changes nothing. | That no room is offered twice, the order by name, and that a full room's suggestion has the offer's button. |
| **New accounts.** No code calls Stet's ways of signing up, or of adding an account directly. Only `people.Invitation.save` invites anyone. The compiler checks these claims, which are in src/main.stet. | That only a manager or an admin can invite, that a call to join is refused and mails nothing, that an old code or a withdrawn invitation lets nobody in, and that a visitor learns nothing. |
| **The warning.** A history adds up to "nothing known" exactly when it has no reports, which is what the form goes by. The compiler checks that no other part of the page sends a report. | That the form and My reports show the warning, and where. |
| **Privacy.** Adding, changing or deleting a report makes no difference to any reply or refusal that someone else gets from the ten queries in src/privacy.stet. The exception is a reply that has the author's own room in it, or the office's chart, if what their reports add up to has changed and that room has a chart before or after. Even that says the same about lines. Only `access.own`, `access.room_chart`, `access.office_chart` and `State.rules` can look inside a private row, and the first opens it just for its owner. | The same for writes and other queries, and that no reply says who sits where, or who is waiting. Scenes are played both ways, with a report and without it, with two people's rooms exchanged, or with one or the other waiting, and all the replies that others get are compared. |

The proofs take Stet's store and sign-in on trust, including that a mutation's user is its transaction's, and they say nothing of a call that panics. Nothing that the page shows is proved, and its tests read back the figures, lists and charts. src/routes.tests compares the whole server with a plain model on generated steps, and src/access.tests searches for a request that breaks a rule. src/upgrade.tests opens the data of stand-ins for the release that let anyone join, and the one that had no desks.

Six rules are checked on every change, and not proved for every route: room names are unique, only a manager can set someone else's name, a line is joined at its end, nobody waits for their own room, a note is about the room that its reader sits in, and what's charted for a person matches their reports. What's charted is saved, so a release that changes how reports add up has to work it out again.

Some things aren't hidden, and no proof or test says that they are. Totals can give a person away, as described above. Nothing checks how long a reply takes. Whoever runs the server can read its files, which aren't encrypted, and can hold a deleted report for a day or two. Its log says who reported or asked to wait, and when, though not what they said.

## The code

- share/ has the arithmetic, which both sides use. Start at comfort.stet, and then chart.stet.
- src/ is the server. state.stet has the saved data and its rules, access.stet says who may see what, seating.stet moves people, and privacy.stet proves that the queries keep reports hidden.
- site/ is the page, which starts in site/src/app.stet. It uses Stet's look, data table, dialogs, menus, toasts, tooltips, list keys and icons. The charts are drawn by hand, since Stet has no part for them. A report's room is a plain select and not a combobox, since it starts at your own room, and shouldn't open a phone's keyboard.

## Putting it online
Stet's pages are experimental, and `stet doc KNOWN.pages` lists their known bugs.

For a hosting service, run `stet release --verify --target x86_64-linux-gnu` and then `stet deploy docker`, which adds a Dockerfile and out/backup. Ship everything in out/, and give it these settings. `stet doc DEPLOY BACKUPS` has the rest.
- HOST=0.0.0.0 serves other machines, and PORT is 8080 by default. HOSTS lists the names that people call it by, separated by commas, such as notes.example.com or a router's nas.lan or nas.fritz.box. The server refuses any other, apart from an address or a local name such as localhost.
- STET_BEHIND_PROXY=https says that a proxy in front of it handles TLS. With no proxy, as on a local network, set it to `none`. Passwords and cookies then travel unencrypted.
- DATA is the folder that it saves in, which has to be on a disk that lasts. After the first start, set DATA_THERE=1, so that it won't start empty if that disk is missing. Back it up with `out/backup --from FOLDER --to NEW_FOLDER`, and never with cp.
- ADMIN_EMAIL and ADMIN_PASSWORD add an admin. Use an address that's yours, since its mail can reset the password. If no admin can sign in, a new address adds another.
- SMTP is the mail relay's HOST:PORT, and SMTP_LOGIN is user:password@HOST if it needs a login. MAIL_FROM is the sender's address, and SITE_URL is where a mail's links lead. Nobody can be invited without them. Moves go ahead regardless, and their mails are tried for three days. One can arrive twice, if the server stops just as the relay takes it.

**If you're upgrading from a release that had no desks,** every seat is kept, and no room has a limit until a manager gives it one. Take a backup first, since the earlier release won't start on data that has desks, waits or notes.

**If you're upgrading from a release that let anyone join,** look through People, and disable anyone you don't know. Those who have already joined keep their accounts, seats and reports. A code to join that hasn't been used no longer works, so its owner needs an invitation. One that was still waiting to be mailed is never sent, and you can ignore the log's line about its queue, st_email_codes.
