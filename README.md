# Too Hot, Too Cold

This web app helps an office set its thermostats. Coworkers say what the wall thermometer reads, and whether they're cold, fine or hot. The app charts how many of a room's occupants would be bothered at each degree, marks the best setting, and flags the rooms where no setting suits everyone. For a building with one control, it also finds the best single setting.

Each worker is told which rooms would suit them better. If a room is full, they can wait for a desk, or swap with someone who wants theirs.

Only its author can see a report. Everyone else sees totals, so a room's chart appears once three of its occupants have reported, and a room with one or two desks never has one. Totals can still [give a person away](#privacy).

The main rules for adding up reports, moving people between rooms and keeping reports hidden [are proved](#whats-proved-and-whats-only-tested). What the page shows, the mail and most of what's done to accounts are only tested.

## Try it

You need Stet, and Node 22.15 or later. Start the server from this folder:

    ADMIN_EMAIL=you@example.com ADMIN_PASSWORD=a-long-password stet run

1. Open http://127.0.0.1:8080, and sign in with that address and password.
2. Under **Rooms**, press **Add a room**. Name it Loft, leave its thermostat at 20°C, and save it.
3. Under **People**, press **Invite someone**, and invite Ann at ann@example.com. Invite Bo at bo@example.com too. No mail is sent here, so the terminal prints a link for each of them.
4. Under **Today**, press **I sit here**. Leave the reading at 20, and press **I'm cold**.
5. Open Ann's link, set a password, and sign in with it as ann@example.com. Press **I sit here**, change the reading to 21, and press **I'm cold**.
6. Do the same with Bo's link, but change the reading to 23, and press **I'm fine**.

Three people have now reported, so Today shows Loft's chart. It marks 23 as the best setting, and says:

> 20°C bothers 2 people. 23°C would bother nobody.

Nobody is bothered at 22 either, but 23 wins because Bo is known to be fine there. The app doesn't control the thermostat, so a manager turns it, and records the new setting on the room's screen. The server keeps its data in data/, so delete that folder to start again.

## Invitations

Nobody can create their own account. Managers invite workers and look after the rooms. Admins also give out roles, and can demote or disable each other.

Disabling someone, or lowering their role, withdraws every open invitation that they were the last to send. **After disabling a manager or an admin, look through People.** Accounts whose invitations were already accepted stay, and so do invitations from before the app recorded who sent them. Withdraw or disable any that you don't know.

## Privacy

**Totals can give a person away,** because they're exact and current. The report form says so before anyone's first report.
- Someone who compares a room's totals before and after a coworker reports or moves can work out exactly which temperatures bother them. That's easiest in a small room. A degree that bothers everyone plainly bothers each of them.
- Coworkers choose their rooms with no approval, so they can open a small room's chart by moving in. Two who do that together can read the limits of someone who sits alone.
- A manager can get someone's exact limits by disabling their account, and comparing the two charts. Managers are also trusted not to invite made-up people, whose accounts could open a chart.
- The app never names a room's occupants, but its count may show that someone came or went.

The office's chart leaves out the rooms that have no chart, or subtracting the others would show how those few people feel.

**Waiting for a desk can give a person away too,** though lines, offers and their mails name nobody. Before anyone waits, they're told that the room's occupants will see which room they're in.
- An offer to swap tells those occupants which room that is, which identifies a person who sits alone. It may also hint that they'd like it warmer or cooler.
- Everyone sees how many are waiting for a room, and who turns up after a move.
- An occupant can bring a waiting person's move about by swapping or leaving, and a manager by adding a desk. They can then compare the totals.
- A manager can tell where someone sat, and what they were waiting for, by disabling them.

**Whoever runs the server can read its files.** They aren't encrypted, and can hold a deleted report for a day or two. The log says who reported or asked to wait, and when, though not what they said.

## Known limits

- Some characters that look blank, such as U+2800, get past the check on room names.
- "Disable" asks nothing, and a line takes that person's desk for good. A manager can get ahead in a line by disabling someone.
- Disabling and enabling an invited person ends their link, though People still says "Invited".
- After a change of scale, a room at 69.8°F can "bother nobody" though all are hot at 70, until a whole degree is recorded as its setting.
- The office's best setting can bother people in rooms that have no chart.
- A delayed mail about a move can arrive after a later move's.
- On a phone, the "Saved" notice covers the bar of links, and a setting such as 73.4 can overlap the axis's other numbers.
- The server accepts temperatures that are a whole degree of neither scale, which the page never enters.

## What's proved, and what's only tested

`stet prove` checks the proofs, which cover every input. NOTES.md gives the rules in full.

**Reports.** It's proved that a report counts unless a newer one contradicts it, and that you're cold, fine and hot exactly where the reports that count say so. A report is accepted whenever its room exists and you're under the daily limit, and deleting one takes no other. What's charted for you follows each of those changes. The summary of your limits that you're sent, and how many reports a new one is said to override, are only tested.

**Charts and suggestions.** It's proved that a room has a chart exactly when three of its occupants have reported, and that the office's counts just the people in such rooms. Each column counts each of them once, no column bothers fewer than the best, and a room is flagged exactly when every column bothers someone. The rooms suggested to you are exactly those that suit you better. How a temperature is written, that no room is listed twice, and the order of suggestions and offers beyond the fine ones coming first are only tested.

**Moves, lines and swaps.** It's proved that no room has more occupants than desks, that nobody waits for a room that has space, and that a free desk goes to whoever has waited longest. You're only put in a room that you chose or waited for. A move is accepted when there's space, unless your screen is out of date about your wait, and a swap moves both people or neither. You're offered exactly the swaps that are open and aren't known to bother you. Moving, swapping or asking for a room only costs your place in a line if the call names that line, which the page only does after you've said yes. That its question names the right room, the length of a line and your place in it, dismissing a note, and the mail are only tested.

**Who can change what.** It's proved that only its author can change a report, and that only a manager can change the rooms, the scale or someone else's name. Nobody else can start or change your wait, and only you, your move or a manager can end it. No code signs anyone up, apart from an invitation and ADMIN_EMAIL. Who counts as a manager is only tested, and so is that a manager takes your seat or your wait only by disabling you or removing the room. So are a manager's edits, the check on room names, who may invite or disable whom, the withdrawing of invitations, and that visitors and disabled people are refused.

**Privacy.** It's proved that your saved reports, and whether you have any, make no difference to what anyone else reads of rooms, suggestions, offers, lines or reports. The exception is your own room's chart, and with it the office's, if three there have reported. It's only tested that reporting changes nothing else that others could see, that People and the replies to changes give no report away, and that no reply says who sits where or who is waiting. Nothing checks how long a reply takes.

**Where the proofs stop.** Nothing that the page shows is proved. The proofs take Stet's store and sign-in on trust, and say nothing of a call that panics. That a change is saved once, through races, lost replies and restarts, is only tested. Two rules are checked on every change, and not proved for every call: that room names are unique, and that what's charted for a person matches their reports. That summary is saved, so a release that changes how reports add up has to work it out again.

`stet test --scripts` runs the tests, which need Python 3.9 and Chromium too. They read back what each screen shows, compare the whole server with a plain model, search for requests that break a rule, and open data like that of earlier releases.

## Putting it online

Stet's pages are experimental, and this one has only been tried in Chromium.

For a hosting service, run `stet release --verify --target x86_64-linux-gnu` and then `stet deploy docker`, which adds a Dockerfile and out/backup. Both need Stet's extra tools, which are a separate download. Ship everything in out/, and give it these settings.
- HOST=0.0.0.0 serves other machines, and PORT is 8080 by default. HOSTS lists the names that people call it by, separated by commas, such as comfort.example.com. The server refuses any other, apart from an address or a local name such as localhost.
- STET_BEHIND_PROXY=https says that a proxy in front of it handles TLS. With no proxy, as on a local network, set it to `none`. Passwords and cookies then travel unencrypted.
- DATA is the folder that it saves in, which has to be on a disk that lasts. After the first start, set DATA_THERE=1, so that it won't start empty if that disk is missing. Back it up with `out/backup --from FOLDER --to NEW_FOLDER`, and never with cp.
- ADMIN_EMAIL and ADMIN_PASSWORD add an admin. Use an address that's yours, since its mail can reset the password. If no admin can sign in, a new address adds another.
- SMTP is the mail relay's HOST:PORT, and SMTP_LOGIN is user:password@HOST if it needs a login. MAIL_FROM is the sender's address, and SITE_URL is where a mail's links lead. Nobody can be invited without them. Moves go ahead regardless, and their mails are tried for three days. One can arrive twice, if the server stops just as the relay takes it.

**Take a backup before you upgrade,** since an earlier release won't start on data that has desks, waits, notes or invitations' senders, if it had none. Accounts, seats and reports are all kept, and a room from before desks has no limit. Invitations from before senders were recorded stay open, whatever happens to their senders, until they're withdrawn or sent again. If your release let anyone join, look through People and disable anyone you don't know. Its unused codes no longer work, and those that it hadn't mailed are never sent, so you can ignore the log's line about st_email_codes.

## The code

- share/ has the arithmetic, which both sides use. Start at comfort.stet, and then chart.stet.
- src/ is the server. state.stet has the saved data, and state_rules.stet the rules for changing it. access.stet says who may see what, seating.stet moves people, and privacy.stet proves that the queries keep reports hidden. The tests are here too, and share helpers.tests and sample_offices.tests.
- site/ is the page, which starts in site/src/app.stet. It uses Stet's look, data table, dialogs, menus, toasts, tooltips, list keys and icons. The charts are drawn by hand, since Stet has no part for them. A tapped column's counts are a line of text, since a press hides a tooltip. A report's room is a plain select and not a combobox, since it starts at your own room, and shouldn't open a phone's keyboard.

While you work on it, `stet run --watch` follows your edits, and serves the page at port 8081. The links that it prints still say 8080, so change that before you open one.
