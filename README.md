# Too Hot, Too Cold

Coworkers say what the wall thermometer reads, and whether they're cold, fine or hot. The app charts how many of each room's occupants would be bothered at every degree, marks the best setting, flags the rooms where no setting suits everyone, and tells each worker which rooms would suit them better. If a room's desks are all taken, they can wait for one, or swap with someone who wants theirs. Reports are private, so a room's chart appears once three of its occupants have reported, and a room with one or two desks never has one. For a building with one control, Rooms also charts the best single setting for the whole office, from the rooms that have a chart.

    ADMIN_EMAIL=you@example.com ADMIN_PASSWORD=a-long-password stet run --watch

Open http://127.0.0.1:8081, sign in as that admin, list the rooms, and invite your coworkers under People. Nobody can create their own account. An invitation mails a link for choosing a password, which `stet run` prints instead. Admins also appoint office managers there, and can demote or disable each other. Running it this way, and `stet test --scripts`, need Node 22.15 or later, one script needs Python 3.9, and a few tests need Chromium.

Disabling someone, or lowering their role, withdraws every open invitation that they were the last to send. **After disabling a manager or an admin, look through People.** Accounts whose invitations were already accepted stay, and so do invitations from before the app recorded who sent them, since nobody knows whose those are. Withdraw or disable any that you don't know.

NOTES.md has the rules.

## What totals can give away

Counts are exact and current, and that limits how private a report can be.
- Someone who compares a room's totals before and after a coworker reports or moves can work out exactly which temperatures bother them. That's easiest in a small room. And a degree that bothers everyone plainly bothers each of them.
- Coworkers choose their own room, with no approval. So one who moves into a room of two can open its chart, if all three have reported.
- A manager can get someone's exact limits by disabling their account, and comparing the two charts.
- Managers are trusted not to invite made-up people, whose accounts could open the chart of someone who sits alone.
- A room's count may show that someone came or went, though the app never names its occupants.

The office's chart leaves out every room that has no chart of its own. Otherwise, subtracting the rooms' charts from it would show how those few people feel.

The report form warns anyone who has no reports, ahead of its buttons, and My reports always has that warning.

## What an offer can give away

Lines, offers and their mails name nobody, and managers see no more of them than workers do. Even so:
- An offer tells a room's occupants that someone in another room is waiting for theirs. Seats are in plain sight, so that identifies a person who sits alone, and narrows it down in a small room. It may also suggest that they'd like it warmer or cooler, though anyone can wait, whatever their reports say.
- Everyone sees how many are waiting for each room, and can see who turns up after a move or a swap.
- An occupant can bring a waiting person's move about, by swapping or leaving, and a manager can by adding a desk. They can then compare the totals, as above.
- A manager can tell what someone was waiting for by disabling them, which also takes them out of the line.

Before anyone waits, they're told that they'll be moved automatically, that the room's occupants will see which room they're in, and that moving elsewhere ends the wait.

## What's proved, and what's only tested

Each part below lists the rules that `stet prove` proves, and then what's only tested. **Nothing that the page shows is proved.** Its tests read back the figures, lists, charts, warnings and buttons, and src/charts.tests measures and taps the charts in Chromium, from 320 pixels wide.

### Reports
- A report counts unless a newer one gives a different feeling for some temperature. Your latest is always believed.
- Going by the reports that count, you're cold exactly at and below your "cold" readings, hot exactly at and above your "hot" ones, and fine exactly at and between your "fine" ones. You never have two feelings at one temperature.
- A report is accepted exactly when its room exists and you have fewer than 50 from the last 24 hours. It's saved as your newest, with its time and its room's name.
- Your list has all of your reports, from the newest, and marks exactly those that are overridden.
- Deleting a report takes just that one, and starting over takes them all. Either is refused only if your screen is out of date.
- Making or deleting reports keeps what's charted for you equal to what they add up to.
- Your reports add up to "nothing known" exactly when you have none. The form goes by that to show its warning, and no other part of the page sends a report.

Only tested: that the summary of your limits which you're sent is the one that's saved, and how many reports a new one is said to override.

### Charts and suggestions
- Every room is sent, with how many sit there. It has a chart exactly when at least three of its occupants have reported.
- A room's chart has a column for each whole degree from 15 to 30 °C (59 to 86 °F), and for its current setting. Each column says how many of those occupants are cold, fine and hot, counting each person once. A chart holds nothing but such totals.
- No column bothers fewer than the best one. A tie goes to where most are fine, then to the smallest change, and then to the cooler.
- A chart says that no setting suits everyone exactly when each of its columns bothers someone.
- The office has a chart exactly when some room has one. It counts everyone who has reported and sits in such a room, once each, and nobody else. Its columns are just the whole degrees, and its best is chosen as if the current setting were 20 °C.
- The rooms suggested to you are exactly those that suit you better than your own, as NOTES.md defines that. None is known to bother you, and those where you're fine come first.

Only tested: how a temperature is written out.

### Moves, lines and swaps
- Your move, swap or request for another room never costs you a place in line, unless the call named that line as the one that you're giving up. The page only names one after a yes to a question. A call that's wrong about your wait changes nothing, unless it's for the room that you're waiting for. The rules below are about calls that have it right.
- A move is accepted exactly when its room is listed and has space, or is already yours, which changes nothing.
- Leaving takes you out of just the room that you named. You keep your place in any line, unless the moves that follow bring your turn.
- Asking for another listed room moves you if it has space, and swaps you if it can. Otherwise you keep your place in its line, or join it last.
- Withdrawing ends just your wait for the room that you named. Being disabled ends both your seat and your wait.
- When someone moves, leaves or is disabled, or a room is edited, everyone else stays as they were, or is moved with a note to the room that they waited for. Nobody gets in while someone ahead of them is left waiting.
- You're offered a swap with exactly those rooms that have an occupant waiting for yours, apart from any known to bother you. Those where you're fine come first.
- Accepting succeeds exactly when you still sit where you got the offer, and someone in the other room is still waiting for yours. You swap with whoever there has waited longest for your room, and nobody else's seat or wait changes. A refusal changes nothing.
- Only the button that gives the terms of waiting asks to wait.

Only tested: that the question names the room that you're waiting for, how many are said to be waiting, your place in line, dismissing a note, and everything about the mail.

### Who can change what
These hold for every call.
- Only its author can make, change or delete a report.
- Only a manager or an admin can change the rooms or the scale.
- You're only put in a room by your own call, or because you were waiting for it. Nobody sits in a room that doesn't exist.
- No room has more occupants than desks, and nobody waits for one that has space or is gone.
- Nobody else can start or change your wait. Only you, your move or a manager can end it.
- No code calls Stet's ways of signing up, and only `people.Invitation.save` invites anyone. Apart from invitations, ADMIN_EMAIL adds an admin when the server starts.
- Only `people.set_disabled` disables an account, and only `people.set_role` and inviting set a role.

Only tested:
- Who counts as a manager. The proofs go by the ranks in src/roles.stet, and would pass if those were wrong.
- That a manager's changes are accepted and saved as entered, and that a name which looks like another room's is refused.
- That a manager only takes away someone's seat or wait by disabling them or removing the room. The proofs would let any call of a manager's do it.
- What's done to accounts, that only a manager or an admin can invite, and that an old code or a withdrawn invitation lets nobody in.
- That disabling or demoting someone withdraws just their open invitations.
- That visitors and disabled people are refused, that a visitor learns nothing, and that a call to join is refused and mails nothing.

### Privacy
- What's in your saved reports, and whether you have any, makes no difference to what anyone else gets when they read rooms, charts, suggestions, offers, or their own wait or reports. src/privacy.stet lists those eleven queries.
- The exception is charts. If your limits change, and your room has a chart before or after, then its chart and the office's can change. What others are told about lines stays the same even then.
- Only four functions can look inside a private row. `access.own` opens it just for its owner, `access.room_chart` and `access.office_chart` make totals, and `State.rules` checks each change.

Only tested:
- That making or deleting a report changes nothing else that others could see, such as your seat or your place in a line.
- That the list under People and the replies to changes give no report away.
- That no reply says who sits where, or who is waiting, though a manager can tell both by disabling someone.

Those tests play a scene both ways, such as with a report and without it, and compare all the replies that others get.

Some things aren't hidden, and no proof or test says that they are. Totals can give a person away, as described above. Nothing checks how long a reply takes. Whoever runs the server can read its files, which aren't encrypted, and can hold a deleted report for a day or two. Its log says who reported or asked to wait, and when, though not what they said.

### Where all the proofs stop
- They take Stet's store and sign-in on trust, including who made each call, and say nothing of a call that panics.
- That a change is saved once, through races, lost replies and restarts, is only tested.
- That no room is listed, suggested or offered twice is only tested. So is the order of suggestions and offers, beyond the fine ones coming first.
- Seven rules are checked on every change, and not proved for every call. A change that broke one would be refused.
  - Room names are unique.
  - Only a manager can set someone else's name.
  - An invitation is recorded under the manager who sends it.
  - A line is joined at its end.
  - Nobody waits for their own room.
  - A note is about the room that its reader sits in.
  - What's charted for a person matches their reports. It's saved, so a release that changes how reports add up has to work it out again.

src/routes.tests compares the whole server with a plain model on generated steps, and src/people.tests does that for invitations. src/access.tests searches for a request that breaks a rule. src/upgrade.tests opens data like that of earlier releases, which let anyone join, had no desks, or didn't record who sent an invitation.

## The code

- share/ has the arithmetic, which both sides use. Start at comfort.stet, and then chart.stet.
- src/ is the server. state.stet has the saved data and its rules, access.stet says who may see what, seating.stet moves people, and privacy.stet proves that the queries keep reports hidden.
- site/ is the page, which starts in site/src/app.stet. It uses Stet's look, data table, dialogs, menus, toasts, tooltips, list keys and icons. The charts are drawn by hand, since Stet has no part for them. A tapped column's counts are a line of text, since a press hides a tooltip. A report's room is a plain select and not a combobox, since it starts at your own room, and shouldn't open a phone's keyboard.

## Putting it online
Stet's pages are experimental, and `stet doc KNOWN.pages` lists their known bugs.

For a hosting service, run `stet release --verify --target x86_64-linux-gnu` and then `stet deploy docker`, which adds a Dockerfile and out/backup. Ship everything in out/, and give it these settings. `stet doc DEPLOY BACKUPS` has the rest.
- HOST=0.0.0.0 serves other machines, and PORT is 8080 by default. HOSTS lists the names that people call it by, separated by commas, such as notes.example.com or a router's nas.lan or nas.fritz.box. The server refuses any other, apart from an address or a local name such as localhost.
- STET_BEHIND_PROXY=https says that a proxy in front of it handles TLS. With no proxy, as on a local network, set it to `none`. Passwords and cookies then travel unencrypted.
- DATA is the folder that it saves in, which has to be on a disk that lasts. After the first start, set DATA_THERE=1, so that it won't start empty if that disk is missing. Back it up with `out/backup --from FOLDER --to NEW_FOLDER`, and never with cp.
- ADMIN_EMAIL and ADMIN_PASSWORD add an admin. Use an address that's yours, since its mail can reset the password. If no admin can sign in, a new address adds another.
- SMTP is the mail relay's HOST:PORT, and SMTP_LOGIN is user:password@HOST if it needs a login. MAIL_FROM is the sender's address, and SITE_URL is where a mail's links lead. Nobody can be invited without them. Moves go ahead regardless, and their mails are tried for three days. One can arrive twice, if the server stops just as the relay takes it.

**If you're upgrading from a release that didn't record who sent an invitation,** its open invitations stay open, whatever happens to their senders, until they're withdrawn or sent again. Take a backup first, since the earlier release won't start once anyone has been invited by this one.

**If you're upgrading from a release that had no desks,** every seat is kept, and no room has a limit until a manager gives it one. Take a backup first, since the earlier release won't start on data that has desks, waits or notes.

**If you're upgrading from a release that let anyone join,** look through People, and disable anyone you don't know. Those who have already joined keep their accounts, seats and reports. A code to join that hasn't been used no longer works, so its owner needs an invitation. One that was still waiting to be mailed is never sent, and you can ignore the log's line about its queue, st_email_codes.
