# Reviews

## 2027-01-08, at 9931422

There are three bugs, all small. None loses data, miscounts a chart or shows someone's reports.

### What was tried
All of it was on the built server, and the page was in Chromium, at a desktop's width and a phone's.
- 26 workers moved, waited, swapped and reported at once, through changes of scale and `kill -9`.
  After each round, the desks and lines added up, and every chart matched a separate model.
- A visitor's calls, a manager acting on an admin's invitation, odd addresses and room names, and a
  report sent again after a restart.
- Odd readings and numbers of desks, double clicks, Undo, deleting, starting over, two edits of one
  room, reporting while offline, and a page left open through a restart.
- 950 people in 151 rooms, one of them with 500. The list of rooms took 7 ms.
- Not tried: a real mail relay, backups, and upgrading an earlier release's data.

### Bugs

**1. Just after a report is saved, the page says that it isn't.**
- Input: on Today, press "I'm fine", and see "Saved: fine at 20°C." While that notice is up (ten
  seconds, or longer under the pointer), close the tab, reload, or press "Sign out".
- Right answer: each happens at once, as it does when the notice has gone. The report is already
  saved, and one press and then leaving is the app's most ordinary use.
- What it did: closing or reloading brought up the browser's warning about unsaved changes. "Sign
  out" showed "Signing out. Please keep this page open while your changes are sent." for 9.5
  seconds, with nothing to send. Without a report just before, it took 0.3. The session did end,
  even if the page was left meanwhile.

**2. A large room's counts can't be read on a phone, in Fahrenheit.**
- Input: open a room's own screen, 390 pixels wide, in °F, where 500 occupants have reported.
- Right answer: each column's count can be read, as on the office's chart at that width. SPEC.md
  asks for how many would be cold or hot at every degree, and a room may have 500 desks.
- What it did: neighboring counts of three digits were printed over each other. With 24 occupants,
  they nearly touch, and read as "2424242424242424".

**3. A room can have a blank name, or one that looks just like another's.**
- Input: with Loft listed, add a room named U+2800 (the blank braille pattern, which is often pasted
  as an invisible character), and one named "Loft" followed by U+2800.
- Right answer: both are refused. NOTES.md says that a name has to have something visible in it, and
  that names are the same if they differ only in invisible characters.
- What it did: both were saved. Rooms showed two cards called "Loft", and one with no name.

### For the owner to decide
These follow from rules or gaps that NOTES.md or README.md gives, and could still hurt someone.
1. **The office's best setting can bother most of the office.** Three in Loft are cold at 21, fine
   at 23 and hot at 26 °C. Six in three rooms of two are cold at 17, fine at 20 and hot at 22. The
   chart counts 3, and its best is 23, bothering nobody. It would bother 6 of the 9, where 20 would
   bother 3. Without Loft there's no chart. The ticket says to count everyone, and this is the open
   question in NOTES.md.
2. **After a change of scale, a room where everyone says they're hot can show "Bothers nobody".** Set
   a room to 21 °C, and switch to °F. Its three occupants press "I'm hot" on the form as it opens,
   at 70. The advice is "69.8°F bothers nobody, so leave it there. Nobody is known to be fine at
   69.8°F." Nothing asks the manager to record a whole degree.
3. **Others can read a person's exact limits, without that person doing anything.** Two workers who
   had each reported cold at 0 moved into a room of one, and read its occupant as cold at 19, fine
   at 22 and hot at 26. The form's warning speaks of your own reports and moves, and of managers,
   but not of coworkers moving in. An admin got the same figures by disabling that person, and by
   adding a desk to the room that they were waiting for.
4. **One "fine" can undo all that's known about the cold.** Someone in a room at 24 °C is cold at 21
   and hot at 24, and later fine at 21. A room at 15 °C is then suggested, as "May suit you", since
   a contradicted report is overridden whole.
5. **A manager can get ahead in a line.** One who was second disabled the worker who was first, and
   enabled them again. The manager was then first. NOTES.md says that managers can't reorder a line,
   but also that being disabled ends a wait.

Also, on a phone, the "Saved" notice covers the whole bar of links for its ten seconds, with Undo
where "My reports" was.

## 2027-01-08, a second review, at 065d026

There's one more bug, and it's small. Nothing lost data, miscounted a chart or showed someone's
reports. The code hasn't changed since the review above, so its three bugs are still open.

### What was tried
This went where that review didn't, on the built server and in Chromium.
- Mail, through an SMTP relay on loopback that refused one reader, put one off, hung and went down,
  with `kill -9` while mail was waiting. Also odd addresses, and missing or wrong settings.
- Upgrading data that two earlier releases (6101ddc and d62f61b) had written, with their pages still
  open, and then going back. Data files that were cut short, corrupted or missing.
- Inviting someone again, two admins disabling each other at once, and ADMIN_EMAIL naming a member.
- A shared browser: Back after signing out, and someone else signing in when a session has ended.
  Being demoted or disabled with a page open.
- Undo and Start over racing with another tab, a slow connection, a touch screen, and every screen
  but the account's and a visitor's at 360 pixels.
- 300 people following Rooms, with five reports a second. The slowest save took 90 ms.
- Not tried: backups, since `stet deploy docker` needs a tool that wasn't installed. Nor a relay
  with TLS or a login, years of reports, a real phone, or any other browser.

### Bug

**On a touch screen, the office's chart never shows how many would be fine.**
- Input: set up case 1 of TICKET.md. As Ann, open Rooms at 390 pixels, with Chromium's touch
  emulation on. Tap the column for 20 °C, tap it again, and then hold it.
- Right answer: she can read 3 cold, 3 fine and 0 hot there. The ticket says that the chart shows
  how many would be "cold, fine or hot", and that those counts are seen "on a phone's width too".
- What it did: the column was shaded, and showed only its 3 cold. No count of who is fine appeared,
  for any degree. Nor can it be worked out, since 4 of the 7 aren't bothered and only 3 are fine.
  With a mouse, at the same width, a tip says "20°C: 3 cold, 3 fine, 0 hot".

### For the owner to decide
These follow from rules in NOTES.md, or break none, and could still hurt someone.
1. **Taking a desk for the meantime costs a place in line, with no warning.** Ann has no seat, and
   is first in line for Loft. Today says so, and just below asks her to "Choose your room". She
   presses "I sit here" for Den, and her wait ends, with no question or notice. Asking again puts
   her behind Cy. "Swap" ends a wait for a third room just as silently. The terms of waiting mention
   neither.
2. **A slip in People's menu gives someone's desk away for good.** "Disable" is next to "Make
   admin", and asks nothing. Bo sat in Loft, which was full, and Cy was waiting. After "Disable" and
   at once "Enable", Cy had the desk, and Bo had no room. Removing a room or a report does ask first.
3. **A disabled admin's invitations still work.** Ev, an admin, invited a second address as an
   admin, and was then disabled. Its link still set a password, which made it an active admin's
   account. People lists the invitation, but not who sent it.
4. **The newest mail can name the wrong room.** Ann was moved to Loft, and the relay put that mail
   off once (452). She was then moved to Den, and was mailed at once. Five minutes later came
   "You've been moved to Loft", dated then, and with nothing to say when the move was.

Also, disabling and enabling someone who is invited ends their link, and People still says "Invited".
