# Notes

## Rules that must always hold

### Who may see and do what
- Nobody gets a new account unless a manager or an admin invited them, or whoever runs the server
  added them as an admin.
- An invitation lets nobody in once whoever last sent it has been disabled or demoted, even from
  admin to manager. It's withdrawn then, even if it has expired or hasn't been mailed, and enabling
  or promoting them doesn't bring it back. Changing an invitee's role doesn't count as sending. This
  leaves out invitations from before senders were recorded.
- A **visitor** can sign in, or choose a password by a mailed link. Someone without an account
  learns nothing about any room or person.
- A **worker** sees every room and its chart, and the office's chart. They choose their own room
  with no approval, wait or swap for a full one, and make, see and delete their own reports.
- A **manager** is a worker who also adds, edits and removes rooms, records their settings and
  desks, chooses Celsius or Fahrenheit, and invites and disables workers. They see no more of lines
  and offers than a worker does, and can't reorder a line.
- An **admin** is a manager who also gives out roles.

### Privacy
- Only I can see my reports. Managers and admins can't.
- Nobody else can make, change or delete a report of mine.
- Until three of a room's occupants have reported, the app shows nothing about their comfort, not
  even whether they've reported. So that room has no chart, no best setting and no flag, and adds
  nothing to the office's chart.
- Before I make my first report, I'm told what totals can give away.
- The app says how many people sit in a room, and never names its occupants.
- Lines, offers and their mails never name anyone else, and what others see of them never depends on
  my reports.
- Before I wait for a room, I'm told that I'll be moved automatically, and that its occupants will
  see which room I'm in, which may identify me.

### What bothers me
- If I was cold at some temperature, I'm cold at every lower one.
- If I was hot at some temperature, I'm hot at every higher one.
- My newer report overrides any older one that it contradicts, and no others.
- I'm never both cold and hot at one temperature.

### Rooms and charts
- I sit in one room at most, and that room exists.
- I count once at each degree of a chart, however often I report. The only charts that count me are
  the office's and that of the room where I sit.
- No setting on a chart, a room's or the office's, bothers fewer people than the one that's marked
  best.
- A room that has a chart is flagged "No setting suits everyone" exactly when every setting on it
  bothers someone.
- I'm never pointed to a room whose setting is known to bother me, by a suggestion or an offer.
- No two rooms have the same name.

### Desks, lines and swaps
- No room has more occupants than desks, and nobody waits for a room that has space.
- I'm only ever put in a room that I chose or am waiting for, and a swap moves both people or
  neither.
- I wait for one room at most, which exists and isn't my own.
- A desk that comes free goes at once to whoever has waited longest. A swap frees no desk, and
  leaves everyone else in their order. Reports never affect a line.
- Taking a seat, a swap or a place in another line never costs my place without warning.
- A move goes ahead even if its mail can't be sent.

## Other rules

### Accounts
- The sign-in screen tells a newcomer to ask their office manager for an invitation. A call to join
  mails nothing, and gets the same refusal whatever its address or code.
- While a manager or an admin has the only account, Today points them to inviting their coworkers.
  An open invitation and a disabled account both count as accounts, and a withdrawn invitation
  doesn't.

### Reports
- Two reports contradict each other if they give different feelings for some temperature.
- A contradicted report is overridden whole, and stays so even if the report that overrode it is
  overridden in turn. After "cold at 22" and then "fine at 20", nothing is known about 19.
- A deleted report is as if it had never been made, so what only it overrode counts again.
- Reports describe a person. They can be made from any room, follow the person who moves, outlast
  the room, keep the name that it had then, and never expire.
- Someone who was fine at two temperatures is fine between them. Where nothing is known about
  someone, they aren't counted as bothered.
- A person can keep 50 reports from any 24 hours.
- The report form starts at my room, or else the first, and at that room's setting. Taking a seat
  fills in only what I haven't entered. Other people's changes leave the form alone, except that a
  removed room is replaced, and a change of scale converts the reading to the nearest degree. Being
  moved while I'm waiting counts as someone else's change.
- Whenever I have no reports, the form has the whole warning about totals just above its three
  buttons. Otherwise it has only its short line, with a link to My reports, which always has the
  same warning.
- One press saves a report. Closing, reloading and signing out then happen at once, and keep it,
  since the browser only asks about a change that's unsent. Undo works while its notice is up, on
  any screen.

### Temperatures and charts
- Readings are typed in whole degrees, from 0 to 45 °C (32 to 113 °F). Settings and charts run from
  15 to 30 °C (59 to 86 °F).
- Switching the office's scale changes how temperatures are shown, and which degrees are charted.
  Nothing that's saved is rounded, so 21 °C becomes 69.8 °F, and such a setting gets its own column.
  A room that's flagged in Celsius may not be in Fahrenheit, whose degrees are closer together.
- Among settings that bother equally few, the best is the one where most are known to be fine, then
  the nearest to the current setting, and then the cooler.
- A room shows "Needs adjusting" when another setting would bother fewer, even if it's also flagged
  "No setting suits everyone". If nobody is known to be fine at a chart's best setting, its advice
  says so.
- A room with one or two desks says "Too small for a chart", and why, on Rooms, on its own screen and
  on its occupants' Today. That goes by its desks alone. Any other room that has no chart says "Needs
  more reports".
- While no room has a chart, "People bothered now" and the two figures after it say "Not known".
  Otherwise they cover just the rooms that have one.
- The office's chart is above the cards on Rooms, as "One setting for the whole office", unless no
  room has a chart. It says how many people it counts. It has only whole degrees and no current
  setting, so its ties go toward 20 °C (68 °F). A sentence gives its best setting and how many that
  would bother, with no button for applying it.
- A full-size chart shows all of its cold and hot counts, clearly apart, at any width from 320 pixels.
  Those that are too wide for their columns are turned on their side. The small charts on Rooms show
  none.
- Tapping or clicking a full-size chart's column, or the number under it, shows its setting and its
  cold, fine and hot counts above the chart, until another is tapped. Tab enters such a chart at its
  current setting, or the office's at 20 °C.
- A room suits me better if I'm known to be fine there and not in mine, or if mine bothers me and
  it isn't known to. That goes by its thermostat's setting, which a manager records, and not by its
  best one.

### Rooms and desks
- Two room names are the same if they differ only in case, in the kind or number of spaces between
  their words, or in invisible characters. A name has to have something visible in it.
- Removing a room leaves its occupants without one. Disabling an account takes it out of its room.
- A room has 1 to 500 desks, or no limit. It can't be given fewer than it has occupants.
- A room that has a limit shows how many of its desks are taken. A full one is marked, in
  suggestions too, and shows how many are waiting.
- Moving into a full room is refused. Choosing my own room again changes nothing, even if it's full.

### Lines and swaps
- I need no seat or reports to wait. Asking for a full room puts me last in its line, unless I'm
  already in that line. If the room has space, I move at once. Asking for my own is refused.
- My wait ends only when I withdraw, join another line, move into another room (by a swap too) or am
  disabled, or when the room that I want is removed. So it outlasts leaving my seat, and the moves
  that follow may bring me my turn at once.
- "Wait for a desk" always asks first, and its terms say that moving elsewhere ends a wait. "I sit
  here", "Make this my room" and "Swap" only ask while I'm waiting. All four then name the line in
  which I'd lose my place, and cancelling changes nothing. If my wait has begun, changed or ended
  since my screen showed it or asked about it, they're refused, with the reason, and I can press
  again.
- Today shows the room that I'm waiting for and my place, and warns me if its setting is known to
  bother me. I'm moved there all the same, unless I withdraw.
- Today has one offer for each room where someone who's waiting for mine sits. Those where I'm fine
  come first, and then they go by name.
- A suggested room that's full and also on offer has the offer's "Swap" button, in place of "Wait
  for a desk". One that has space has neither. If the offer comes while I'm reading the terms of
  waiting, they close, with a notice, and nothing is done.
- Accepting an offer swaps me with whoever in that room has waited longest for mine. It's refused
  only if nobody there is still waiting for my room, I no longer sit where I got the offer, or my own
  wait has changed, as above.
- Asking for a full room where someone is waiting for mine swaps us at once, even if that offer was
  left out because it would bother me. There are no three-way swaps.
- Whoever is moved by a line, or by someone else's swap, gets one mail, and a note on Today until
  they dismiss it or their seat changes. Someone who moves at their own press gets neither.
- That mail has the room's name as it was at the move. It's dropped if its reader is disabled
  before it can be sent.
- Withdrawing or dismissing from an old screen leaves alone a wait or a note for another room.
