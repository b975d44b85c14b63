# Notes

## Open questions
There are none.

## Rules that must always hold

### Who may see and do what
- Nobody gets a new account unless a manager or an admin invited them, or whoever runs the server
  added them as an admin.
- A **visitor** can sign in, or choose a password by a mailed link. Someone without an account
  learns nothing about any room or person.
- A **worker** sees every room and its chart, chooses their own room with no approval, and makes,
  sees and deletes their own reports.
- A **manager** is a worker who also adds, edits and removes rooms, records their settings, chooses
  Celsius or Fahrenheit, and invites and disables workers.
- An **admin** is a manager who also gives out roles.

### Privacy
- Only I can see my reports. Managers and admins can't.
- Nobody else can make, change or delete a report of mine.
- Until three of a room's occupants have reported, the app shows nothing about their comfort, not
  even whether they've reported. So that room has no chart, no best setting and no flag.
- Counts aren't blurred or delayed, so totals can give a person away, as README.md describes. I'm
  told what they can give away before I make my first report.
- The app says how many people sit in a room, and never names its occupants. A count may show that
  someone came or went, since seats are in plain sight in an office.

### What bothers me
- If I was cold at some temperature, I'm cold at every lower one.
- If I was hot at some temperature, I'm hot at every higher one.
- My newer report overrides any older one that it contradicts, and no others.
- I'm never both cold and hot at one temperature.

### Rooms and charts
- I sit in one room at most, that room exists, and nobody else can put me in one.
- I count once at each degree, however often I report, and only in the room where I sit.
- No setting on a chart bothers fewer people than the one that's marked best.
- A room that has a chart is flagged "No setting suits everyone" exactly when every setting on it
  bothers someone.
- I'm never pointed to a room whose setting is known to bother me.
- No two rooms have the same name.

## Other rules
- The sign-in screen tells a newcomer to ask their office manager for an invitation. A call to join
  mails nothing, and gets the same refusal whatever its address or code.
- People who joined by themselves, under an earlier release, keep their accounts, seats and reports.
- While a manager or an admin has the only account, Today points them to inviting their coworkers.
  An open invitation and a disabled account both count as accounts. A withdrawn invitation doesn't,
  so withdrawing the only one brings the pointer back.
- Two reports contradict each other if they give different feelings for some temperature.
- A contradicted report is overridden whole. After "cold at 22" and then "fine at 20", nothing is
  known about 19.
- An overridden report stays overridden, even if the report that overrode it is overridden in turn.
- A deleted report is as if it had never been made, so what only it overrode counts again.
- Reports describe a person. They can be made from any room, follow the person who moves, outlast
  the room, keep the name that it had then, and never expire.
- Someone who was fine at two temperatures is fine between them. Where nothing is known about
  someone, they aren't counted as bothered.
- Among settings that bother equally few, the best is the one where most are known to be fine, then
  the nearest to the current setting, and then the cooler.
- A room suits me better if I'm known to be fine there and not in mine, or if mine bothers me and
  it isn't known to. That goes by its thermostat's setting, which a manager records, and not by its
  best one.
- Readings are typed in whole degrees, from 0 to 45 °C (32 to 113 °F). Settings and charts run from
  15 to 30 °C (59 to 86 °F).
- Switching the office's scale changes how temperatures are shown, and which degrees are charted.
  Nothing that's saved is rounded, so 21 °C becomes 69.8 °F, and such a setting gets its own column.
  A room that's flagged in Celsius may not be in Fahrenheit, whose degrees are closer together.
- The report form starts at my room, or else the first, and at that room's setting. Taking a seat
  fills in only what I haven't entered. Other people's changes leave the form alone, except that a
  removed room is replaced, and a change of scale converts the reading to the nearest degree.
- Whenever I have no reports, the form has the whole warning about totals just above its three
  buttons, and reporting still takes one press. Otherwise it has only its short line, with a link to
  My reports, which always has the same warning.
- A person can keep 50 reports from any 24 hours.
- Two room names are the same if they differ only in case, in the kind or number of spaces between
  their words, or in invisible characters. A name has to have something visible in it.
- Removing a room leaves its occupants without one. Disabling an account takes it out of its room.
