@import "stet/look";

/* Blue, green and orange mean cold, fine and hot, so everything else stays quiet. */
@palette { color: #0f766e; gray: warm; buttons: ink }

.cold { --feeling: #68aef0; --feeling-soft: light-dark(#dcecfc, #16324f); --feeling-ink: light-dark(#14579c, #9ccbfa) }
.fine { --feeling: #2f9e6e; --feeling-soft: light-dark(#d7f2e3, #143a2a); --feeling-ink: light-dark(#136540, #8fdcb4) }
.hot { --feeling: #f58e5c; --feeling-soft: light-dark(#fde5d6, #4a2412); --feeling-ink: light-dark(#a03a0b, #fbb48f) }
.badge:is(.cold, .fine, .hot) { margin-inline: 0; background: var(--feeling-soft); color: var(--feeling-ink) }

/* Charts, strips and axes have a column for each degree, and line up because they share this. */
.degrees { display: grid; grid-auto-flow: column; grid-auto-columns: minmax(0, 1fr); gap: 2px; padding: 0; list-style: none }

.no-chart {
  display: grid;
  flex: 1;
  place-content: center;
  justify-items: center;
  gap: 0.5rem;
  padding: 1.5rem;
  border-radius: var(--radius);
  background: var(--muted);
  color: var(--muted-foreground);
  text-align: center;
}

.tall-chart { --chart-height: clamp(12rem, 25vw, 19rem) }
h1, h2, .list, .move-note p { overflow-wrap: anywhere }
.stats { padding-bottom: 0.75rem }
.card-title { display: flex; flex-wrap: wrap; align-items: start; justify-content: space-between; gap: 0.5rem }
.desk-facts { display: block }
.desk-facts strong { color: var(--foreground) }
.move-note { align-items: center }
.note { display: flex; align-items: center; gap: 0.375rem; color: var(--muted-foreground) }
.note svg { flex: none }
.account-link { display: flex; text-decoration: none }

/* On a phone, a room's badge and button go under its words. */
.room-choices > li { flex-wrap: wrap }
.room-choices > li > div { flex: 1 1 9rem }
.room-choices > li > div:has(.desk-facts, + .badge + *) { flex-basis: 16rem }
.room-choices small { white-space: normal }

.sign-in { width: 100%; max-width: 24rem; margin-inline: auto }
.signed-out { visibility: hidden }
.sign-in-again { width: 26rem; border: 0; background: none; box-shadow: none }
.sign-in-again[open] { display: grid; gap: 1rem }
.sign-in-again > .row { order: -1 }
.sign-in-again::backdrop { background: var(--background) }
