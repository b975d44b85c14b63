figure { display: grid; gap: 0.25rem; margin: 0 }

figcaption {
  display: flex;
  flex-wrap: wrap;
  justify-content: space-between;
  gap: 0.25rem 1rem;
  color: var(--muted-foreground);
  font-size: 0.8125rem;
}

.legend { display: flex; gap: 0.875rem }
.legend span { display: flex; align-items: center; gap: 0.375rem }
.legend span::before { content: ""; width: 0.625rem; height: 0.625rem; border-radius: 2px; background: var(--feeling) }
.legend .now::before { border-radius: 50%; background: var(--foreground) }

/* The margin leaves room for the label over the best column. */
.bars { margin: 1.375rem 0 0; border-bottom: 1px solid var(--input); print-color-adjust: exact }
.full .bars { height: var(--chart-height, 12rem) }
.compact .bars { height: 4rem }
.bars li { position: relative; display: flex; flex-direction: column; justify-content: end; min-height: 0 }
.bars li:is(:hover, .tapped) { background: var(--secondary) }
.bars li.best:not(:focus-visible) { outline: 1.5px dashed var(--success) }

/* The page sets --digits to the length of the chart's longest count. */
.full {
  --digit-width: 0.65;  /* in ems, at this weight */
  --digit-height: 0.75;  /* in ems */
  --count-width: calc((var(--digits) + 0.5) * var(--digit-width));  /* half a digit keeps counts apart */
  --smallest-count: 0.5625rem;  /* an upright count is hard to read below this */
  --largest-count: 0.8125rem;  /* the caption's size */
  --largest-turned-count: 0.625rem;

  /* With the 2px between columns, this keeps turned counts 3px apart, even after rounding. */
  --turned-count-gap: 1.25px;
}

/* The counts go above the bars, since in a large room one person's bar is too thin to hold one. */
.full .bars li {
  container-type: inline-size;

  /* This holds a cold count and a hot one, with their margins, whether they're upright or turned. */
  padding-top: max(2.25rem, var(--digits) * 0.875rem + 0.5rem);

  /* This makes the column's em as wide as its longest count at the smallest size, for the query below. */
  font-size: calc(var(--count-width) * var(--smallest-count));
}

/* A column takes the taps on its number, which is within 1.5rem below it, and on half of each gap beside it. */
.full .bars li::after { content: ""; position: absolute; inset: 0 -1px -1.5rem }
.full .bars { position: relative; z-index: 1 }
.tapped-counts { min-height: 1lh; font-size: 0.875rem; font-weight: 600 }
.tapped-counts .muted { font-weight: 400 }

@media (hover: hover) { .tapped-counts .muted { visibility: hidden } }

/* On a phone, the columns take most of their card's padding too. */
@media (width < 30rem) { .full :global(.degrees) { margin-inline: -0.75rem } }

.best strong {
  position: absolute;
  bottom: 100%;
  left: 50%;
  translate: -50%;
  min-width: 100%;
  padding-inline: 0.3125rem;
  border-radius: 4px;
  background: var(--success);
  color: var(--background);
  font-size: 0.6875rem;
  line-height: 1.125rem;
  text-align: center;
  white-space: nowrap;
}

.count {
  flex: none;
  align-self: center;
  margin-bottom: 0.25rem;
  color: var(--feeling-ink);
  font-size: clamp(var(--smallest-count), 100cqw / var(--count-width), var(--largest-count));
  font-weight: 600;
  line-height: var(--digit-height);
  white-space: nowrap;
}

/* Counts that are too wide for their columns are turned on their side. */
@container (width < 1em) {
  .long-counts .count {
    writing-mode: vertical-rl;
    font-size: min((100cqw - var(--turned-count-gap)) / var(--digit-height), var(--largest-turned-count));
  }
}

.bar { flex: none; border-radius: 3px 3px 0 0; background: var(--feeling) }
.bar + .bar { border-radius: 0 }

@media (prefers-reduced-motion: no-preference) { .bar { transition: height 300ms } }
