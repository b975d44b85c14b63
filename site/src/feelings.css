.strip li {
  display: flex;
  align-items: center;
  justify-content: center;
  height: 1.75rem;
  border-radius: 4px;
  background: var(--feeling-soft, var(--secondary));
  color: var(--feeling-ink);
}

.strip :global(svg) { width: min(0.875rem, 80%) }

.axis {
  container-type: inline-size;
  justify-items: center;
  margin-block: 0.25rem;
  color: var(--muted-foreground);
  font-size: 0.75rem;
  font-variant-numeric: tabular-nums;
}

.axis span { white-space: nowrap }
.axis .current { padding-inline: 0.1875rem; border-radius: 1rem; background: var(--foreground); color: var(--background) }

/* A narrow axis drops every other number, and those that would touch the current setting's. */
@container (width < 22rem) {
  .axis :is(:nth-child(odd):not(.current), .current + *, :has(+ .current)) { visibility: hidden }
}

@container (width < 38rem) {
  .fahrenheit :is(:nth-child(odd):not(.current), .current + *, :has(+ .current)) { visibility: hidden }
}

.limits { display: flex; justify-content: space-between; gap: 0.75rem; margin: 0 }
.limits dt { display: flex; align-items: center; gap: 0.375rem; color: var(--feeling-ink); font-weight: 600 }
.limits dd { margin: 0 }
.limits > div { display: grid; align-content: start }
.limits .fine { justify-items: center; text-align: center }
.limits .hot { justify-items: end; text-align: end }
