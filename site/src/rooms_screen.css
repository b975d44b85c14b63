.room-cards {
  display: grid;
  grid-template-columns: repeat(auto-fill, minmax(min(100%, 19rem), 1fr));
  gap: 1rem;
  padding: 0;
  list-style: none;
}

.room-card { position: relative; overflow-wrap: anywhere }
.room-card:hover { border-color: var(--input) }
.room-card h2 a { color: inherit; text-decoration: none }

/* This stretches the link over its whole card. */
.room-card h2 a::after { content: ""; position: absolute; inset: 0; z-index: 1 }
