.welcome {
  display: grid;
  grid-template-columns: repeat(auto-fit, minmax(min(100%, 20rem), 1fr));
  gap: 2rem 4rem;
  align-content: center;
  align-items: center;
  max-width: 62rem;
  min-height: 100dvh;
  margin-inline: auto;
  padding: 1.5rem;
}

h1 { font-size: clamp(2rem, 5vw, 3rem); line-height: 1.1 }
h1 span { color: var(--feeling-ink) }
.pitch { color: var(--muted-foreground); font-size: 1.125rem }
