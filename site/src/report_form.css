.thermometer {
  display: flex;
  align-items: center;
  justify-content: space-between;
  margin-block: 0.375rem;
  padding: 0.5rem 0.75rem;
  border-radius: var(--radius);
  background: var(--secondary);
}

.thermometer > div { display: flex; align-items: baseline; color: var(--muted-foreground); font-size: 1.5rem }
.thermometer button { width: 2.75rem; height: 2.75rem; border-radius: 50%; background: var(--card) }

.thermometer input {
  width: 3.2ch;
  height: auto;
  padding: 0;
  border: 0;
  background: none;
  box-shadow: none;
  color: var(--foreground);
  font-size: 3rem;
  font-weight: 600;
  line-height: 1.25;
  text-align: center;
}

.feelings { display: grid; grid-template-columns: repeat(3, 1fr); gap: 0.5rem }

.feelings button {
  flex-direction: column;
  height: auto;
  padding: 1rem 0.25rem;
  border-color: transparent;
  background: var(--feeling-soft);
  color: var(--feeling-ink);
  font-size: 1rem;
  font-weight: 600;
}

.feelings button:hover:enabled { border-color: var(--feeling) }
.feelings :global(svg) { width: 1.75rem; height: 1.75rem }
