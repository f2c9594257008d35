.start {
  /* A long start is drawn smaller, so that all of it shows. */
  --per-mm: min(2.8px, 230px / var(--length));
  display: grid;
  grid-template-columns: auto 1fr;
  align-items: center;
  gap: 0.6rem;
  min-height: 2.4rem;
}

.caption { color: var(--muted-foreground); font-size: 0.8rem }
.asked { display: flex; align-items: center; justify-content: space-between; gap: 0.6rem }
.offers { display: grid; gap: 6px }

.offer {
  --per-mm: 2px;
  display: grid;
  grid-template-columns: 1fr auto;
  align-items: baseline;
  gap: 0 0.5rem;
  padding: 7px 10px 3px;
  border: 1px solid var(--border);
  border-radius: var(--radius);
  background: var(--card);
  font-size: 0.8rem;
  cursor: pointer;
}

.offer:hover { border-color: var(--primary) }

.offer[aria-pressed="true"] {
  border-color: var(--primary);
  background: color-mix(in srgb, var(--primary) 7%, var(--card));
  box-shadow: 0 0 0 1px var(--primary);
}

.offer :global(.thread) { grid-column: 1 / 3; mask: linear-gradient(to right, black 85%, transparent) }
.length { color: var(--muted-foreground); font-size: 0.72rem; white-space: nowrap }
.shortest { color: var(--primary-text); font-weight: 600 }
