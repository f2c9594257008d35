.overview { display: grid; grid-template-columns: minmax(0, 1fr) 23rem; align-items: start; gap: 1.5rem }
figure { margin: 0 }
figcaption { margin-top: 0.5rem; color: var(--muted-foreground); font-size: 0.85rem }
.numbering { float: inline-end; margin: 0.5rem 0 0 1rem; font-size: 0.85rem }
#finished { display: block; width: 100%; aspect-ratio: 3 / 2; border-radius: 14px }
.exports { display: flex; flex-wrap: wrap; gap: 6px; margin-bottom: 0.5rem }
.orders { columns: 23rem; gap: 1rem; margin-top: 1.5rem }

.order {
  margin-bottom: 1rem;
  padding: 0.9rem 1rem 0.5rem;
  break-inside: avoid;
  border: 1px solid var(--border);
  border-radius: 14px;
  background: var(--card);
  font-size: 0.85rem;
}

.order h2 { margin: 0; font-size: 1.05rem }
.order p { margin: 0.2rem 0 }
ol { margin: 0.6rem 0 0; padding: 0; list-style: none }

li {
  display: grid;
  grid-template-columns: minmax(3.2rem, auto) 1fr auto;
  align-items: center;
  gap: 0.5rem;
  margin: 0;
  padding-block: 0.45rem;
  break-inside: avoid;
  border-top: 1px solid var(--border);
}

.span { color: var(--muted-foreground); font-size: 0.75rem; font-variant-numeric: tabular-nums }

/* One run to a line, so that the beads hang in the order that they're threaded. */
.runs { --per-mm: 2px; display: grid }
.run { display: grid; grid-template-columns: 24px 1fr; align-items: center; gap: 0.5rem; min-height: 1.35rem }
.run :global(.swatch) { justify-self: center }
.round { border-right: 2px solid var(--primary); border-radius: 0 8px 8px 0 }
.substitute { font-style: italic }

@media screen and (max-width: 56rem) {
  .overview { grid-template-columns: minmax(0, 1fr) }
}

@media print {
  .overview { grid-template-columns: minmax(0, 1fr) }
  .exports, .numbering, figure :global(button) { display: none }
  .orders { columns: 2 }

  /* Paper can't be panned, so it gets the whole picture. */
  figure :global(.zoomable-picture) { translate: none !important; scale: none !important; transition: none !important }
}
