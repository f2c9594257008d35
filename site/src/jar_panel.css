.tiles {
  display: grid;
  grid-template-columns: repeat(auto-fill, minmax(6.5rem, 1fr));
  gap: 6px;
  max-height: 20.5rem;
  margin: -3px;
  padding: 3px;
  overflow-y: auto;
}

.tile {
  --per-mm: 2.8px;
  position: relative;
  display: grid;
  grid-template: auto auto / 34px 1fr;
  align-items: center;
  height: 3.4rem;
  padding: 2px 6px 5px 2px;
  overflow: hidden;
  border: 1px solid var(--border);
  border-radius: var(--radius);
  background: var(--card);
  cursor: pointer;
}

.tile:hover { border-color: var(--primary) }
.well { grid-row: 1 / 3; display: grid; place-items: center; transition: scale 0.12s }
.tile:hover .well { scale: 1.15 }
.name { grid-area: 1 / 2 / 3; font-size: 0.8rem; font-weight: 500; line-height: 1.3 }
.name small { display: block; color: var(--muted-foreground); font-size: 0.7rem; font-weight: 400 }

.left {
  grid-area: 2 / 2;
  justify-self: end;
  margin-top: 0.9rem;
  font-size: 0.72rem;
  font-weight: 600;
  font-variant-numeric: tabular-nums;
}

.level {
  position: absolute;
  inset: auto auto 0 0;
  height: 3px;
  background: var(--primary);
  opacity: 0.55;
  transition: width 0.4s;
}

.spent .well { opacity: 0.3 }
.spent .left { color: var(--destructive) }

.jar-bar { display: grid; grid-template: 1fr 1fr / auto auto auto 1fr; align-items: start; gap: 6px }
.jar-bar p { grid-column: 2 / 5; align-self: end; margin: 0; color: var(--muted-foreground); font-size: 0.85rem }
.jar-bar strong { color: var(--foreground) }
.jar { grid-row: 1 / 3; margin: 2px 8px 0 0; transform-origin: 50% 80% }
.jar :global(canvas) { display: block; width: 80px }

@media (prefers-reduced-motion: no-preference) {
  .rattling { animation: rattle 0.16s 3 }
}

@keyframes rattle {
  25% { rotate: -8deg }
  75% { rotate: 8deg }
}
