.tiles {
  display: grid;
  grid-template-columns: repeat(auto-fill, minmax(6.5rem, 1fr));
  gap: 6px;
  max-height: 20.5rem;
  margin: -3px;
  padding: 3px;
  overflow-y: auto;
}

.tile {
  --per-mm: 2.8px;
  position: relative;
  display: grid;
  grid-template: auto auto / 34px 1fr;
  align-items: center;
  height: 3.4rem;
  padding: 2px 6px 5px 2px;
  overflow: hidden;
  border: 1px solid var(--border);
  border-radius: var(--radius);
  background: var(--card);
  cursor: pointer;
}

.tile:hover { border-color: var(--primary) }
.well { grid-row: 1 / 3; display: grid; place-items: center; transition: scale 0.12s }
.tile:hover .well { scale: 1.15 }
.name { grid-area: 1 / 2 / 3; font-size: 0.8rem; font-weight: 500; line-height: 1.3 }
.name small { display: block; color: var(--muted-foreground); font-size: 0.7rem; font-weight: 400 }

.left {
  grid-area: 2 / 2;
  justify-self: end;
  margin-top: 0.9rem;
  font-size: 0.72rem;
  font-weight: 600;
  font-variant-numeric: tabular-nums;
}

.level {
  position: absolute;
  inset: auto auto 0 0;
  height: 3px;
  background: var(--primary);
  opacity: 0.55;
  transition: width 0.4s;
}

.spent .well { opacity: 0.3 }
.spent .left { color: var(--destructive) }

.jar-bar { display: flex; align-items: center; gap: 6px }
.jar-bar p { margin: 0 auto 0 0; color: var(--muted-foreground); font-size: 0.8rem }
