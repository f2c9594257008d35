@import "stet/look";

@palette { color: #1f6f78; gray: warm }

:root {
  --font-heading: "Iowan Old Style", "Palatino Linotype", Palatino, Georgia, "Liberation Serif", serif;
  --radius: 10px;
}

.studio {
  max-width: 110rem;
  margin-inline: auto;
  padding: 0 1.25rem 1.25rem;
}

.masthead {
  display: flex;
  flex-wrap: wrap;
  align-items: center;
  gap: 0.5rem 1.5rem;
  padding-block: 0.7rem;
}

.masthead h1 { margin: 0; font-size: 1.6rem; letter-spacing: 0 }
.masthead p { margin: 0 auto 0 0; color: var(--muted-foreground); font-style: italic }

/* The list cuts off whatever crosses its edge, and a letter can reach past its tab's box. */
.masthead [role="tablist"] { margin: 0; padding-inline-end: 3px }

.studio [role="tabpanel"] { margin: 0; padding: 0 }
.unreadable { margin: 0 0 0.7rem }

.workbench {
  display: grid;
  grid-template-columns: 21.5rem minmax(0, 1fr);
  align-items: start;
  gap: 1.25rem;
}

.panels { display: grid; gap: 0.9rem }
.workbench section { display: grid; grid-template-columns: minmax(0, 1fr); gap: 0.4rem }
.workbench section > header { display: flex; align-items: center; gap: 0.25rem; min-height: 2rem }

.workbench h2 {
  display: flex;
  align-items: center;
  gap: 0.5rem;
  margin: 0 auto 0 0;
  font-size: 1.1rem;
  letter-spacing: 0;
  white-space: nowrap;
}

.step {
  display: grid;
  place-items: center;
  width: 1.35rem;
  height: 1.35rem;
  border-radius: 50%;
  background: var(--primary);
  color: var(--primary-foreground);
  font: 600 0.75rem var(--font-sans);
}

/* The board is as large as it can be while all of it stays in the window. */
.stage { max-width: max(36rem, (100dvh - 11.5rem) * 1.5) }

#board {
  /* Even in a low window, it fits along with its row of buttons. */
  --widest: calc((100svh - 3rem) * 1.5);
  display: block;
  width: 100%;
  max-width: var(--widest);
  aspect-ratio: 3 / 2;
  border-radius: 14px;
  box-shadow: 0 6px 24px #0003;
  cursor: crosshair;
  touch-action: none;
}

/* Once she has zoomed in on the page, the board can fill the screen, so two fingers get her out. */
#board.zoomed { touch-action: pinch-zoom }

/* The board's width goes by the window's height too, so its buttons go by the room that they have. */
.stage > header { container-type: inline-size }

@container (max-width: 44rem) {
  .stage .command:not(.adds) span { display: none }
}

@container (max-width: 34rem) {
  .stage .command span { display: none }
}

@media (max-width: 56rem) {
  .studio { padding-inline: 0.6rem }
  .workbench { grid-template-columns: minmax(0, 1fr) }
  .masthead { justify-content: space-between; gap: 0.5rem }
  .masthead h1 { font-size: 1.25rem }
  .masthead p, .step { display: none }

  /* The board comes first, with the jar right under it and the list of strands last. */
  .workbench section.stage { display: contents }
  .workbench { gap: 0.4rem }
  .stage > :is(header, #board, #status) { order: -1 }
  .panels { margin-bottom: 0.6rem }

  /* A swipe on the board draws, so it leaves 64 pixels to scroll by, either above or below it or at
     each side. That's 44 for her finger, and the rest for a browser that snaps a touch to the board. */
  #board {
    max-width: max((100svh - 128px) * 1.5, min(100% - 110px, var(--widest)));
    margin-inline: auto;
  }
}

.strand-chips { display: flex; flex-wrap: wrap; gap: 5px }

.strand-chips > li {
  gap: 0;
  padding: 0;
  border: 1px solid var(--border);
  border-radius: var(--radius);
  background: var(--card);
}

.strand-chips > li:has(.strand[aria-pressed="true"]) {
  border-color: var(--primary);
  box-shadow: 0 0 0 1px var(--primary);
}

@media print {
  .masthead :is(p, [role="tablist"]) { display: none }
}
