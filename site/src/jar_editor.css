.jar-editor { width: min(52rem, 100vw - 1rem); max-width: none }
.halves { display: grid; grid-template-columns: 20rem minmax(0, 1fr); align-items: start; gap: 1.5rem }
#editor-title { margin-bottom: 1rem }
.colors { display: grid; grid-template-columns: repeat(5, 1fr); gap: 2px }

.colors button {
  display: grid;
  justify-items: center;
  gap: 2px;
  padding: 6px 0 4px;
  border-radius: var(--radius);
  font-size: 0.7rem;
  cursor: pointer;
}

.colors button:hover { background: var(--muted) }
.colors button[aria-pressed="true"] { box-shadow: inset 0 0 0 2px var(--primary); font-weight: 600 }
.numbers { display: grid; grid-template-columns: 1fr 1fr; gap: 0.75rem }
.contents { max-height: 24rem }
.amount { width: 4rem; min-height: 1.9rem; padding-block: 0 }
footer { display: flex; justify-content: space-between }

@media (max-width: 46rem) {
  .jar-editor { padding: 1rem 0.6rem 0 }
  .halves { grid-template-columns: minmax(0, 1fr); gap: 0 }
  footer { position: sticky; bottom: 0; z-index: 5; padding-block: 0.6rem; background: var(--popover) }
}
