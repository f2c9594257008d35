.copies { display: grid; grid-template-columns: auto 3.2rem 1fr; align-items: center; gap: 0.6rem }
label { margin: 0; font-size: 0.8rem }
input { min-height: 2rem; padding-block: 0 }

/* Two lines are no taller than the field, so a refusal doesn't move what she's about to click. */
.copies :global(small) { font-size: 0.8rem; line-height: 1rem }
