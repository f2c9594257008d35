#status { min-height: 1.5rem; margin: 0.2rem 0 0; font-size: 0.9rem }

.strand {
  --per-mm: 1.6px;
  display: flex;
  align-items: center;
  gap: 5px;
  height: 1.9rem;
  padding: 0 8px 0 2px;
  font-size: 0.8rem;
  font-weight: 600;
  cursor: pointer;
}

.sample { display: flex; align-items: center }

.short {
  width: 1rem;
  border-radius: 50%;
  background: #f2b33d;
  color: #3a2600;
  line-height: 1rem;
  text-align: center;
}

/* The jar is below this on a phone, and shouldn't jump as the words change. */
@media (max-width: 56rem) {
  #status { min-height: 2lh }
}
