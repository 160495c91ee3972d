textarea {
  background: color-mix(in srgb, var(--desk) 45%, var(--paper));
  display: block;
  font: 0.78rem/1.2rem ui-monospace, Menlo, Consolas, monospace;
  margin-block: 0.5rem;
  max-height: 4.3rem;
  min-height: 4.3rem;
  padding: 0.35rem 0.5rem;
  width: 100%;
}

/* Dragging the corner gives the field a height of its own, which shouldn't be capped. */
textarea[style*="height"] { max-height: none }

.under { align-items: baseline; display: flex; flex-wrap: wrap; gap: 0 1rem; justify-content: space-between }
