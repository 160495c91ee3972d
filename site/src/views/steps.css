select {
  background-color: color-mix(in srgb, var(--ink) 11%, var(--paper));
  border-color: transparent;
  color: var(--ink);
  flex: none;
  font-weight: 600;
  width: auto;
}

.new-step { background: none; border: 1px dashed var(--ink); box-shadow: none; color: var(--ink); flex: 1 }
.new-step:hover { background: var(--paper) }

h3 { font: inherit; font-weight: 600; white-space: nowrap }
h3 + .hint { margin-inline-start: auto; text-align: end }

.tally { margin-inline-start: auto; font-size: 0.85rem; font-variant-numeric: tabular-nums; white-space: nowrap }
.tally b { color: var(--ink) }
