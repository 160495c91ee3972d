.page { display: grid; gap: 1.25rem; grid-template-columns: minmax(0, 1fr); margin-inline: auto; max-width: 88rem; padding: 1.75rem clamp(0.75rem, 3vw, 2rem) }

.page::before {
  background: repeating-linear-gradient(-45deg, var(--red) 0 16px, var(--paper) 0 28px, var(--blue) 0 44px, var(--paper) 0 56px);
  content: "";
  height: 8px;
  inset: 0 0 auto;
  position: absolute;
}

.masthead { align-items: center; display: flex; flex-wrap: wrap; gap: 0.75rem 1rem }
.masthead hgroup { flex: 1 1 14rem }

h1 { font-size: 1.6rem }
h2 { font-size: 1.35rem; margin-bottom: 0.25rem }

.stamp {
  background: var(--blue);
  color: var(--paper);
  display: grid;
  font-size: 1.5rem;
  height: 3.3rem;
  outline: 4px dotted var(--desk);
  outline-offset: -2px;
  place-items: center;
  rotate: -4deg;
  width: 2.9rem;
}

main { align-items: start; display: grid; gap: 2.5rem; grid-template-columns: minmax(0, 1fr) }

@media (min-width: 58rem) {
  main { grid-template-columns: minmax(24rem, 5fr) minmax(0, 8fr) }
}

.page > footer { margin-top: 1rem; text-align: center }
