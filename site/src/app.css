.page { display: grid; gap: 1.25rem; grid-template-columns: minmax(0, 1fr); margin-inline: auto; max-width: 88rem; padding: 1.75rem clamp(0.75rem, 3vw, 2rem) }

.page::before {
  background: repeating-linear-gradient(-45deg, var(--red) 0 16px, var(--paper) 0 28px, var(--blue) 0 44px, var(--paper) 0 56px);
  content: "";
  height: 8px;
  inset: 0 0 auto;
  position: absolute;
}

h2 { font-size: 1.35rem; margin-bottom: 0.25rem }

main { align-items: start; display: grid; gap: 2.5rem; grid-template-columns: minmax(0, 1fr) }

@media (min-width: 58rem) {
  main { grid-template-columns: minmax(24rem, 5fr) minmax(0, 8fr) }
}

.page > footer { margin-top: 1rem; text-align: center }
