.batch { align-content: start; display: grid; gap: 0.7rem; grid-template-columns: minmax(0, 1fr); padding: 1rem }

header { align-items: center; display: flex; gap: 0.6rem }
h3 { font-family: var(--font-heading); font-size: 1.2rem }
.fill { flex: 1 }

.meter { background: var(--desk); border-radius: 1rem; display: flex; height: 0.5rem; overflow: hidden }
.meter span { background: var(--ink) }
.meter span + span { box-shadow: inset 2px 0 var(--paper) }
.meter .team-0 { opacity: 0.4 }

.sections { display: grid; gap: 0.7rem; grid-template-columns: minmax(0, 1fr); margin: -4px; max-height: 20rem; overflow-y: auto; padding: 4px }

h4 { color: var(--ink); font-size: 0.8rem; margin-bottom: 0.25rem; overflow-wrap: anywhere }
h4 small { font-size: inherit; font-weight: 400 }

ul { display: flex; flex-wrap: wrap; gap: 0.25rem; list-style: none; margin: 0; padding: 0 }
li { margin: 0 }

.person {
  background: color-mix(in srgb, var(--ink) 12%, var(--paper));
  border-radius: 0.8rem;
  font-size: 0.82rem;
  overflow-wrap: anywhere;
  padding: 0.15rem 0.55rem;
}

.person:hover { background: color-mix(in srgb, var(--ink) 26%, var(--paper)) }

.own-copy { border-top: 1px dashed var(--border); overflow-wrap: anywhere; padding-top: 0.6rem }

.postmark {
  border: 3px double;
  border-radius: 0.3rem;
  color: var(--green);
  font-size: 0.7rem;
  font-weight: 700;
  letter-spacing: 0.08em;
  padding: 0 0.3rem;
  rotate: -8deg;
  text-transform: uppercase;
}

@media (prefers-reduced-motion: no-preference) {
  .postmark { animation: stamp 180ms ease-in }
}

@keyframes stamp { from { opacity: 0; scale: 2.2 } }
