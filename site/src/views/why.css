.finder { flex: 1 1 14rem; max-width: 20rem; position: relative }
.finder > :global(svg) { color: var(--muted-foreground); inset: 50% auto auto 0.65rem; position: absolute; translate: 0 -50% }
.finder :global(input) { padding-left: 2rem; width: 100% }

.identity { display: grid; padding-block: 0.25rem; min-width: 0; overflow-wrap: anywhere }

.why { display: grid; gap: 1.25rem; grid-template-columns: minmax(0, 1fr); overflow-wrap: anywhere }
.why header { align-items: start; display: flex; justify-content: space-between }
.why header b { font-size: 1.2rem }

.answer { --ink: var(--red); background: color-mix(in srgb, var(--ink) 11%, var(--paper)); border-radius: 0.6rem; padding: 1rem }
.answer.is-in { --ink: var(--green) }
.answer h2 { color: var(--ink); font-size: 1.6rem }

.trail { list-style: none; margin: 0; padding: 0 }
.trail li { align-items: start; display: flex; gap: 0.75rem; margin: 0; position: relative }
.trail li > div { flex: 1 }
.trail li:not(:last-child) { padding-bottom: 1.1rem }
.trail li:not(:last-child)::before { border-left: 2px solid var(--border); content: ""; inset: 2rem auto 0 calc(1rem - 1px); position: absolute }
.trail li:not(.is-change) b { font-weight: 400 }

.trail li:not(.is-change) .badge { background: none; color: var(--muted-foreground) }

.dot { border: 2px solid var(--border); border-radius: 50%; color: var(--muted-foreground); display: grid; flex: none; height: 2rem; place-items: center; width: 2rem }
.is-change .dot { background: var(--ink); border-color: var(--ink); color: var(--paper) }

.remark { border-left: 3px solid var(--border); padding-left: 0.75rem }
