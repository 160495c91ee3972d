.everyone { padding: 1rem }
.everyone :global(tr:not(:hover)) { --row-background: var(--paper) }

.link { font-weight: 600; overflow-wrap: anywhere; text-align: start }
.link:not(:hover) { text-decoration: none }
.hint { font-weight: 400; overflow-wrap: anywhere }
