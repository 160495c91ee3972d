.review { display: grid; gap: 1.5rem; grid-template-columns: minmax(0, 1fr); outline: none }

ul.paper { list-style: none; margin: 0.6rem 0 0; padding: 0 1rem }
li { align-items: center; display: flex; flex-wrap: wrap; gap: 0.5rem; margin: 0; padding-block: 0.75rem }
li[class] + li[class] { border-top: 1px solid var(--border) }
li > :first-child { flex: 1 1 16rem; min-width: 0; overflow-wrap: anywhere }

form { display: flex; flex-direction: row; gap: 0.5rem; min-width: 0 }
form input { min-width: 0; width: 14rem }

.choices { display: flex; flex: 1 1 100%; flex-wrap: wrap; gap: 0.5rem; min-width: 0 }
.choices button { height: auto; max-width: 100%; overflow-wrap: anywhere; white-space: normal }

.domains { font-family: ui-monospace, Menlo, Consolas, monospace }
.domains > :first-child { --ink: var(--red) }
.domains > :last-child { --ink: var(--green) }

mark { background: color-mix(in srgb, var(--ink) 16%, var(--paper)); color: var(--ink); font-weight: 700 }
