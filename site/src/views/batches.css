.settings { align-items: end; display: flex; flex-wrap: wrap; gap: 0.5rem 1rem }
.settings .caution { flex-basis: 100%; order: 1; overflow-wrap: anywhere }
.limit { font-weight: 600; width: 6.5rem }
.copy-to { width: 13rem }

.envelopes { display: grid; gap: 1rem; grid-template-columns: repeat(auto-fill, minmax(min(19rem, 100%), 1fr)) }
.with-names { margin-bottom: 0.35rem }
.marks { margin-bottom: 0.4rem; margin-inline-start: auto }
.more { text-align: center }
