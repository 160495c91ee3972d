.settings { align-items: end; display: flex; flex-wrap: wrap; gap: 0.5rem 1rem }
.settings .caution { flex-basis: 100%; order: 1 }
.limit { font-weight: 600; width: 6.5rem }

.envelopes { display: grid; gap: 1rem; grid-template-columns: repeat(auto-fill, minmax(min(19rem, 100%), 1fr)) }

.batch { align-content: start; display: grid; gap: 0.7rem; grid-template-columns: minmax(0, 1fr); padding: 1rem }
.batch header { align-items: center; display: flex; gap: 0.6rem }
.batch h3 { font-size: 1.15rem }

.people { display: flex; flex-wrap: wrap; gap: 0.25rem; list-style: none; margin: 0; padding: 0 }
