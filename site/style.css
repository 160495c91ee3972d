@import "stet/look";

@palette { color: #23509e; gray: warm }

/* The colors are an airmail envelope's. Each view's own styles are beside it, in src/. */
:root {
  --font-heading: "Iowan Old Style", "Palatino Linotype", Charter, Georgia, serif;
  --desk: light-dark(#f5f1e8, #161513);
  --paper: light-dark(#fff, #22211e);
  --blue: light-dark(#23509e, #8fb2f2);
  --red: light-dark(#b5332b, #f2948c);
  --green: light-dark(#1c7048, #7fd1a5);
  --violet: light-dark(#6845ad, #bda4f0);
}

body { background: var(--desk) }
h1, h2, h3, h4, p { margin-block: 0 }
h2 { font-family: var(--font-heading) }

.paper {
  background: var(--paper);
  border: 1px solid var(--border);
  border-radius: 0.6rem;
  box-shadow: 0 1px 2px #0000000d;
  padding: 0.75rem;
}

.add { --ink: var(--green) }
.subtract { --ink: var(--red) }
.intersect { --ink: var(--violet) }
.never-send { --ink: var(--foreground) }

.hint { color: var(--muted-foreground); font-size: 0.85rem; margin: 0 }
.caution { color: light-dark(#8a5200, #f0bd6a); font-size: 0.85rem; margin-top: 0.25rem }

/* Steps, teams and the never-send list all use this card. */
.list-card { border-inline-start: 4px solid var(--ink); flex: 1; min-width: 0 }
.list-card > header { align-items: center; display: flex; gap: 0.4rem }
.list-card > header input { background: none; box-shadow: none; flex: 1; font-weight: 600; min-width: 0 }
.list-card > header input:not(:hover, :focus) { border-color: transparent }
.cards > li { background: none; border: 0; gap: 0; padding: 0 }

.team-0 { --ink: var(--muted-foreground) }
.team-1 { --ink: var(--blue) }
.team-2 { --ink: light-dark(#a5540a, #f3b06b) }
.team-3 { --ink: light-dark(#0c7175, #6fd0d3) }
.team-4 { --ink: light-dark(#a8326e, #f296c4) }
.team-5 { --ink: light-dark(#587012, #bad36f) }
.team-6 { --ink: var(--violet) }
[role="tabpanel"] { padding-top: 1rem }

.notice {
  --ink: light-dark(#b97a0c, #f0bd6a);
  align-items: center;
  background: color-mix(in srgb, var(--ink) 12%, var(--paper));
  border: 1px solid color-mix(in srgb, var(--ink) 40%, var(--paper));
  border-radius: 0.6rem;
  display: flex;
  flex-wrap: wrap;
  gap: 0.5rem 0.7rem;
  padding: 0.5rem 0.5rem 0.5rem 0.9rem;
}

.notice > svg { color: var(--ink) }
.notice > p { flex: 1 1 14rem }
.notice > button:not(.primary) { background: var(--paper); border: 1px solid var(--ink) }
