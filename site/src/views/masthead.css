header { align-items: center; display: flex; flex-wrap: wrap; gap: 0.75rem 1rem }
hgroup { flex: 99 1 14rem }
h1 { font-size: 1.6rem }

.stamp {
  background: var(--blue);
  color: var(--paper);
  display: grid;
  font-size: 1.5rem;
  height: 3.3rem;
  outline: 4px dotted var(--desk);
  outline-offset: -2px;
  place-items: center;
  rotate: -4deg;
  width: 2.9rem;
}

.tools { display: flex; flex: 1 1 30rem; flex-wrap: wrap; gap: 0.4rem; justify-content: end }

.example { --ink: var(--blue) }
