ul { margin: 0; padding: 0; list-style: none }
li { display: flex; flex-wrap: wrap; align-items: center; gap: 0.25rem; margin: 0; white-space: nowrap }
li + li { margin-top: 0.5rem }
span { flex: 1; margin-inline-start: 0.3rem; color: var(--dim); font-size: 0.82rem }
.playing b { color: var(--amber) }
