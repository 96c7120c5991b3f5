ul { margin: 0; padding: 0; list-style: none }
li { display: flex; align-items: center; gap: 0.15rem; margin: 0; white-space: nowrap }
span { flex: 1; margin-inline-start: 0.3rem; color: var(--dim); font-size: 0.82rem }
