ul { margin: 0; padding: 0; list-style: none }
li { display: flex; align-items: center; gap: 0.25rem; margin: 0; white-space: nowrap }
li + li { margin-top: 0.35rem }
li > div { flex: 1; display: grid; line-height: 1.15 }
span { color: var(--dim); font-size: 0.75rem }
button:not(.icon) { padding-inline: 0.5rem }
.playing b { color: var(--amber) }
.takes .alert { margin-top: 0.6rem; color: inherit }
