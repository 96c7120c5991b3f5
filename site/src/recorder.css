.recorder {
  grid-area: recorder;
  display: flex;
  flex-wrap: wrap;
  align-items: center;
  gap: 0.4rem;
  padding: 0.45rem 1.4rem;
  border-top: 1px solid var(--line);
}

button { flex: none }
.record { --red: #ff6b5e }
.record :global(svg) { color: var(--red); fill: currentColor }
.record[aria-pressed="true"] { border-color: var(--red); background: #ff6b5e33 }

p { flex: 1; display: flex; flex-wrap: wrap; align-items: baseline; gap: 0 0.6rem; margin: 0 0 0 0.5rem; line-height: 1.15 }
b { color: var(--amber) }
b:empty { position: absolute }
small { color: var(--dim); font-size: 0.75rem }
.alert { width: 100%; margin: 0; padding: 0.4rem 0.7rem; font-size: 0.8rem }
