g { pointer-events: none }
text { font: 700 14px Arial, sans-serif; text-anchor: middle }

.tag circle { fill: #141922; stroke: #e9edf3; stroke-width: 1.5 }
.tag text { fill: #e9edf3 }
.outward .tag circle { fill: var(--amber); stroke: #141922 }
.outward .tag text { fill: #141922 }

.pop { opacity: 0; animation: pop 0.5s ease-out }
.pop circle { fill: none; stroke: #fff6e0; stroke-width: 3 }
.pop text { font-size: 24px; font-style: italic; fill: #fff6e0; stroke: #141922; stroke-width: 4; paint-order: stroke }

@keyframes pop {
  from { opacity: 1; transform: scale(0.7) }
  50% { opacity: 0.9 }
  to { opacity: 0; transform: scale(1.45) }
}

.aim { fill: none; stroke: #fff; stroke-width: 3; filter: drop-shadow(0 0 1px #000) drop-shadow(0 0 1px #000) }

.hammer { opacity: 0; transform-origin: 190px 40px; animation: rebound 0.5s cubic-bezier(0.2, 0.7, 0.4, 1) }
.handle { fill: #b9874a; stroke: #452a0b; stroke-width: 2.5 }
.head { fill: #8d97a5; stroke: #232933; stroke-width: 2.5; stroke-linejoin: round }

@keyframes rebound {
  from { opacity: 1 }
  75% { opacity: 1 }
  to { opacity: 0; transform: rotate(26deg) }
}
