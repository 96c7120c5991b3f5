@import "stet/look";

@palette { color: #f0a63a; gray: cool }

:root {
  --radius: 8px;
  --amber: #f5b350;
  --night: #0b0e14;
  --panel: #141922;
  --line: #283040;
  --dim: #9aa6b8;
}

body { background: var(--night) }

/* The stage fills the window, with the words and the controls down its right side. */
.studio {
  display: grid;
  grid-template: "scene header" auto "scene controls" minmax(0, 1fr) "recorder controls" auto "score controls" auto / minmax(0, 1fr) 21.5rem;
  height: 100dvh;
  background: var(--panel);
  color: #e9edf3;
}

.studio > header { grid-area: header; padding: 1.4rem 1.4rem 1.1rem }
.studio > header p { margin: 0.6rem 0 0; color: var(--dim) }

h1 {
  margin: 0;
  font: 900 1.75rem/1 "Arial Black", Arial, sans-serif;
  letter-spacing: -0.02em;
  text-transform: uppercase;
}

.controls { grid-area: controls; padding: 0 1.4rem 1rem; overflow-y: auto }
.controls section { padding: 0.9rem 0 1rem; border-top: 1px solid var(--line) }
.controls header { display: flex; justify-content: space-between; align-items: center; margin-bottom: 0.6rem }
.controls p { margin: 0; color: var(--dim); font-size: 0.82rem }
.controls input { width: 100% }

h2,
h2 label {
  margin: 0;
  color: var(--amber);
  font-size: 0.75rem;
  font-weight: 700;
  letter-spacing: 0.1em;
  text-transform: uppercase;
}

/* The look pulls a question's detail up into its title's margin, which these titles don't have. */
dialog h2 + p { margin-top: 0.5rem }

.scale { display: grid; grid-template-columns: 1fr auto 1fr; color: var(--dim); font-size: 0.75rem }
.scale :last-child { text-align: end }

.cues { display: grid; grid-template-columns: repeat(3, 1fr); gap: 0.4rem }
.cue { position: relative; display: grid; gap: 0; height: auto; padding: 0.45rem 0; overflow: hidden; line-height: 1.25 }
.cue.primary { grid-column: 1 / -1 }
.cue small { color: inherit; font-size: 0.72rem; font-weight: 400; opacity: 0.8 }

/* A bar along the bottom shows how far a cue has got. */
.cue[aria-pressed="true"]::after {
  content: "";
  position: absolute;
  inset: auto 0 0;
  height: 4px;
  background: #fff;
  transform-origin: left;
  animation: progress var(--seconds) linear;
}

@keyframes progress { from { transform: scaleX(0) } }

.choices { display: grid; grid-template-columns: 1fr 1fr; gap: 0.4rem; margin-bottom: 0.5rem }
.choices [aria-pressed="true"] { border-color: var(--amber); background: #f5b35022; color: var(--amber) }

.rings { display: flex; justify-content: space-between; align-items: center; gap: 0.6rem }
.rings .choices { grid-template-columns: repeat(3, 1fr); margin: 0 }
/* The ring has to stay readable in a playback. */
.rings [aria-pressed="true"] { opacity: 1 }

.dents { display: grid; grid-template-columns: repeat(4, 1fr); gap: 0.4rem }
.dents:not(:empty) { margin-bottom: 0.5rem }
.dent { display: grid; justify-items: center; gap: 0; height: auto; padding: 0.25rem 0; line-height: 1.2 }
.dent svg { width: 2.75rem; height: 1.125rem; fill: none; stroke: currentColor; stroke-width: 2; stroke-linecap: round }
.dent small { color: var(--dim); font-size: 0.7rem; font-weight: 400 }
/* The counts have to stay readable in a playback. */
.dent[aria-disabled="true"] { opacity: 1 }
.dent.outward { border-color: var(--amber); color: var(--amber) }

.key-list { margin-inline-start: -0.5rem }
.keys { max-width: 26rem }
.keys h2 { margin-bottom: 0.5rem }
.keys .shortcuts { margin-block: 1rem }

.scene {
  grid-area: scene;
  position: relative;
  display: grid;
  grid-template-rows: minmax(0, 1fr) auto;
  overflow: hidden;
  background: radial-gradient(ellipse 75% 70% at 50% 42%, #2a3548, #121824 65%, var(--night));
}

.stage-room { display: grid; place-items: center; container-type: size }

.stage {
  position: relative;
  width: min(100cqw, 100cqh * 1000 / 660);
  aspect-ratio: 1000 / 660;
  user-select: none;
  -webkit-user-select: none;
}

.stage > * { position: absolute; inset: 0; width: 100%; height: 100% }
.stage > svg { overflow: visible; touch-action: none; cursor: pointer }
.stage.with-hammer > svg { cursor: crosshair }
.stage.dragging svg, .stage.dragging svg * { cursor: grabbing }

.hints {
  position: relative;
  display: flex;
  justify-content: center;
  gap: 0.75rem 2.2rem;
  margin: 0;
  padding: 0 1rem 1rem;
  color: var(--dim);
  font-size: 0.95rem;
  list-style: none;
}

.hints li { display: flex; align-items: center; gap: 0.5rem; margin: 0 }
.hints b { color: #e9edf3 }
.hints svg { flex: none; width: 1.3rem; height: 1.3rem; color: var(--amber) }

.scene .alert { position: absolute; inset: 0.7rem 0.7rem auto auto; max-width: 62%; margin: 0; padding: 0.4rem 0.7rem; font-size: 0.8rem; pointer-events: none }

.sound {
  position: absolute;
  inset: 1.1rem auto auto 1.4rem;
  margin: 0;
  color: var(--dim);
  font: 900 1.1rem "Arial Black", Arial, sans-serif;
  letter-spacing: 0.06em;
  text-transform: uppercase;
  pointer-events: none;
}

.sound.ringing { color: #e9edf3 }
.sound.thunder { color: var(--amber) }
.sound.crash { color: #d5e9ff; text-shadow: 0 0 0.8em #7db7ff }

@media (min-width: 821px) and (max-height: 760px) {
  h1 { font-size: 1.2rem }
  .studio > header { padding-block: 0.9rem 0.6rem }
  .studio > header p { margin-top: 0.3rem }
  .controls section { padding-block: 0.45rem 0.55rem }
  .controls header { margin-bottom: 0.3rem }
}

@media (max-width: 820px) {
  .studio { grid-template: "header" "scene" "recorder" "score" "controls" / minmax(0, 1fr); height: auto; min-height: 100dvh; align-content: start }
  /* On a phone that's turned sideways, this leaves room for the hints and Stop. */
  .stage-room { aspect-ratio: 1000 / 660; max-height: min(80dvh, 100dvh - 8rem); width: 100% }
  .hints { gap: 0.75rem; font-size: 0.8rem }
  .hints li { flex: 1; flex-direction: column; gap: 0.2rem; text-align: center }
  .hints b { display: block }
  .scene .alert { position: relative; inset: 0; max-width: none; margin: 0 1rem 1rem }
  .sound { inset: 0.6rem auto auto 1.4rem; font-size: 0.85rem }
  h1 { font-size: 1.3rem }
}
