@import "stet/look";

@palette { color: #f0a63a; gray: cool }

:root {
  --radius: 8px;
  --amber: #f5b350;
  --night: #0b0e14;
  --panel: #141922;
  --line: #283040;
  --dim: #9aa6b8;
}

body { background: var(--night) }

.studio {
  min-height: 100dvh;
  color: #e9edf3;
}

h1 {
  font: 900 1.7rem/1.05 "Arial Black", Arial, sans-serif;
  text-transform: uppercase;
}

.scene {
  position: relative;
  width: 900px;
}

.stage {
  position: relative;
  aspect-ratio: 1000 / 660;
}

.stage > * {
  position: absolute;
  inset: 0;
  width: 100%;
  height: 100%;
}
