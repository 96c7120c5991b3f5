.sky, .sky > * { position: absolute; inset: 0; width: 100%; height: 100%; pointer-events: none }

.clouds {
  background:
    radial-gradient(ellipse 24% 20% at 8% 6%, #7f97c4, transparent),
    radial-gradient(ellipse 26% 17% at 32% 0%, #5b6f99, transparent),
    radial-gradient(ellipse 30% 20% at 63% -2%, #6c82b0, transparent),
    radial-gradient(ellipse 24% 24% at 93% 8%, #7f97c4, transparent),
    linear-gradient(#3a4a6e, transparent 75%);
  will-change: opacity;
}

.lightning {
  fill: none;
  stroke: #f2f7ff;
  stroke-width: 2.5;
  filter: drop-shadow(0 0 6px #9cc4ff);
  will-change: opacity;
}

.sky .rain {
  inset: -240px -20% 0;
  width: auto;
  height: auto;
  background:
    radial-gradient(1.2px 22px at 30px 40px, #b9cdf099, transparent) 0 0 / 83px 120px,
    radial-gradient(1px 16px at 11px 170px, #b9cdf077, transparent) 0 0 / 47px 240px,
    radial-gradient(1px 12px at 50px 20px, #b9cdf055, transparent) 0 0 / 61px 80px;
  animation: fall 0.35s linear infinite;
}

@keyframes fall {
  from { transform: skewX(-10deg) }
  to { transform: skewX(-10deg) translateY(240px) }
}

@media (prefers-reduced-motion: reduce) {
  .rain, .lightning { display: none }
}
