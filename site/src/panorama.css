.panorama {
  --zenith: #79b4dc;
  --horizon: #ffe9bd;
  display: block;
  width: 100%;
  height: auto;
}

.panorama[data-weather="rains"] { --zenith: #56688a; --horizon: #c2d6e4; }
.panorama[data-weather="frost"] { --zenith: #a4c4e8; --horizon: #f0f8ff; }
.panorama[data-weather="tremor"] { --zenith: #a5688a; --horizon: #ffbd94; }
.panorama[data-weather="cough"] { --zenith: #bd9d6c; --horizon: #f3d9a0; }
.panorama[data-weather="gloom"] { --zenith: #34365e; --horizon: #b2a6d4; }
.panorama[data-weather="mice"] { --zenith: #66b0b4; --horizon: #ffe08f; }

.panorama :global(.zenith) { stop-color: var(--zenith); transition: stop-color 1.5s; }
.panorama :global(.horizon) { stop-color: var(--horizon); transition: stop-color 1.5s; }
.panorama :global(.shine) { pointer-events: none; }
.panorama :global(.mote) { fill: #fff6dc; opacity: 0.6; }
.panorama :global(.steam) { opacity: 0.5; }

/* What falls through the hole is drawn as dashes that slide down their lines. */
.weather {
  stroke: var(--horizon);
  stroke-width: 3.5;
  stroke-linecap: round;
  stroke-dasharray: 0 60;
  opacity: 0.7;
  --fall: 3s;
}

[data-weather="rains"] .weather { stroke-width: 1.3; stroke-dasharray: 14 46; --fall: 0.45s; }

.chalk :global(*) { fill: none; stroke: #fff; stroke-width: 1.4; stroke-dasharray: 4 4; }
.chalk :global(.shine) { display: none; }
.chalk { opacity: 0.85; filter: drop-shadow(0 0 1px #000); }

@media (prefers-reduced-motion: no-preference) {
  .weather { animation: fall var(--fall) linear infinite; }
  .fresh { animation: build 2.4s ease-out; }
  .panorama :global(:is(.mote, .steam)) { animation: drift 7s ease-in-out infinite; }
  .work :global(.tram) { animation: shuttle 9s ease-in-out infinite alternate; }
  .work :global(.sails) { transform-origin: 810px 34px; animation: turn 9s linear infinite; }
}

@keyframes build {
  from { opacity: 0; translate: 0 -14px; }
  35% { opacity: 1; translate: 0 0; filter: drop-shadow(0 0 12px #ffe2a0); }
}

@keyframes drift {
  from, to { opacity: 0; }
  50% { opacity: 0.7; }
  to { translate: 4px -14px; }
}

@keyframes shuttle { to { translate: 170px 0; } }
@keyframes turn { to { rotate: 1turn; } }
@keyframes fall { to { stroke-dashoffset: -60; } }
