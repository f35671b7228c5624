/* A plan is --across by --down floor units, and --unit is the length of one on the screen. */
.plan {
  --unit: calc(100cqw / var(--across));
  --floor: light-dark(#fffdf7, #232825);
  --ink: #2b2620;
  container-type: inline-size;
  position: relative;
  width: min(100%, var(--plan-height, 80vh) * var(--across) / var(--down));
  aspect-ratio: var(--across) / var(--down);
  margin-inline: auto;
}

.plan > svg { position: absolute; inset: 0; width: 100%; height: 100% }

.plan text {
  font-size: 13px;
  font-weight: 600;
  letter-spacing: 0.08em;
  text-anchor: middle;
  dominant-baseline: central;
}

.floor { fill: var(--floor); stroke: light-dark(#d5cbb8, #454c47); stroke-width: 6 }
.chair { fill: light-dark(#e6e0d2, #3a413d) }
.desk, .teacher rect { fill: light-dark(#efd5a7, #b3976a); stroke: light-dark(#c9a56b, #77603b); stroke-width: 1.5 }
.teacher text { fill: #46320f }
.board rect { fill: light-dark(#23503f, #36755d) }
.door rect { fill: #8a5a36 }
.board text, .door text { fill: white }

.spot {
  position: absolute;
  left: calc(100% * var(--x) / var(--across));
  top: calc(100% * var(--y) / var(--down));
  width: calc(var(--width) * var(--unit));
  height: calc(var(--height) * var(--unit));
  translate: -50% -50%;
  display: flex;
  flex-direction: column;
  align-items: center;
  justify-content: center;
}

.name {
  min-width: 64%;
  max-width: 94%;
  padding: calc(3 * var(--unit)) calc(4 * var(--unit));
  border-radius: calc(4 * var(--unit));
  background: white;
  box-shadow: 0 1px 2px #4a320f45;
  color: var(--ink);
  font-size: calc(var(--letters) * var(--unit));
  font-weight: 600;
  line-height: 1.1;
  text-align: center;
  overflow-wrap: anywhere;
}
