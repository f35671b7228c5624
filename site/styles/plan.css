/* A plan is --across by --down floor units, and --unit is the length of one on the screen. */
.plan {
  --unit: calc(100cqw / var(--across));
  container-type: inline-size;
  position: relative;
  isolation: isolate;
  width: min(100%, var(--plan-height, 80vh) * var(--across) / var(--down));
  aspect-ratio: var(--across) / var(--down);
  margin-inline: auto;
}

.plan > svg { position: absolute; inset: 0; z-index: -1; width: 100%; height: 100%; overflow: visible }

.plan text {
  font-size: 13px;
  font-weight: 600;
  letter-spacing: 0.08em;
  text-anchor: middle;
  dominant-baseline: central;
}

.floor { fill: var(--floor); stroke: var(--wall); stroke-width: 6 }
.chair { fill: var(--chair) }
.desk, .teacher rect { fill: var(--wood); stroke: var(--wood-edge); stroke-width: 1.5 }
.teacher text { fill: var(--wood-ink) }
.board rect { fill: var(--chalkboard) }
.door rect { fill: #8a5a36 }
.board text, .door text { fill: white }

.spot {
  position: absolute;
  left: calc(100% * var(--x) / var(--across));
  top: calc(100% * var(--y) / var(--down));
  width: calc(var(--width) * var(--unit));
  height: calc(var(--height) * var(--unit));
  translate: -50% -50%;
  display: flex;
  flex-direction: column;
  align-items: center;
  justify-content: center;
}

.name {
  min-width: 64%;
  margin-inline: 2%;
  padding: calc(3 * var(--unit)) calc(4 * var(--unit));
  border-radius: calc(4 * var(--unit));
  background: white;
  box-shadow: 0 1px 2px #4a320f45;
  color: var(--ink);
  font-size: calc(var(--letters) * var(--unit));
  font-weight: 600;
  line-height: 1.1;
  text-align: center;
}

.name.crammed { overflow-wrap: anywhere }
