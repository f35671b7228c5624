/* Its height is fixed, so that the desks don't move between the two clicks of a swap. */
.pick-bar {
  position: relative;
  display: flex;
  align-items: center;
  justify-content: center;
  gap: 0.4rem;
  height: 3.25rem;
  margin-block: -0.5rem 1rem;
}

.pick-bar p { margin: 0 0.4rem 0 0; color: var(--muted-foreground); line-height: 1.15 }
.pick-bar strong { color: var(--foreground) }
.pick-bar small { display: block }
.pick-bar button { flex: none }

@media (max-width: 36rem) {
  .pick-bar [role="status"] small { display: none }
}

.figure { cursor: pointer; fill: oklch(0.78 0.07 var(--hue)); stroke-linecap: round; stroke-linejoin: round }
.figure circle { fill: oklch(0.46 0.05 var(--hue)) }
.figure .arms { fill: none; stroke: oklch(0.78 0.07 var(--hue)); stroke-width: 8 }
.figure .pencil { stroke: #b8770a; stroke-width: 3.5 }

.moving { pointer-events: none }

@media (prefers-reduced-motion: no-preference) {
  .moving { transition: left 0.45s ease-in-out, top 0.45s ease-in-out }
  .figure { transition: transform 0.45s ease-in-out }
}

.spot > button {
  position: relative;
  width: 100%;
  height: 100%;
  min-height: 0;
  padding: 0;
  border-radius: calc(5 * var(--unit));
  background: none;
  cursor: pointer;
}

.spot > button:hover { background: #ffffff55 }
.spot > .neighbor { background: #2f9e7740 }
.spot > .suitable { border: calc(5 * var(--unit)) solid var(--suitable) }
.spot > .desk-button[aria-pressed="true"] { background: #2f9e7780; box-shadow: 0 0 0 calc(4 * var(--unit)) var(--primary) }

.pin {
  position: absolute;
  top: calc(-8 * var(--unit));
  left: calc(3 * var(--unit));
  display: grid;
  padding: calc(4 * var(--unit));
  border-radius: 50%;
  background: #ffc933;
  box-shadow: 0 1px 3px #0007;
  color: var(--ink);
  font-size: calc(13 * var(--unit));
  rotate: -25deg;
}

.tag-icons {
  position: absolute;
  bottom: calc(4 * var(--unit));
  display: flex;
  gap: calc(2 * var(--unit));
  max-width: 94%;
  color: var(--wood-ink);
  font-size: calc(13 * var(--unit));
}

.tag-icons svg { flex: 0 1 auto; min-width: 0 }
.plan .spot svg { width: 1em; height: 1em }

.spot > .suggested { border: calc(3 * var(--unit)) dashed var(--primary-text) }

.forecast {
  position: absolute;
  top: calc(-8 * var(--unit));
  right: calc(5 * var(--unit));
  padding: 0.1em 0.45em;
  border-radius: 1em;
  background: #fbe3df;
  color: #9c1f14;
  font-size: calc(14 * var(--unit));
  font-weight: 700;
  pointer-events: none;
}

.forecast.better { background: #17754f; color: white }

.ruled-out { display: grid; padding: 0.2em; border-radius: 0.3em; background: #c4281a; color: white }

/* A pinned pupil can't swap, so the pin's corner is free. */
.spot > .ruled-out {
  position: absolute;
  top: calc(-6 * var(--unit));
  left: calc(11 * var(--unit));
  font-size: calc(14 * var(--unit));
  pointer-events: none;
}

/* It hangs in the bar's margin, so the plan stays still as it comes and goes. */
.pick-bar .warning-key {
  position: absolute;
  inset: 100% 0 auto;
  display: flex;
  align-items: center;
  justify-content: center;
  gap: 0.35rem;
  margin: -0.2rem 0 0;
  font-size: 0.8rem;
}

.warning-key .ruled-out { font-size: 0.7rem }
.warning-key svg { width: 1em; height: 1em }

.sample-note { margin: 0; padding: 0.35rem 1rem; color: var(--muted-foreground) }
