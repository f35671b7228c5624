[data-need="front"] { --need: #0b8484 }
[data-need="hearing"], [data-need="partner_side"] { --need: #8a4fd0 }
[data-need="sight"] { --need: #2572e0 }
[data-need="elbows"] { --need: #d06a00 }
[data-need="helper"] { --need: #3f8a1c }
[data-need="desk"] { --need: var(--suitable) }
[data-need="quiet"] { --need: #d6337f }
[data-need="distance"] { --need: #d92d20 }

.line { pointer-events: none }
.line path { fill: none; stroke: var(--need); stroke-width: 4; stroke-linecap: round }
.line circle { fill: var(--need); stroke: white; stroke-width: 1.5 }
.line .to-helper { stroke-width: 3; stroke-dasharray: 8 7 }
.line .to-board { stroke-width: 2.5; stroke-dasharray: 1 7; opacity: 0.7 }

.need-badge { border-radius: 50%; background: var(--need); color: white }
.plan .need-badge { box-shadow: 0 0 0 calc(2 * var(--unit)) var(--floor); font-size: calc(15 * var(--unit)); pointer-events: none }
.plan .faded { opacity: 0.22 }

@media (prefers-reduced-motion: no-preference) {
  .plan :is(.line, .need-badge) { animation: arrive 0.25s 0.3s backwards; transition: opacity 0.15s }
}

@keyframes arrive { from { opacity: 0 } }

.needs h2 { display: flex; align-items: center; gap: 0.5rem }
.all-met h2 { color: var(--primary-text) }

.suggestion {
  display: flex;
  align-items: center;
  justify-content: space-between;
  gap: 0.75rem;
  padding: 0.7rem 0.8rem;
  border: 2px dashed var(--primary-text);
  border-radius: var(--radius);
  background: #2f9e7714;
  overflow-wrap: anywhere;
}

.suggestion small { display: block; color: var(--muted-foreground) }
.suggestion button { flex: none }

.problems { max-height: 19rem; overflow-y: auto; padding: 0; list-style: none }
.problems li { display: flex; align-items: center; gap: 0.6rem; padding-block: 0.3rem; line-height: 1.3; overflow-wrap: anywhere }
.problems .badge { flex: none; margin-inline-start: auto }
.problems .faded { opacity: 0.5 }
.problems .need-badge { display: grid; flex: none; place-items: center; width: 1.65rem; height: 1.65rem }

.repeat { --need: #6f6a60 }
path.repeat { fill: none; stroke: var(--wood-ink); stroke-width: 2; stroke-dasharray: 4 4 }
.partners .problems { max-height: 10rem }

/* It's over the furniture, and under the numbers and marks on a desk's edge. */
.plan .need-badge.repeat { z-index: -1; box-shadow: none; font-size: calc(12 * var(--unit)) }

.help .protected { --need: #8a6100 }
.help { width: 36rem }
.help .problems { max-height: none }
