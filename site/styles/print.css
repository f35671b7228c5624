.print-intro { display: flex; flex-wrap: wrap; align-items: center; justify-content: space-between; gap: 0.5rem; padding-block: 0.5rem 1rem }
.print-intro p { margin: 0 }

.previews { display: grid; grid-template-columns: repeat(auto-fit, minmax(min(100%, 26rem), 1fr)); gap: 1.5rem }
.previews .printed { --plan-height: max(26rem, 100dvh - 17rem); padding: 1.5rem; box-shadow: 0 2px 12px #0002 }

/* A sheet is drawn in outline, to save ink. Only the place that it's seen from is filled in. */
.printed {
  --floor: white;
  --wall: #bbb;
  --chair: #e4e4e4;
  --wood: white;
  --wood-edge: #444;
  background: white;
  color: black;
}

.printed header { display: flex; align-items: baseline; justify-content: space-between; gap: 1rem; margin-bottom: 1rem }
.printed :is(h2, p) { margin: 0 }
.printed h2 { font-family: var(--font-heading); font-size: 1.6rem; overflow-wrap: anywhere }
.printed .name { background: none; box-shadow: none; color: black }
.printed g rect { fill: white; stroke: #444; stroke-width: 1.5 }
.printed g text { fill: black }
[data-from="teacher"] .teacher rect, [data-from="door"] .door rect { fill: #222 }
[data-from="teacher"] .teacher text, [data-from="door"] .door text { fill: white }

.paper { display: none }

/* However printing is started, only the two sheets reach the paper. Without these rules being
   important, Stet's look would print an open dialog in their place, notes and all. */
@media print {
  .app { display: none !important }
  .paper { display: block !important }
  .paper .printed { --plan-height: 86vh; break-inside: avoid }
  .paper .printed + .printed { break-before: page }
}

@page { margin: 12mm }
