.app { min-height: 100dvh; background: var(--paper) }
.app main { max-width: 92rem; margin-inline: auto; padding: 0.75rem 1.5rem 1.25rem }

.top-bar {
  display: flex;
  flex-wrap: wrap;
  align-items: center;
  gap: 0.25rem 1rem;
  padding: 0.55rem 1.5rem;
  border-bottom: 4px solid var(--wood-edge);
  background: var(--chalkboard);
  color: white;
}

.top-bar h1 { display: flex; align-items: center; gap: 0.5rem; margin: 0; font-size: 1.4rem }
.top-bar .tools { display: flex; margin-inline-start: auto }
.class-menu span { max-width: min(12rem, 38vw); overflow: hidden; text-overflow: ellipsis }
.top-bar .ghost { color: white }
.top-bar .ghost:is(:hover, [aria-expanded="true"]) { background: #ffffff22 }

.top-bar [role="tablist"] { gap: 0.2rem; border: 0; box-shadow: none }
.top-bar [role="tab"] { margin: 0; padding: 0.45rem 0.85rem; border: 0; border-radius: 2rem; box-shadow: none; color: #dcebe3 }
.top-bar [role="tab"]:hover { background: #ffffff22 }
.top-bar [role="tab"][aria-selected="true"] { background: #f6f1e6; color: #214b3c }
.top-bar :is([role="tab"], .ghost):focus-visible { outline-color: #e9b44c }
.app [role="tabpanel"] { padding: 0 }

/* A plan, with a column of panels beside it. */
.workspace { display: grid; grid-template-columns: minmax(0, 1fr) 24rem; gap: 1.5rem; align-items: start }
.workspace > aside { display: grid; gap: 0.75rem; padding-top: 0.5rem }
.stage { --plan-height: max(30rem, 100dvh - 9.5rem) }

/* A large room scrolls, so that its names don't become too small to read. */
.scroller { overflow-x: auto }
.scroller .plan { min-width: calc(var(--across) * 0.42px) }

.panel {
  display: grid;
  gap: 0.75rem;
  padding: 1rem;
  border: 1px solid var(--border);
  border-radius: 14px;
  background: var(--card);
}

.panel :is(h2, h3, p, ul) { margin: 0 }
.panel tr:not(:hover) { --row-background: var(--card) }
.panel th { background: var(--card) }
.panel > header { display: flex; align-items: center; justify-content: space-between; gap: 0.5rem }
.app h2 { font-family: var(--font-heading); font-size: 1.45rem }

@media (max-width: 60rem) {
  .workspace { grid-template-columns: minmax(0, 1fr); gap: 0.5rem }
  .top-bar { column-gap: 0.25rem }
  .top-bar [role="tablist"] { order: 1; width: 100% }
  .top-bar [role="tab"] { flex: 1; justify-content: center; padding-inline: 0.4rem }
  .top-bar, .app main { padding-inline: 0.75rem }
}

@media (max-width: 36rem) {
  .top-bar :is(h1 span, [role="tab"] svg) { display: none }
}
