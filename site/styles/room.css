.spot > :is(.gap, .aisle) {
  display: grid;
  place-items: center;
  place-content: center;
  color: var(--muted-foreground);
  font-size: calc(19 * var(--unit));
}

.spot > .gap { border: 2px dashed var(--wall) }
.spot > .aisle { border: 1px solid var(--input); border-radius: 50% }
.spot > .aisle[aria-pressed="true"] { background: var(--primary); color: var(--primary-foreground) }

.styles { display: grid; grid-template-columns: 1fr 1fr; gap: 0.5rem }
.styles button { flex-direction: column; gap: 0.4rem; height: auto; padding: 0.7rem }
.styles svg { width: 6.5rem; height: auto; fill: var(--wood-edge) }
.styles [aria-pressed="true"] { background: #2f9e771f; box-shadow: 0 0 0 2px var(--primary-text) }

.stepper { display: flex; align-items: center }
.stepper span { flex: 1; font-weight: 500 }
.stepper output { width: 2.5rem; font-weight: 700; text-align: center }
