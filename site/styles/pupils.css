.workspace > .panel { grid-template-columns: minmax(0, 1fr); margin-top: 0.5rem }
.pupil-table { max-height: max(24rem, 100dvh - 11.5rem) }
.roster textarea { min-height: 8rem; max-height: 24rem }
.roster select { min-width: 7.5rem }
.roster td select:not(.usual) { background-color: #2f9e771f; font-weight: 600 }
.roster .usual { border-color: transparent; box-shadow: none; color: var(--muted-foreground) }

.row-buttons { display: flex; justify-content: end; gap: 0.25rem }
.roster .row-buttons button { margin: 0 }

.pupil-name { white-space: normal; overflow-wrap: anywhere }
.pupil-name small { display: block; font-weight: normal; color: var(--muted-foreground) }

.pupil-form .halves { display: grid; grid-template-columns: 1fr 1fr; gap: 1rem }
.pupil-form .row { --gap: 0.5rem 1.25rem }
.pupil-form .field { display: grid; gap: 0.35rem }

/* The form can be taller than the window, and Save and its refusal have to stay in sight. */
dialog:has(.pupil-form) { padding-bottom: 0; scroll-padding-bottom: 8rem }
.pupil-form > footer { position: sticky; bottom: 0; flex-wrap: wrap; margin-block: 0; padding-bottom: 1rem; background: var(--card) }
.pupil-form > footer p { flex: 0 0 100%; margin: 0; overflow-wrap: anywhere }

.desks-field header { display: flex; align-items: center; justify-content: space-between; gap: 0.5rem; font-weight: 500 }
.desks-field small { display: block; font-weight: normal; color: var(--muted-foreground) }
.desks-field .plan { --plan-height: calc(var(--down) * 0.33px) }
.desks-field .plan text { font-size: 26px; letter-spacing: 0 }
.desks-field .spot > button { display: grid; place-content: center; font-size: calc(48 * var(--unit)) }
.desks-field .spot > [aria-pressed="true"] { background: var(--suitable); color: white }

@media (min-width: 60.01rem) {
  .roster { grid-template-columns: minmax(0, 1fr) 18rem }
}

@media (max-width: 60rem) {
  .roster > aside { order: -1 }
}
