.workspace > .panel { grid-template-columns: minmax(0, 1fr); margin-top: 0.5rem }
.roster textarea { min-height: 8rem; max-height: 24rem }
.roster select { min-width: 7.5rem }
.roster select:not(.usual) { background-color: #2f9e771f; font-weight: 600 }
.roster .usual { border-color: transparent; box-shadow: none; color: var(--muted-foreground) }

@media (min-width: 60.01rem) {
  .roster { grid-template-columns: minmax(0, 1fr) 18rem }
}

@media (max-width: 60rem) {
  .roster > aside { order: -1 }
}
