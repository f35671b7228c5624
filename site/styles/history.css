.met { display: flex; align-items: center; justify-content: end; gap: 0.6rem; white-space: nowrap }
.met progress { width: 6rem }
.partner-list { white-space: normal }
.history h3 { overflow-wrap: anywhere }
.chart-buttons { display: flex; flex: none; gap: 0.25rem }

@media (min-width: 60.01rem) {
  .history { grid-template-columns: minmax(0, 3fr) minmax(0, 2fr) }
}
