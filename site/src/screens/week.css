.planner { display: flex; flex-flow: row wrap; align-items: end; gap: 0.75rem 1rem; max-width: none }
.planner button { align-self: end }
.report { align-content: center; font-weight: 600 }
.report:not(:empty) { min-height: 3rem }
.plan { margin: 0; padding: 0 }
[tabindex="-1"] { outline: none }

.week { display: grid; grid-template-columns: 1fr 1fr; align-items: start; gap: 2rem; margin-top: 2rem }
.to-list { display: none }

@media print, (width < 52rem) {
  .week { grid-template-columns: 1fr }
  .to-list { display: inline-flex }
}
