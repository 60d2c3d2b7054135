.planner { display: flex; flex-flow: row wrap; align-items: end; gap: 0.75rem 1rem; max-width: none }
.planner button { align-self: end }
.report { align-content: center; font-weight: 600 }
.report:not(:empty) { min-height: 3rem }
.plan { margin: 0; padding: 0 }
[tabindex="-1"] { outline: none }

.week { display: grid; grid-template-columns: 1fr 1fr; align-items: start; gap: 2rem; margin-top: 2rem }
.to-list { display: none }

@media print, (width < 52rem) {
  .week { grid-template-columns: 1fr }
  .to-list { display: inline-flex }
}

/* He may be far down the list when a tick fails to save. */
:global(main:has(#shopping) .unsaved) { position: sticky; top: 4rem; z-index: 1 }

/* The warning tells him to print the list, so the link to it leaves that button in the clear. */
:global(main:has(.unsaved) #shopping) { scroll-margin-top: 13rem }
