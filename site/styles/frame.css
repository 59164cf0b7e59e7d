html, body { background: var(--paper) }
h1, h2 { font-family: var(--font-display); letter-spacing: -.01em }
h1, h2, h3, p, small, dl { margin: 0 }

.app {
  display: grid;
  grid-template-columns: 17.5rem minmax(0, 1fr);
  align-items: start;
  gap: .5rem 1.75rem;
  max-width: 90rem;
  margin-inline: auto;
  padding: 0 clamp(.75rem, 2.5vw, 2rem) 4rem;
}

.top-bar { display: flex; grid-column: 1 / -1; align-items: center; gap: .5rem; padding-block: .875rem }

.wordmark {
  display: flex;
  align-items: center;
  gap: .5rem;
  margin-inline-end: auto;
  color: var(--primary-text);
  font: 700 1.4rem var(--font-display);
}

.workspace {
  h1 { font-size: 2rem; overflow-wrap: anywhere }
  [role="tablist"] { margin-top: .5rem }
  [role="tabpanel"] { margin: 0; padding-top: 1rem }
}

.welcome { margin-bottom: 1rem; padding: .5rem .5rem .5rem 1rem; border: 1px solid color-mix(in srgb, var(--tone) 25%, transparent) }
.trip-heading { display: flex; flex-wrap: wrap; align-items: baseline; gap: .25rem 1rem }

.figures { padding: 1rem; border: 1px solid var(--rule); border-radius: 1rem; background: var(--background) }

/* A backup's name is long, and would push the results out of sight. */
@media screen {
  .card-name { display: block; width: max-content; max-width: 11.5rem; white-space: normal; overflow-wrap: anywhere }
}

.count { padding: 0 .4rem; border-radius: 1rem; background: var(--tone); color: var(--sheet); font-size: .75rem }

@media (max-width: 66rem) {
  .app { grid-template-columns: minmax(0, 1fr); row-gap: 1rem }
}

@media print {
  .app { padding-bottom: 0; print-color-adjust: exact }
  .app :is(.top-bar, .welcome, [role="tablist"], footer, .sortable-handle) { display: none }
  :is(.traveler, .trip-heading, .gap, .switch-offer) button, .app :is(.add-backup, .backup .link) { display: none }
  .app .sortable-row { break-inside: avoid }
  .part, .backup { break-inside: avoid }

  /* In a grid, Chromium can leave a day's sheet blank when it follows a day that only just fits. */
  .app .days { display: block }
  .day + .day { margin-top: 1.25rem }

  /* A letter may be handed over, so its sheets have nothing about the traveler or anyone else. */
  .inquiry { break-before: page }
}
