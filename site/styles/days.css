.days { display: grid; gap: 1.25rem }

.day {
  display: grid;
  grid-template-columns: minmax(0, 1fr) 19rem;
  grid-template-rows: auto auto 1fr;
  align-items: start;
  gap: .5rem 1.5rem;
  padding: 1.125rem 1.25rem;
  border: 1px solid var(--rule);
  border-radius: 1rem;
  background: var(--sheet);
  scroll-margin-top: 1rem;
  break-inside: avoid;

  > header { display: flex; flex-wrap: wrap; grid-column: 1 / -1; align-items: baseline; gap: .25rem .75rem }
  > header .verdict { margin-inline-start: auto }
  > footer { display: flex; flex-wrap: wrap; grid-column: 1; color: var(--muted-foreground) }
  h2 { font-size: 1.4rem }
}

/* The line runs behind the middle of each node. */
.route {
  position: relative;
  isolation: isolate;

  &::before {
    content: "";
    position: absolute;
    z-index: 1;
    inset: 1.75rem auto 1.75rem calc(1.625rem - 1.5px);
    border-left: 3px solid var(--rule);
    pointer-events: none;
  }

  &:has(.nothing-planned)::before { content: none }
  .node { z-index: 2; pointer-events: none }
}

.planned {
  gap: 0;

  /* The handle stays beside the card, whatever is above or below it. */
  .sortable-row {
    display: grid;
    grid-template: "gap ." "part handle" "backups backups" / minmax(0, 1fr) auto;
    align-items: end;
    gap: 0;
    padding: 0;
    border: 0;
    background: var(--sheet);
  }

  .sortable-handle { grid-area: handle; margin-bottom: 1rem }
  .gap { grid-area: gap }
  .part { grid-area: part }
  .backups { grid-area: backups }
}

.nothing-planned { padding: 0 .5rem .75rem }

.bed, .gap { display: flex; align-items: center; gap: .75rem; padding: .375rem .5rem; overflow-wrap: anywhere }

.bed {
  color: var(--muted-foreground);
  font-size: .8125rem;

  .node { width: 1.625rem; height: 1.625rem; margin-inline: .3125rem }
  em { color: var(--tone); font-style: normal }
}

.gap { border-radius: var(--radius); background: var(--wash); color: var(--tone); font-size: .875rem }
.gap-words { flex: 1 }
.gap button { background: var(--sheet) }

.weakest {
  display: grid;
  grid-area: 2 / 2 / span 2;
  gap: .25rem;
  padding: .875rem 1rem;
  border-radius: .75rem;
  background: var(--wash);
  font-size: .8125rem;
  overflow-wrap: anywhere;

  .eyebrow { color: var(--tone) }
  h3 { font-size: .9375rem }
  q { font-style: italic }
}

.comparison {
  display: flex;
  justify-content: space-between;
  gap: 1rem;

  dt { font-size: .75rem; font-weight: 400 }
  dd { margin: 0; font-weight: 600 }
  div:last-child { text-align: end }
}

.reason {
  display: flex;
  gap: .75rem;
  margin-top: .375rem;

  svg { flex: none; width: 2rem; height: 2rem; color: var(--tone) }
}

@media (max-width: 44rem) {
  .day { grid-template-columns: minmax(0, 1fr); padding: .875rem .625rem }
  .weakest { grid-area: 4 / 1 }
  .stage-track { display: none }
}
