.overview { display: grid; gap: 1rem }

.traveler {
  --faint: #c0cfe8;

  display: grid;
  grid-template-columns: minmax(0, 1fr) 4rem;
  align-items: center;
  gap: .875rem .5rem;
  padding: 1.25rem;
  border-radius: 1rem;
  background: var(--navy);
  color: #fff;
  overflow-wrap: anywhere;

  > :not(header, svg) { grid-column: 1 / -1 }
  h2 { font-size: 1.45rem }
  header p, dt, .sum { color: var(--faint) }
  dl { display: grid; grid-template-columns: repeat(auto-fit, minmax(9rem, 1fr)); gap: .625rem 1rem }
  dl > div { padding-top: .625rem; border-top: 1px solid #ffffff26 }
  dt { display: flex; align-items: center; gap: .375rem; font-size: .8125rem }
  dd { margin: 0 }
  .need { font: 700 1.3rem/1.35 var(--font-display) }
  .sum { font-size: .75rem }
  .drawing { --tire: #fff; --frame: #7f97bf; --person: #f0bd5e; margin: 0 }
  button { background: #fff; color: var(--navy) }
  button:hover { background: var(--faint) }
  button:focus-visible { outline-color: #fff }
}

.caution { padding: .5rem .75rem; border-radius: .5rem; background: var(--wash); color: var(--tone) }

.day-index {
  display: grid;
  align-content: start;
  gap: 0;
  padding: 1rem .625rem .625rem;
  border: 1px solid var(--rule);
  border-radius: 1rem;
  background: var(--sheet);

  h2 { padding: 0 .5rem .375rem; font-size: 1.15rem }
  button { display: flex; align-items: center; gap: .5rem; padding: .375rem .5rem; border-radius: .5rem; font-size: .8125rem }
  button:hover { background: var(--paper) }
  .verdict { margin-inline-start: auto; font-size: .75rem }
}

@media screen and (width > 66rem) {
  .overview { position: sticky; top: 1rem; max-height: calc(100dvh - 2rem); overflow-y: auto }
}

@media (44rem < width <= 66rem) {
  .overview { grid-template-columns: minmax(0, 1fr) 17.5rem }
}

@media (width <= 34rem) {
  .traveler {
    grid-template-columns: minmax(0, 1fr) 3rem;
    padding: 1rem;

    dl { grid-template-columns: minmax(0, 1fr); gap: .25rem }
    dl > div { display: flex; justify-content: space-between; padding-top: .25rem }
    .need { font-size: 1.1rem }
    .sum { display: none }
  }
}
