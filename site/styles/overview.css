.overview { display: grid; gap: 1rem }

.traveler {
  --faint: #c0cfe8;

  display: grid;
  grid-template-columns: minmax(0, 1fr) 4rem;
  align-items: center;
  gap: .875rem .5rem;
  padding: 1.25rem;
  border-radius: 1rem;
  background: var(--navy);
  color: #fff;
  overflow-wrap: anywhere;

  > :not(header, svg) { grid-column: 1 / -1 }
  h2 { font-size: 1.45rem }
  header p, dt, .sum { color: var(--faint) }
  dl { display: grid; grid-template-columns: repeat(auto-fit, minmax(9rem, 1fr)); gap: .625rem 1rem }
  dl > div { padding-top: .625rem; border-top: 1px solid #ffffff26 }
  dt { display: flex; align-items: center; gap: .375rem; font-size: .8125rem }
  dd { margin: 0 }
  .need { font: 700 1.3rem/1.35 var(--font-display) }
  .sum { font-size: .75rem }
  .drawing { --tire: #fff; --frame: #7f97bf; --person: #f0bd5e; margin: 0 }
  button:focus-visible { outline-color: #fff }
}

.incomplete { padding: .5rem .75rem; border-radius: .5rem; background: var(--wash); color: var(--tone) }
