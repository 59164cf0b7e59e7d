/* The dialog hangs from the top, so that its fields stay still when what's below them grows. */
.form-dialog {
  width: min(42rem, 100vw - 1rem);
  max-width: none;
  max-height: none;
  margin: 3dvh auto auto;
  padding: 0;

  form { display: flex; flex-direction: column; gap: 0; max-width: none; max-height: 93dvh }
  h2 { padding: 1.125rem 1.25rem .5rem; font-size: 1.4rem }
  footer { justify-content: end; margin: 0; padding: .75rem 1.25rem; border-top: 1px solid var(--border) }
  footer .notice { flex-basis: 100%; overflow-wrap: anywhere }
  footer .danger { margin-inline-end: auto }
  input:user-invalid { border-color: var(--destructive) }
}

/* In its usual corner, a toast would cover a tall form's Save button. */
:root:has(.form-dialog) .toasts { --toasts-inset: .5rem .5rem auto auto }

.form-body { display: grid; gap: 1rem; padding: .5rem 1.25rem 1.25rem; overflow-y: auto }

.open-file p { overflow-wrap: anywhere }

.field-row {
  display: flex;
  flex-wrap: wrap;
  align-items: start;
  gap: .75rem;

  > * { flex: 1 1 11rem; min-width: 0 }
}

.measure-row {
  display: flex;
  align-items: center;
  gap: .5rem;
  padding-block: .375rem;
  border-top: 1px solid var(--border);

  > div { display: grid; flex: 1; overflow-wrap: anywhere }
  strong { font-weight: 600 }
}

.figure-field {
  display: flex;
  flex: none;

  input { width: 5.75rem; border-start-end-radius: 0; border-end-end-radius: 0; text-align: end }
  select { width: 4.5rem; border-inline-start: 0; border-start-start-radius: 0; border-end-start-radius: 0 }
}

.effects { display: grid; gap: .375rem; padding: .875rem 1rem; border-radius: var(--radius); background: var(--paper) }
.effect { display: flex; flex-wrap: wrap; justify-content: space-between; gap: 0 1rem }

.field-row .short-field { flex: 0 0 4.5rem }
.field-row .notice { flex-basis: 100%; overflow-wrap: anywhere }
.measurements, .agreement { display: grid; align-self: start; gap: .5rem }
.asked-on { display: flex; align-items: center; gap: .75rem; input { width: auto } }

.spot-adder { display: grid; grid-template-columns: minmax(0, 1fr) auto auto; gap: .5rem }

.notice {
  display: flex;
  flex-wrap: wrap;
  align-items: center;
  justify-content: space-between;
  gap: .5rem;
  padding: .375rem .75rem;
  border-radius: var(--radius);
  background: var(--wash);
  color: var(--tone);
}

.correction {
  flex-direction: column;
  flex-wrap: nowrap;
  align-items: start;
  padding-block: .625rem;

  ul { margin: 0; overflow-wrap: anywhere }
  li { margin: 0 }
}

.progress {
  display: grid;
  grid-template-columns: repeat(4, 1fr);
  gap: .25rem;
  margin: 0;
  padding: 0;
  color: var(--muted-foreground);
  font-size: .8125rem;
  list-style: none;

  li { margin: 0; padding-top: .25rem; border-top: 5px solid var(--rule) }
  .reached { border-color: var(--tone) }
  [aria-current="true"] { color: var(--tone); font-weight: 700 }
}

/* Where there's room, a card's measurements go beside the rest, so that all of it is in sight. */
@media (width > 66rem) {
  .form-dialog:has(.measurements) {
    width: 64rem;

    .form-body { grid-template: auto auto auto 1fr / 22rem minmax(0, 1fr); column-gap: 2.5rem }
    .progress { grid-column: 1 / -1 }
    .measurements { grid-area: 2 / 2 / span 3 }
    .agreement { padding: 1rem; border-radius: var(--radius); background: var(--paper) }
  }
}

@media (max-width: 34rem) {
  .measurements .measure-row {
    display: grid;
    grid-template-columns: minmax(0, 1fr) auto;
    row-gap: .125rem;

    .verdict { grid-row: 2; justify-self: start; white-space: normal }
    .figure-field { grid-area: 1 / 2 / span 2 }
  }
}
