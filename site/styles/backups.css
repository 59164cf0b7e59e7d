.add-backup { position: relative; margin-inline-start: auto; color: var(--muted-foreground); font-size: .75rem }

/* A backup is set in from the day's line, since the traveler doesn't pass through it. */
.backup {
  position: relative;
  display: grid;
  grid-template-columns: minmax(0, 1fr) auto;
  align-items: baseline;
  gap: 0 .75rem;
  margin: 0 .5rem .375rem 3.5rem;
  padding: .3125rem .625rem;
  border: 1px dashed var(--rule);
  border-radius: var(--radius);
  font-size: .8125rem;
  overflow-wrap: anywhere;

  .eyebrow { color: var(--muted-foreground) }
  .open-card { max-width: 100%; font-weight: 600 }
  .link { position: relative; font-size: .75rem }
  &:hover { background: color-mix(in srgb, var(--tone) 6%, transparent) }
}

.backup-name { display: flex; flex-wrap: wrap; align-items: baseline; gap: 0 .5rem }
.backup-stage { justify-self: end; font-size: .75rem }
.backup-risk { color: var(--tone) }
.to-cancel { grid-column: 1 / -1; color: var(--tone); font-weight: 600 }

.switch-offer {
  display: grid;
  justify-items: start;
  gap: .375rem;
  margin-top: .375rem;
  padding: .5rem .75rem;
  border-radius: var(--radius);
  background: var(--sheet);
  color: var(--tone);
}

@media (max-width: 34rem) {
  .backup-name, .backup-risk { grid-column: 1 / -1 }
  .backup-stage { grid-row: 3; justify-self: start }
}
