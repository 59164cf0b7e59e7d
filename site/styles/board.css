.board { display: grid; grid-template-columns: repeat(4, minmax(0, 1fr)); gap: .75rem }

.lane {
  display: grid;
  grid-template: auto 1fr / minmax(0, 1fr);
  gap: .625rem;
  padding: .5rem;
  border-radius: 1rem;
  background: color-mix(in srgb, var(--rule) 50%, transparent);

  header { padding: .375rem .5rem 0 }
  h2 { display: flex; justify-content: space-between; font-size: 1.15rem }
  ul { align-content: start; min-height: 3rem }

  .sortable-row { position: relative; display: block; padding: 0; border-color: var(--rule); background: var(--sheet) }
  .sortable-handle { position: absolute; z-index: 1; inset: .5rem .25rem auto auto }
  .eyebrow { position: absolute; inset: 1rem auto auto 3rem; color: var(--muted-foreground) }

  .part { grid-template: "node" "name" "findings" / minmax(0, 1fr); gap: .375rem; padding: .625rem .75rem }
  .node { width: 1.75rem; height: 1.75rem }
  .part-name, .part-findings { display: grid }
  .stage { display: none }
}

@media (max-width: 44rem) {
  .board { grid-template-columns: minmax(0, 1fr) }
}
