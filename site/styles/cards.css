.node {
  position: relative;
  display: grid;
  flex: none;
  place-items: center;
  width: 2.25rem;
  height: 2.25rem;
  border: 2px solid var(--tone);
  border-radius: 50%;
  background: var(--wash);
  color: var(--tone);
}

:is(.tone-good, .tone-bad) > .node { background: var(--tone); color: var(--sheet) }
.tone-open > .node { border-style: dashed }

.part {
  position: relative;
  display: grid;
  grid-template: "node name stage" "node findings findings" / auto minmax(0, 1fr) auto;
  gap: .125rem .75rem;
  padding: .625rem .5rem;
  border-radius: var(--radius);

  .node { grid-area: node }
  h3 { font-size: .9375rem }
  &:hover { background: color-mix(in srgb, var(--tone) 6%, transparent) }
}

/* A card's title opens it, and is stretched over the whole card. */
.open-card::after { content: ""; position: absolute; inset: 0; cursor: pointer }

.part-name {
  display: flex;
  flex-wrap: wrap;
  grid-area: name;
  align-items: baseline;
  gap: 0 .5rem;
  overflow-wrap: anywhere;
}

.part-findings { display: flex; flex-wrap: wrap; grid-area: findings; align-items: center; gap: .25rem .5rem }
.part-risk { color: var(--tone); font-size: .8125rem; overflow-wrap: anywhere }

/* There's a pip for each spot: round if it fits, hollow if it's unknown, a diamond if it doesn't. */
.pips {
  display: flex;
  flex-wrap: wrap;
  gap: 3px;

  i { position: relative; width: 10px; height: 10px; border: 1.5px solid var(--tone); border-radius: 50% }
  .tone-good { background: var(--tone) }
  .tone-bad { border-radius: 1px; background: var(--tone); rotate: 45deg; scale: .85 }
}

.stage {
  display: flex;
  grid-area: stage;
  align-items: center;
  align-self: start;
  gap: .5rem;
  color: var(--muted-foreground);
  font-size: .75rem;
}

.stage-track {
  display: flex;
  gap: 2px;

  i { width: 11px; height: 5px; border-radius: 2px; background: var(--rule) }
  .reached { background: var(--tone) }
}
