.drawing {
  --tire: light-dark(#1d2633, #d5dbe5);
  --frame: light-dark(#8794a8, #69768a);
  --person: light-dark(#3769b3, #7fa8ea);

  width: 100%;
  max-height: 8.5rem;
  margin-block: .25rem;
  overflow: visible;

  text { fill: currentColor; font-size: 12px }
  .measured { fill: var(--tone); font-size: 14px; font-weight: 700 }
  .floor { stroke: var(--frame); stroke-linecap: round; stroke-width: 2 }
  .dimension { fill: none; stroke: var(--tone); stroke-width: 1.5 }
  .limit { stroke: var(--tone); stroke-dasharray: 6 3; stroke-width: 2.5 }
  .clearance { fill: var(--sheet); fill-opacity: .7; stroke: var(--frame); stroke-dasharray: 2 2 }

  .obstacle { fill: var(--tone); fill-opacity: .25; stroke: var(--tone); stroke-width: 1.5 }
  .obstacle.unknown { fill: none; stroke-dasharray: 5 4 }

  .tire, .chair-load { fill: var(--tire) }
  .frame { fill: var(--frame) }
  .person { fill: var(--person) }
  .body-load { fill: var(--person); fill-opacity: .55 }
  .tube, .limb { fill: none; stroke-linecap: round; stroke-linejoin: round }
  .tube { stroke: var(--frame); stroke-width: 4 }
  .limb { stroke: var(--person); stroke-width: 9 }
  .leg { stroke-width: 14 }

  .wheel path { stroke: var(--frame) }
  .wheel circle { fill: none; stroke: var(--tire); stroke-width: 7 }
}
