// Pictures of a measurement beside the traveler's own figures, with the two to the same scale.
// They use floats, so nothing here decides whether something fits.
import ../rules/fit { write_measured, write_own }
import ../rules/part { Finding }
import ../rules/traveler { Gauge, Traveler }
import ../rules/units { Figure }
import ../store

// The origin is on the floor, in the middle. Nothing is drawn without the traveler's figures.
pub view FindingDrawing(finding: Finding, traveler: Traveler) {
  gauge = finding.spot.gauge()
  need = traveler.need(gauge) else return

  <svg class="drawing" viewBox="-130 -140 260 144" aria-hidden="true">
    match gauge {
      :width => <Doorway door={finding.figure} need={need} traveler={traveler}/>
      :step => <Step step={finding.figure} traveler={traveler}/>
      :load => <Load limit={finding.figure} need={need} traveler={traveler}/>
    }
    <path class="floor" d="M-120 1H120"/>
  </svg>
}

// Gives the pixels in a tick, so that the larger figure fills `room`, and the measurement's size
// in pixels. An unknown one is outlined just at the need, so it never seems to have room to spare.
fn fit_to(room: F64, figure: Figure?, need: Int) -> (F64, F64) {
  measured = figure?.ticks() else need
  scale = room / F64(max(max(measured, need), 1))
  (scale, F64(measured) * scale)
}

fn caption(figure: Figure?, gauge: Gauge) -> Text {
  write_measured(figure else return "?", gauge, store.system)
}

view Doorway(door: Figure?, need: Int, traveler: Traveler) {
  chair = traveler.chair_width else return
  (scale, opening) = fit_to(90.0, door, need)
  wanted = F64(need) * scale

  <g class="obstacle" class.unknown={door is none}>
    <rect x={-opening / 2.0 - 44.0} y="-134" width="44" height="134"/>
    <rect class="jamb" x={opening / 2.0} y="-134" width="44" height="134"/>
  </g>
  <rect class="clearance" x={-wanted / 2.0} y="-78" width={wanted} height="78"/>
  <ChairFront width={F64(chair.ticks()) * scale}/>
  <path class="dimension" d="M{-opening / 2.0} -123v8m0 -4h{opening}m0 -4v8"/>
  <text class="measured" y="-125" text-anchor="middle">{caption(door, :width)}</text>
}

// Someone in a wheelchair, seen from the front. Before it's scaled, it's 100 wide at the wheels.
pub view ChairFront(width: F64) {
  <g class="chair" transform="scale({width / 100.0})">
    <rect class="frame" x="-27" y="-92" width="54" height="52" rx="7"/>
    <path class="tube" d="M-42 -28H42M-33 -64V-12M33 -64V-12M-24 -7H24"/>
    <circle class="person" cy="-112" r="11"/>
    <rect class="person" x="-19" y="-98" width="38" height="52" rx="12"/>
    <path class="limb" d="M-17 -91L-29 -78L-32 -68M17 -91L29 -78L32 -68"/>
    <path class="limb leg" d="M-11 -50L-10 -16M11 -50L10 -16"/>
    for side in [-1, 1] {
      <rect class="tire" x={side * 45 - 5} y="-56" width="10" height="56" rx="5"/>
      <rect class="tire" x={side * 32 - 3} y="-15" width="6" height="15" rx="3"/>
      <rect class="tire" x={side * 33 - 7} y="-66" width="14" height="6" rx="3"/>
    }
  </g>
}

view Step(step: Figure?, traveler: Traveler) {
  tolerance = traveler.step_tolerance else return
  (scale, height) = fit_to(50.0, step, tolerance.ticks())
  limit = F64(tolerance.ticks()) * scale

  <g class="obstacle" class.unknown={step is none}>
    <rect class="riser" x="0" y={-height} width="120" height={height}/>
  </g>
  <g class="wheel" transform="translate(-62 -58)">
    for angle in [0, 30, 60, 90, 120, 150] { <path d="M-52 0H52" transform="rotate({angle})"/> }
    <circle r="54"/>
    <circle r="3"/>
  </g>
  <line class="limit" x1="0" x2="120" y1={-limit} y2={-limit}/>
  <text class="measured" x="8" y="-78">"Step {caption(step, :step)}"</text>
  <text x="8" y="-60">"Chair takes {write_own(tolerance, :step, store.system)}"</text>
}

view Load(limit: Figure?, need: Int, traveler: Traveler) {
  chair = traveler.chair_weight else return
  body = traveler.body_weight else return
  (scale, allowed) = fit_to(120.0, limit, need)

  <Block name="Chair" weight={chair} base={0} scale={scale} class="chair-load"/>
  <Block name="Traveler" weight={body} base={chair.ticks()} scale={scale} class="body-load"/>
  <line class="limit" x1="-30" x2="120" y1={-allowed} y2={-allowed}/>
  <text class="measured" x="120" y={-allowed - 6.0} text-anchor="end">{caption(limit, :load)}</text>
  <text x="120" y={-allowed + 15.0} text-anchor="end">"limit"</text>
}

// One weight in a stack, which rests on `base` ticks of others.
view Block(name: Str, weight: Figure, base: Int, scale: F64, ...rect) {
  (top, height) = (-F64(base + weight.ticks()) * scale, F64(weight.ticks()) * scale)

  <rect x="-22" y={top} width="68" height={height} rx="3" .../>
  <text x="-34" y={top + height / 2.0 + 4.0} text-anchor="end">
    "{name} {write_own(weight, :load, store.system)}"
  </text>
}
