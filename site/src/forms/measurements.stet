// The part of a card's form that takes the supplier's figures.
import ../rules/card { Card }
import ../rules/part { Finding, Part }
import ../rules/weakest { Risk }
import ../store
import ../views/wording { need_text, tone, verdict_text }
import ./figure_field { FigureField }

pub view Measurements(edit card: Card, part: Part) {
  <section class="measurements">
    <h3>"Measurements"</h3>
    <small class="muted">
      "Enter each as the supplier gave it, in their unit. Enter 0 where there's no step."
    </small>
    <div>
      for finding in part.findings() { <Row card={edit @card} part={part} finding={finding}/> }
    </div>
    <label>
      <input type="checkbox" checked={edit @card.has_no_lift}/>
      if @card.is_place() {
        "They say that no lift is needed"
      } else {
        "They say that no ramp or lift is needed"
      }
    </label>
  </section>
}

view Row(edit card: Card, part: Part, finding: Finding) {
  live spot = finding.spot

  <div class="measure-row {tone(Risk.measurement(part, finding).severity())}">
    <div>
      <strong>{@spot.label()}</strong>
      <small class="muted">{need_text(part.traveler, @spot.gauge(), store.system)}</small>
    </div>
    <output class="verdict">{verdict_text(finding, store.system)}</output>
    <FigureField
      label={@spot.label()}
      dimension={@spot.gauge().dimension}
      initial={finding.figure}
      on.change={@card.record(@spot, value)}
    />
  </div>
}
