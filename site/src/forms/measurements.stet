// The part of a card's form that takes the supplier's figures.
import ../rules/card { Card }
import ../rules/doubts { is_oddly_wide }
import ../rules/part { Finding, Part }
import ../rules/spots { ExtraSpot }
import ../rules/weakest { Risk }
import ../store
import ../views/wording { need_text, tone, verdict_text }
import ./figure_field { FigureField }

// `new_spot` belongs to the form, so that saving keeps one that was named but not yet added.
pub view Measurements(edit card: Card, edit new_spot: ExtraSpot, part: Part) {
  // Each field keeps its own text, so they all start over when the answers are replaced.
  var replacements = 0

  fn take_answers(source: Card?) {
    @card.figures = source?.figures else Map()
    @card.has_no_lift = source?.has_no_lift else false
    if source is some(other) {
      for spot in other.extra_spots { @card.add_spot(spot) }
    }

    @replacements += 1
  }

  <section class="measurements">
    <h3>"Measurements"</h3>
    <small class="muted">
      "Enter each as the supplier gave it, in their unit. Enter 0 where there's no step."
    </small>
    <Offers card={part.card} on.replace={take_answers(value)}/>
    <div key={@replacements}>
      for finding in part.findings() { <Row card={edit @card} part={part} finding={finding}/> }
    </div>
    <label>
      <input type="checkbox" checked={edit @card.has_no_lift}/>
      "They say that no {if @card.is_place() { "lift" } else { "ramp or lift" }} is needed"
    </label>
    <SpotAdder card={edit @card} spot={edit @new_spot}/>
  </section>
}

// Offers to clear a former supplier's figures, or to copy those of another ride with this one.
view Offers(card: Card, on.replace: Card?) {
  if store.trip.card(card.id) is some(saved) and has_inherited_figures(card, saved) {
    <p class="offer tone-open">
      "These figures came from {saved.supplier}."
      <button type="button" class="small" on.click={on.replace(none)}>"Clear them"</button>
    </p>
  } else if card.figures.is_empty()
      and store.trip.cards.first_where(it => can_lend_figures(it, card)) is some(ride) {
    <p class="offer tone-near">
      "Is it the same vehicle as {ride.title}?"
      <button type="button" class="small" on.click={on.replace(ride)}>"Copy its figures"</button>
    </p>
  }
}

fn has_inherited_figures(card: Card, saved: Card) -> Bool {
  has_new_supplier = not saved.supplier.is_empty() and saved.supplier != card.supplier
  has_new_supplier and not card.figures.is_empty() and card.figures == saved.figures
}

fn can_lend_figures(ride: Card, card: Card) -> Bool {
  are_transfers = ride.id != card.id and not ride.is_place() and not card.is_place()
  share_supplier = not ride.supplier.is_empty() and ride.supplier == card.supplier
  are_transfers and share_supplier and not ride.figures.is_empty()
}

view Row(edit card: Card, part: Part, finding: Finding) {
  live spot = finding.spot

  <div class="measure-row {tone(Risk.measurement(part, finding).severity())}">
    <div>
      <strong>{@spot.label()}</strong>
      <small class="muted">
        {need_text(part.traveler, @spot.gauge(), store.system)}
        if @spot is :extra(extra) {
          " · "
          <button
            type="button"
            class="link"
            aria-label="Remove {extra.label}"
            on.click={@card.remove_spot(extra)}
          >
            "Remove"
          </button>
        }
      </small>
      if is_oddly_wide(@spot.gauge(), finding.figure) {
        <small class="warning" role="status">"That's very wide. Is the unit right?"</small>
      }
    </div>
    <output class="verdict">{verdict_text(finding, store.system)}</output>
    <FigureField
      label={@spot.label()}
      dimension={@spot.gauge().dimension}
      initial={finding.figure}
      on.change={@card.record(@spot, value)}
    />
  </div>
}

view SpotAdder(edit card: Card, edit spot: ExtraSpot) {
  fn add() {
    @card.add_spot(@spot)
    @spot.label = ""
  }

  <div class="spot-adder">
    <input
      aria-label="Something else to measure"
      placeholder="Something else to measure"
      value={edit @spot.label}
      on.keydown.enter.prevent={add()}
    />
    <select aria-label="What to measure about it" value={edit @spot.gauge}>
      <option value="width">"Width"</option>
      <option value="step">"Step"</option>
      <option value="load">"Weight limit"</option>
    </select>
    <button type="button" disabled={@spot.label.is_blank()} on.click={add()}>"Add"</button>
  </div>
}
