// The part of a card's form that takes the supplier's figures.
import ../rules/card { Card }
import ../rules/correction { rides_to_name }
import ../rules/doubts { is_oddly_wide }
import ../rules/draft { Draft }
import ../rules/part { Finding, Part }
import ../rules/spots { ExtraSpot }
import ../rules/units { Figure }
import ../rules/vehicle { ride_to_copy }
import ../rules/weakest { Risk }
import ../store
import ../views/wording { need_text, tone, verdict_text }
import ./figure_field { FigureField }

// `new_spot` belongs to the form, so that saving keeps one that was named but not yet added.
pub view Measurements(edit draft: Draft, edit new_spot: ExtraSpot, part: Part) {
  <section class="measurements">
    <h3>"Measurements"</h3>
    <small class="muted">
      "Enter each as the supplier gave it, in their unit. Enter 0 where there's no step."
    </small>
    <CopyPrompt part={part} on.accept={@draft.copy_figures(value)}/>
    <div>
      for finding in part.findings() {
        <Row draft={edit @draft} part={part} finding={finding}/>
      }
    </div>
    <label>
      <input
        type="checkbox"
        checked={part.card.has_no_lift}
        on.change={@draft.enter(:no_lift(checked))}
      />
      "They say that no {if part.card.is_place() { "lift" } else { "ramp or lift" }} is needed"
    </label>
    <Correction draft={edit @draft}/>
    <SpotAdder draft={edit @draft} spot={edit @new_spot}/>
  </section>
}

// Asks whether to copy the vehicle's answers from another ride with the same supplier.
view CopyPrompt(part: Part, on.accept: Card) {
  ride = ride_to_copy(store.trip.cards, part) else return

  <p class="notice tone-near">
    "Is it the same vehicle as {ride.title}?"
    <button type="button" class="small" on.click={on.accept(ride)}>"Copy its figures"</button>
  </p>
}

view Correction(edit draft: Draft) {
  live rides = rides_to_name(store.trip, @draft).sorted_by(ride => ride.day)

  if @rides.is_empty() { return }
  <div class="notice correction tone-open">
    <p role="status">"These rides from the same supplier still have the old answers:"</p>
    <ul>
      for ride in @rides { <li>"{ride.title} (day {ride.day + 1})"</li> }
    </ul>
    <label>
      <input type="checkbox" checked={edit @draft.corrects_others}/>
      "It's the same vehicle, so correct these too"
    </label>
  </div>
}

view Row(edit draft: Draft, part: Part, finding: Finding) {
  var shown = finding.figure
  var replacements = 0

  live spot = finding.spot

  fn record(figure: Figure?) {
    if figure is some(now)
        and @shown is some(before)
        and now.amount == before.amount
        and now.unit != before.unit {
      @draft.change_unit(@spot, now.unit)
    } else {
      @draft.enter(:figure(@spot, figure))
    }

    @shown = figure
  }

  // The field keeps its own text, so it starts over when anything else changes its figure.
  task follow_figure {
    restart on finding.figure

    if finding.figure != @shown {
      @shown = finding.figure
      @replacements += 1
    }
  }

  <div class="measure-row {tone(Risk.measurement(part, finding).severity())}">
    <div>
      <strong>{@spot.label()}</strong>
      <small class="muted">
        {need_text(part.traveler, @spot.gauge(), store.system)}
        if @spot is :extra(extra) {
          " · "
          <button
            type="button"
            class="link"
            aria-label="Remove {extra.label}"
            on.click={@draft.remove_spot(extra)}
          >
            "Remove"
          </button>
        }
      </small>
      if is_oddly_wide(@spot.gauge(), finding.figure) {
        <small class="warning" role="status">"That's very wide. Is the unit right?"</small>
      }
    </div>
    <output class="verdict">{verdict_text(finding, store.system)}</output>
    <FigureField
      key={@replacements}
      label={@spot.label()}
      dimension={@spot.gauge().dimension}
      initial={finding.figure}
      on.change={record(value)}
    />
  </div>
}

view SpotAdder(edit draft: Draft, edit spot: ExtraSpot) {
  fn add() {
    @draft.add_spot(@spot)
    @spot.label = ""
  }

  <div class="spot-adder">
    <input
      aria-label="Something else to measure"
      placeholder="Something else to measure"
      value={edit @spot.label}
      on.keydown.enter.prevent={add()}
    />
    <select aria-label="What to measure about it" value={edit @spot.gauge}>
      <option value="width">"Width"</option>
      <option value="step">"Step"</option>
      <option value="load">"Weight limit"</option>
    </select>
    <button type="button" disabled={@spot.label.is_blank()} on.click={add()}>"Add"</button>
  </div>
}
