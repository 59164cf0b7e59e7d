// Records the traveler and the chair, and shows what a change would do before it's saved.
import widgets/toasts
import ../editor
import ../rules/recheck { recheck }
import ../rules/traveler { Height, Traveler, Weight, Width }
import ../rules/units { Dimension, Figure }
import ../rules/weakest { weakest_in_part }
import ../store
import ../views/wording { full_title, headline, tone }
import ./figure_field { FigureField }
import ./form_dialog { FormDialog }

pub view TravelerForm() {
  var draft = store.trip.traveler

  fn save() {
    store.set_traveler(@draft)
    editor.close()
    count = store.trip.cards.size
    if count > 0 { toasts.show("Rechecked {count.with_noun("card", "cards")}.") }
  }

  <FormDialog
    title="Traveler and chair"
    save_label="Save and recheck"
    has_changes={@draft != store.trip.traveler}
    on.save={save()}
  >
    <div class="field-row">
      <label>"Traveler's name" <input value={edit @draft.name}/></label>
      <label>"Chair" <input placeholder="Make or model" value={edit @draft.chair_name}/></label>
    </div>
    <div>
      <Row
        label="Chair's width"
        dimension={:length}
        figure={@draft.chair_width}
        on.change={@draft.chair_width = as_width(value)}
      >
        "At its widest, with the joystick and armrests"
      </Row>
      <Row
        label="Clearance"
        dimension={:length}
        figure={@draft.clearance}
        on.change={@draft.clearance = as_width(value)}
      >
        "Room for hands and steering, both sides together"
      </Row>
      <Row
        label="Step tolerance"
        dimension={:length}
        figure={@draft.step_tolerance}
        on.change={@draft.step_tolerance = as_height(value)}
      >
        "The highest step that they can safely take"
      </Row>
      <Row
        label="Chair's weight"
        dimension={:weight}
        figure={@draft.chair_weight}
        on.change={@draft.chair_weight = as_weight(value)}
      >
        "With its batteries, and any bags that it carries"
      </Row>
      <Row
        label="Traveler's weight"
        dimension={:weight}
        figure={@draft.body_weight}
        on.change={@draft.body_weight = as_weight(value)}
      >
        "Suppliers are only told the total"
      </Row>
    </div>
    if not store.trip.cards.is_empty() { <Effects traveler={@draft}/> }
  </FormDialog>
}

fn as_width(figure: Figure?) -> Width? { Width.of(try figure) }

fn as_height(figure: Figure?) -> Height? { Height.of(try figure) }

fn as_weight(figure: Figure?) -> Weight? { Weight.of(try figure) }

view Row(label: Str, dimension: Dimension, figure: Figure?, on.change: Figure?, children: view()) {
  var has_number = false

  <div class="measure-row">
    <div>
      <strong>{label}</strong>
      if @has_number and figure is none {
        <small class="danger" role="alert">"This can't be zero, so it counts as unknown."</small>
      } else {
        <small class="muted">children()</small>
      }
    </div>
    <FigureField
      label={label}
      dimension={dimension}
      initial={figure}
      on.change={
        @has_number = value is not none
        on.change(value)
      }
    />
  </div>
}

view Effects(traveler: Traveler) {
  live outcome = recheck(store.trip, traveler)
  live changed = @outcome.changed_parts + @outcome.changed_backups

  <div class="effects">
    <p role="status">
      "With these figures, {@outcome.confirmed_days} of {store.days.size.with_noun("day", "days")} would be confirmed."
    </p>
    if @changed.is_empty() {
      <small class="muted">"Any card that they change will be listed here."</small>
    }
    for part in @changed key part.card.id {
      risk = weakest_in_part(part)
      <p class="effect {tone(risk.severity())}">
        <strong>{full_title(part)}</strong>
        <span class="part-risk">{headline(risk, store.system)}</span>
      </p>
    }
  </div>
}
