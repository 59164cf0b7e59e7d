// The three figures that everything on the trip is held against.
import icons { Icon }
import ../editor
import ../rules/doubts { is_oddly_narrow }
import ../rules/fit { write_own }
import ../rules/traveler { Gauge }
import ../rules/units { Figure }
import ../store
import ./drawings { ChairFront }
import ./wording { need_text }

live traveler = store.trip.traveler

pub view TravelerPanel() {
  <section class="traveler" aria-label="Traveler">
    <header>
      <p class="eyebrow">"Checked against"</p>
      <h2>
        if @traveler.name.is_blank() { "Your traveler" } else { {@traveler.name} }
      </h2>
      <p>{@traveler.chair_name}</p>
    </header>
    <svg class="drawing" viewBox="-54 -126 108 128" aria-hidden="true">
      <ChairFront width={100.0}/>
    </svg>
    <dl>
      <Need gauge={:width} label="Doors" icon={icons.door_open}>
        "{shown(@traveler.chair_width, :width)} chair + {shown(@traveler.clearance, :width)} clearance"
      </Need>
      <Need gauge={:load} label="Lifts and ramps" icon={icons.weight}>
        "{shown(@traveler.chair_weight, :load)} chair + {shown(@traveler.body_weight, :load)} traveler"
      </Need>
      <Need gauge={:step} label="Steps" icon={icons.arrow_up_to_line}>"Sills and curbs too"</Need>
    </dl>
    if not @traveler.is_complete() {
      <p class="caution tone-open">
        "A figure is missing. Nothing that depends on it can count as a fit."
      </p>
    }
    if is_oddly_narrow(@traveler.chair_width) {
      <p class="caution tone-open">"That's a very narrow chair. Is the unit right?"</p>
    }
    <button on.click={editor.open(:traveler)}><Icon name={icons.ruler}/>"Change the chair"</button>
  </section>
}

fn shown(figure: Figure?, gauge: Gauge) -> Text {
  write_own(figure else return "?", gauge, store.system)
}

view Need(gauge: Gauge, label: Str, icon: icons.Drawing, children: view()) {
  <div>
    <dt><Icon name={icon}/>{label}</dt>
    <dd class="need">{need_text(@traveler, gauge, store.system)}</dd>
    <dd class="sum">children()</dd>
  </div>
}
