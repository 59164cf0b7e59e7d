import icons { Icon }
import ../rules/units { System, usual_unit }
import ../store
import ./trip_menu { TripMenu }

pub view TopBar() {
  <header class="top-bar">
    <span class="wordmark">
      <Icon name={icons.accessibility}/><span class="wide-only">"Clearway"</span>
    </span>
    <button
      class="ghost icon"
      aria-label="Undo"
      data-tip="Undo"
      disabled={not store.can_undo}
      on.click={store.step_back()}
    >
      <Icon name={icons.undo_2}/>
    </button>
    <button
      class="ghost icon"
      aria-label="Redo"
      data-tip="Redo"
      disabled={not store.can_redo}
      on.click={store.step_forward()}
    >
      <Icon name={icons.redo_2}/>
    </button>
    <UnitPicker/>
    <TripMenu/>
  </header>
}

view UnitPicker() {
  <div class="segmented" role="group" aria-label="Units">
    for system in System.all {
      <button aria-pressed={system == store.system} on.click={store.set_system(system)}>
        "{usual_unit(system, :length).symbol()} · {usual_unit(system, :weight).symbol()}"
      </button>
    }
  </div>
}
