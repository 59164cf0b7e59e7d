import icons { Icon }
import widgets/tooltips
import ./rules/units { System, usual_unit }
import ./store
import ./views/days { Days }

view Page() {
  <div class="app">
    <header class="top-bar">
      <span class="wordmark"><Icon name={icons.accessibility}/>"Clearway"</span>
      <UnitSwitch/>
    </header>
    <main>
      <h1>{store.trip.details.title}</h1>
      <Days/>
    </main>
    <tooltips.Tooltips/>
  </div>
}

view UnitSwitch() {
  <div class="segmented" role="group" aria-label="Units">
    for system in System.all {
      <button aria-pressed={system == store.system} on.click={store.set_system(system)}>
        "{usual_unit(system, :length).symbol()} · {usual_unit(system, :weight).symbol()}"
      </button>
    }
  </div>
}
