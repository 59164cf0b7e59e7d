import icons { Icon }
import widgets/dialog
import widgets/toasts
import widgets/tooltips
import ./editor
import ./forms/card_form { CardForm }
import ./forms/traveler_form { TravelerForm }
import ./rules/units { System, usual_unit }
import ./store
import ./views/days { Days }
import ./views/traveler_panel { TravelerPanel }

view Page() {
  <div class="app">
    <header class="top-bar">
      <span class="wordmark"><Icon name={icons.accessibility}/>"Clearway"</span>
      <UnitSwitch/>
    </header>
    <aside class="overview"><TravelerPanel/></aside>
    <main>
      <h1>{store.trip.details.title}</h1>
      <Days/>
    </main>
    <OpenForm/>
    <dialog.ConfirmDialog/>
    <toasts.ToastList/>
    <tooltips.Tooltips/>
  </div>
}

view OpenForm() {
  form = editor.form else return

  match form {
    :traveler => <TravelerForm/>
    :card(card, before) => <CardForm key={card.id} original={card} before={before}/>
  }
}

view UnitSwitch() {
  <div class="segmented" role="group" aria-label="Units">
    for system in System.all {
      <button aria-pressed={system == store.system} on.click={store.set_system(system)}>
        "{usual_unit(system, :length).symbol()} · {usual_unit(system, :weight).symbol()}"
      </button>
    }
  </div>
}
