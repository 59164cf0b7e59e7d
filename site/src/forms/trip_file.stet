// Saves a trip as a file and opens one, for a backup or to hand it to a colleague.
import browser
import json
import widgets/dialog
import ../editor
import ../rules/trip { Trip }
import ../store

pub fn download_trip() {
  Files.download(File([json.encode(store.trip)], "{store.trip.details.title}.json"))
}

pub view OpenFileForm() {
  var refusals = 0

  action open_file(file: File) {
    skip if running

    if await Files.read_text(file) is some(text) and json.try_decode<Trip>(text) is some(trip) {
      store.add_trip(trip)
      editor.close()
    } else {
      @refusals += 1
    }
  }

  <dialog.Dialog aria-label="Open a file" on.close={editor.close()}>
    <div class="stack">
      <h2>"Open a file"</h2>
      <p>"It's added beside your other trips, and replaces none of them."</p>
      // A new key replaces the field, so that the same file can be chosen again.
      <input
        type="file"
        accept=".json"
        aria-label="Trip's file"
        autofocus
        key={@refusals}
        on.change={for file in event.files { open_file(file) }}
      />
      if @refusals > 0 {
        <p class="alert danger" role="alert">"That file isn't a saved trip."</p>
      }
      <button type="button" on.click={editor.close()}>"Cancel"</button>
    </div>
  </dialog.Dialog>
}
