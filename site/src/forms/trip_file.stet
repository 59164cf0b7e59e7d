// Saves a trip as a file and opens one, for a backup or to hand it to a colleague.
import browser
import json
import uploads
import widgets/dialog
import ../editor
import ../rules/trip { Trip }
import ../store

pub fn download_trip() {
  Files.download(File([json.encode(store.trip)], "{store.trip.details.title}.json"))
}

pub view OpenFileForm() {
  var was_refused = false

  action open_file(file: File) {
    skip if running

    if await Files.read_text(file) is some(text) and json.try_decode<Trip>(text) is some(trip) {
      store.add_trip(trip)
      editor.close()
    } else {
      @was_refused = true
    }
  }

  <dialog.Dialog aria-label="Open a file" on.close={editor.close()}>
    <div class="stack">
      <h2>"Open a file"</h2>
      <p>"It's added beside your other trips, and replaces none of them."</p>
      <uploads.DropZone class="empty" on.files={for file in value { open_file(file) }}>
        <p>"Drop a saved trip here."</p>
        <uploads.FileButton
          accept=".json"
          multiple={false}
          on.files={for file in value { open_file(file) }}
        >
          "Choose a file"
        </uploads.FileButton>
      </uploads.DropZone>
      if @was_refused {
        <p class="alert danger" role="alert">"That file isn't a saved trip."</p>
      }
      <button type="button" on.click={editor.close()}>"Cancel"</button>
    </div>
  </dialog.Dialog>
}
