// Saves a trip as a file and opens one, to keep a copy or to hand it to a colleague.
import browser
import json
import uploads
import widgets/dialog
import ../editor
import ../rules/trip { Trip }
import ../store

pub fn download_trip() {
  Files.download(File([json.encode(store.trip)], "{store.trip.details.title}.json"))
}

pub view OpenFileForm() {
  // These are the names of the files that were last dropped or chosen.
  var added = List<Text>()
  var refused = List<Text>()

  // This outlasts those names, since a later drop undoes nothing.
  var has_added = false

  action open_files(files: List<File>) {
    queue if running

    @added.clear()
    @refused.clear()
    for file in files {
      if await Files.read_text(file) is some(text) and json.try_decode<Trip>(text) is some(trip) {
        store.add_trip(trip)
        @added.push(Files.name(file))
        @has_added = true
      } else {
        @refused.push(Files.name(file))
      }
    }

    if @refused.is_empty() { editor.close() }
  }

  <dialog.Dialog aria-label="Open a file" on.close={editor.close()}>
    <div class="stack open-file">
      <h2>"Open a file"</h2>
      <p>"It's added beside your other trips, and replaces none of them."</p>
      <uploads.DropZone class="empty" on.files={open_files(value)}>
        <p>"Drop a saved trip here."</p>
        <uploads.FileButton accept=".json" multiple={false} on.files={open_files(value)}>
          "Choose a file"
        </uploads.FileButton>
      </uploads.DropZone>
      for i, name in @added key i { <p role="status">"{name} was added."</p> }
      for i, name in @refused key i {
        <p class="alert danger" role="alert">"{name} isn't a saved trip."</p>
      }
      <button type="button" on.click={editor.close()}>
        {if @has_added { "Close" } else { "Cancel" }}
      </button>
    </div>
  </dialog.Dialog>
}
