import icons { Icon }
import widgets/dialog
import widgets/menus
import ../editor
import ../forms/trip_file { download_trip }
import ../store

pub view TripMenu() {
  <menus.Menu>
    view label() { <Icon name={icons.luggage}/>"Trips" }
    <menus.MenuItem on.click={editor.open(:new_trip)}>
      <Icon name={icons.plus}/>"New trip"
    </menus.MenuItem>
    for position, trip in store.other_trips key position {
      <menus.MenuItem on.click={store.go_to_trip(position)}>
        <Icon name={icons.arrow_right}/>"Go to {trip.details.title}"
      </menus.MenuItem>
    }
    <hr/>
    <menus.MenuItem on.click={download_trip()}>
      <Icon name={icons.download}/>"Save as a file"
    </menus.MenuItem>
    <menus.MenuItem on.click={editor.open(:file)}>
      <Icon name={icons.folder_open}/>"Open a file"
    </menus.MenuItem>
    <menus.MenuItem on.click={delete_trip()}>
      <Icon name={icons.trash}/>"Delete this trip"
    </menus.MenuItem>
  </menus.Menu>
}

action delete_trip() {
  skip if running

  doomed = copy store.trip
  is_sure =
    await dialog.confirm("Delete {doomed.details.title}?", accept: "Delete", is_destructive: true)

  // Another tab may have opened a different trip while the question was showing.
  if is_sure and store.trip == doomed { store.delete_trip() }
}
