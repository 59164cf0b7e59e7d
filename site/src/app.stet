import widgets/dialog
import widgets/shortcuts
import widgets/toasts
import widgets/tooltips
import ./editor
import ./forms/card_form { CardForm }
import ./forms/traveler_form { TravelerForm }
import ./forms/trip_file { OpenFileForm }
import ./forms/trip_form { NewTripForm, TripForm }
import ./rules/trip { Trip }
import ./store
import ./views/day_index { DayIndex }
import ./views/top_bar { TopBar }
import ./views/traveler_panel { TravelerPanel }
import ./views/workspace { Workspace }

// No handler deletes a trip unless the agent has just said yes.
claim before store.delete_trip() { dialog.confirm returned true }

// Nor a card, unless it has just found that no booking would go with it.
claim before store.remove_card(removed) {
  Trip.bookings_lost_with(id: removed) returned [] or dialog.confirm returned true
}

type Shortcut = undo | redo

const commands = [
  shortcuts.Command { id: Shortcut.undo, label: "Undo", keys: "mod+z" },
  shortcuts.Command { id: Shortcut.redo, label: "Redo", keys: "mod+shift+z" },
]

var listener = shortcuts.Listener()

fn press(key: KeyEvent) {
  if editor.form is not none { return }
  shortcut = @listener.press(key, commands) else return
  match shortcut {
    :undo => store.step_back()
    :redo => store.step_forward()
  }
}

view Page() {
  <div class="app" on.keydown={press(event)}>
    <TopBar/>
    <aside class="overview"><TravelerPanel/><DayIndex/></aside>
    <Workspace/>
    <OpenForm/>
    <dialog.ConfirmDialog/>
    <toasts.ToastList/>
    <tooltips.Tooltips/>
  </div>
}

view OpenForm() {
  form = editor.form else return

  match form {
    :new_trip => <NewTripForm/>
    :file => <OpenFileForm/>
    :trip => <TripForm/>
    :traveler => <TravelerForm/>
    :card(card, role) => <CardForm key={card.id} original={card} role={role}/>
  }
}
