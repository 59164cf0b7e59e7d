// Which form is open. Each works on a draft of its own, and changes nothing until it's saved.
import widgets/toasts
import ./rules/card { Card, CardId, DayIndex }
import ./rules/part { Part }
import ./rules/save { Role }
import ./rules/spots { Kind }
import ./store

pub type Form = new_trip | file | trip | traveler | card(card: Card, role: Role)

pub var form: Form? = none

pub fn open(next: Form) { @form = next }

pub fn edit_card(part: Part) {
  backup = store.trip.backup(part.card.id) else return open(:card(part.card, :in_use(none)))
  open(:card(part.card, :backup_of(store.trip.part(store.trip.card_of(backup)))))
}

pub fn add_card(kind: Kind, day: DayIndex, before: CardId? = none) {
  open(:card(store.trip.blank_card(kind, day), :in_use(before)))
}

pub fn add_backup(in_use: Part) {
  open(:card(store.trip.blank_backup(in_use.card), :backup_of(in_use)))
}

pub fn close() { @form = none }

pub fn interrupt() {
  if @form is none { return }
  close()
  toasts.show(
    "The trip was changed in another tab, so the form was closed.",
    kind: :warning,
    duration: 0s,
  )
}
