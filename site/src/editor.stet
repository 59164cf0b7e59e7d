// Which form is open. Each works on a draft of its own, and changes nothing until it's saved.
import widgets/toasts
import ./rules/card { Card, CardId, DayIndex }
import ./rules/part { Part }
import ./rules/spots { Kind }
import ./store

// A new card goes just before the card `before`, or else at the end of its day.
pub type Form =
  | new_trip
  | file
  | trip
  | traveler
  | card(card: Card, before: CardId?)
  | backup(card: Card, in_use: Part)

pub var form: Form? = none

pub fn open(next: Form) { @form = next }

pub fn edit_card(part: Part) {
  backup = store.trip.backup(part.card.id) else return open(:card(part.card, none))
  open(:backup(part.card, store.trip.part(store.trip.card_of(backup))))
}

pub fn add_card(kind: Kind, day: DayIndex, before: CardId? = none) {
  open(:card(store.trip.blank_card(kind, day), before))
}

pub fn add_backup(in_use: Part) { open(:backup(store.trip.blank_backup(in_use.card), in_use)) }

pub fn close() { @form = none }

pub fn interrupt() {
  if @form is none { return }
  close()
  toasts.show(
    "The trip was changed in another tab, so the form was closed.",
    kind: :warning,
    duration: 0s,
  )
}
