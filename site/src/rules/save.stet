// What Save stores from the form of a card or a backup, and what it refuses. The form shows
// `preview`, and `save_draft` stores that very card.
import unicode
import ./backup { Backup }
import ./card { Card, CardId, is_same_supplier }
import ./correction { correct_other_rides }
import ./draft { Draft }
import ./part { Part }
import ./spots { Spot }
import ./trip { Trip }

// What a draft is saved as. A new card goes just before `before`, or else at the end of its day.
pub type Role = in_use(before: CardId?) | backup_of(Part)

pub fn save_draft(edit trip: Trip, draft: Draft, role: Role) {
  card = preview(trip, draft, role).card
  match role {
    :in_use(before) => {
      correct_other_rides(edit trip, draft)
      trip.put(card, before: before)
    }
    :backup_of(in_use) => trip.put_backup(Backup(card, in_use.card.id))
  }
}

// The draft's card as Save would store it, in its place in the plan.
pub fn preview(trip: Trip, draft: Draft, role: Role) -> Part {
  (opened, edited) = match role {
    :in_use(before) => (trip.part(draft.original), as_planned(trip, draft.card(), before))
    :backup_of(in_use) => (as_backup(in_use, draft.original), as_backup(in_use, draft.card()))
  }

  settle_yes(draft, settle_figures(draft, edited), opened.has_lapsed())
}

fn as_planned(take trip: Trip, card: Card, before: CardId?) -> Part {
  trip.put(card, before: before)
  trip.part(card)
}

fn as_backup(in_use: Part, card: Card) -> Part { in_use.for_backup(Backup(card, in_use.card.id)) }

// Says which route the figures are for. `part` is the draft's card in its place in the trip.
fn settle_figures(draft: Draft, take part: Part) -> Part {
  claim identical(result, Part { ..old part, card: result.card })
  claim identical(result.card, Card {
    ..old part.card,
    figures: result.card.figures,
    measured_for: result.card.measured_for,
  })

  // What she typed is for the route that the card has now. No other figure starts to count.
  claim every spot: Spot {
    result.figure(spot)
      == if draft.has_typed(spot) {
        (old part).card.figures.get(spot)
      } else {
        (old part).figure(spot)
      }
  }

  // The old route's figures are kept until she enters one for the new route.
  spec has_new_figure = any spot, _ in old part.card.figures {
    (old part).card.is_on_route(spot) and draft.has_typed(spot)
  }

  claim has_new_figure or identical(result.card, old part.card)

  card = copy part.card
  if card.measured_for != part.route
      and card.figures.any((spot, _) => card.is_on_route(spot) and draft.has_typed(spot)) {
    part.card.figures.retain((spot, _) => not card.is_on_route(spot) or draft.has_typed(spot))
    part.card.measured_for = part.route
  }

  part
}

// Entering the date asked does to a yes what `Part.asked` does. The page can't tell which plan the
// supplier was asked about, so it also withdraws one that `had_lapsed` when the form was opened.
fn settle_yes(draft: Draft, take part: Part, had_lapsed: Bool) -> Part {
  spec was = old part
  claim identical(result, Part { ..was, card: Card { ..was.card, agreed: result.card.agreed } })

  spec is_old_and_lapsed =
    had_lapsed and was.card.agreed is not none and not draft.has_entered_yes()
  spec was_asked = draft.has_entered_date_asked() and was.card.asked_on is not none
  claim if was_asked and was.is_backup() {
    result.card.agreed is none
  } else if was_asked and (was.has_lapsed() or is_old_and_lapsed) {
    result.card.agreed?.is_withdrawn == true
  } else {
    result.card.agreed == was.card.agreed
  }

  if draft.has_entered_date_asked() and part.card.asked_on is some(date) {
    part.card = part.asked(date)
    if had_lapsed and not draft.has_entered_yes() { part.card.withdraw_yes() }
  }

  part
}

// Whether another among a card and its backups has this one's supplier and title, so that a letter
// couldn't tell them apart. Older trips may have such twins, so only Save refuses them.
pub fn has_twin(trip: Trip, part: Part) -> Bool {
  card = part.card
  in_use = trip.card(part.backup_of else card.id) else return false
  backups =
    trip.backups.filter(backup => backup.of == in_use.id).map(backup => backup.as_card(in_use))
  not card.supplier.is_empty() and ([in_use] + backups).any(other => {
    other.id != card.id
      and is_same_supplier(other.supplier, card.supplier)
      and unicode.name_key(other.title) == unicode.name_key(card.title)
  })
}

// A card can be saved before it has a supplier, but a backup can't.
pub fn lacks_supplier(part: Part) -> Bool { part.is_backup() and part.card.supplier.is_empty() }
