// What a different chair would do to a trip.
import ./card { Card }
import ./day { days_of }
import ./part { Part }
import ./traveler { Traveler }
import ./trip { Trip }
import ./weakest { weakest_in_part }

pub data Recheck { changed_parts: List<Part>, changed_backups: List<Part>, confirmed_days: Int }

spec fn Recheck.lists(self, card: Card) -> Bool {
  any part in @changed_parts { identical(part.card, card) }
}

pub fn recheck(trip: Trip, new_chair: Traveler) -> Recheck {
  spec saved = trip.with_traveler(new_chair)
  claim result.confirmed_days == days_of(saved).count(day => day.is_confirmed())

  // It lists just the cards whose standing would change, each as it would then be.
  claim every part in result.changed_parts {
    identical(part, saved.part(part.card))
      and trip.cards.any(card => identical(card, part.card))
      and weakest_in_part(part).severity() != weakest_in_part(trip.part(part.card)).severity()
  }

  claim every card in trip.cards {
    if weakest_in_part(saved.part(card)).severity() != weakest_in_part(trip.part(card)).severity() {
      result.lists(card)
    }
  }

  // No card stops fitting, or loses or gains its confirmation, without a warning.
  claim every card in trip.cards {
    (before, after) = (trip.part(card), saved.part(card))
    result.lists(card)
      or (after.has_misfit() == before.has_misfit()
        and (after.stage() == :confirmed) == (before.stage() == :confirmed))
  }

  // The same goes for backups.
  claim every part in result.changed_backups {
    part.is_backup() and part.traveler == new_chair and has_changed(part, trip.traveler)
  }

  claim every card in trip.cards {
    every backup in trip.backups {
      part = saved.part(card).for_backup(backup)
      if backup.of == card.id and has_changed(part, trip.traveler) {
        any it in result.changed_backups { identical(it, part) }
      }
    }
  }

  tried = trip.with_traveler(new_chair)
  parts = tried.parts()
  changed_parts = changed_cards(parts, trip.traveler)

  // The claims compare with the trip as it stands. These steps show that each part was just that
  // with the old chair.
  prove identical(tried, saved)
  prove every part in parts { identical(part, saved.part(part.card)) }
  prove every part in parts {
    identical(Part { ..part, traveler: trip.traveler }, trip.part(part.card))
  }

  prove every part in parts {
    weakest_in_part(part).severity() == weakest_in_part(trip.part(part.card)).severity()
      or changed_parts.any(it => identical(it, part))
  }

  prove every part in parts {
    was = trip.part(part.card)
    changed_parts.any(it => identical(it, part))
      or (part.has_misfit() == was.has_misfit()
        and (part.stage() == :confirmed) == (was.stage() == :confirmed))
  }

  Recheck {
    changed_parts,
    changed_backups: changed_backups(tried, parts, trip.traveler),
    confirmed_days: days_of(tried).count(day => day.is_confirmed()),
  }
}

fn changed_cards(parts: [Part], old_chair: Traveler) -> List<Part> {
  claim every part in result { parts.any(it => identical(it, part)) }
  claim every part in parts {
    was = Part { ..part, traveler: old_chair }
    result.any(it => identical(it, part))
      == (weakest_in_part(part).severity() != weakest_in_part(was).severity())
  }

  parts.filter(part => has_changed(part, old_chair))
}

fn changed_backups(tried: Trip, parts: [Part], old_chair: Traveler) -> List<Part> {
  proved require every part in parts { part.traveler == tried.traveler }
  claim every part in result {
    part.is_backup() and part.traveler == tried.traveler and has_changed(part, old_chair)
  }

  claim every in_use in parts {
    every backup in tried.backups {
      part = in_use.for_backup(backup)
      if backup.of == in_use.card.id and has_changed(part, old_chair) {
        any it in result { identical(it, part) }
      }
    }
  }

  tried.with_backups(parts).filter(part => part.is_backup() and has_changed(part, old_chair))
}

// Whether a card or a backup had another standing with the old chair.
fn has_changed(part: Part, old_chair: Traveler) -> Bool {
  spec was = Part { ..part, traveler: old_chair }
  claim result == (weakest_in_part(part).severity() != weakest_in_part(was).severity())

  before = Part { ..part, traveler: old_chair }
  weakest_in_part(part).severity() != weakest_in_part(before).severity()
}
