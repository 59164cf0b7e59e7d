// What a different chair would do to a trip.
import ./card { Card }
import ./day { days_of }
import ./part { Part }
import ./traveler { Traveler }
import ./trip { Trip }
import ./weakest { weakest_in_part }

pub data Recheck { changed_parts: List<Part>, changed_backups: List<Part>, confirmed_days: Int }

spec fn Recheck.lists(self, card: Card) -> Bool {
  any part in @changed_parts { identical(part.card, card) }
}

pub fn recheck(trip: Trip, traveler: Traveler) -> Recheck {
  spec saved = trip.with_traveler(traveler)
  claim result.confirmed_days == days_of(saved).count(day => day.is_confirmed())

  // It lists just the cards whose standing would change, each as it would then be.
  claim every part in result.changed_parts {
    identical(part, saved.part(part.card))
      and trip.cards.any(card => identical(card, part.card))
      and weakest_in_part(part).severity() != weakest_in_part(trip.part(part.card)).severity()
  }

  claim every card in trip.cards {
    if weakest_in_part(saved.part(card)).severity() != weakest_in_part(trip.part(card)).severity() {
      result.lists(card)
    }
  }

  // No card stops fitting, or loses or gains its confirmation, without a warning.
  claim every card in trip.cards {
    (before, after) = (trip.part(card), saved.part(card))
    result.lists(card)
      or (after.has_misfit() == before.has_misfit()
        and (after.stage() == :confirmed) == (before.stage() == :confirmed))
  }

  // The same goes for backups.
  claim every part in result.changed_backups {
    part.is_backup() and part.traveler == traveler and has_changed(part, trip.traveler)
  }

  claim every card in trip.cards {
    every backup in trip.backups {
      part = saved.part(card).for_backup(backup)
      if backup.of == card.id and has_changed(part, trip.traveler) {
        any it in result.changed_backups { identical(it, part) }
      }
    }
  }

  tried = trip.with_traveler(traveler)
  parts = tried.parts()
  Recheck {
    changed_parts: changed(parts, trip),
    changed_backups: changed_backups(tried, parts, trip.traveler),
    confirmed_days: days_of(tried).count(day => day.is_confirmed()),
  }
}

fn changed(parts: [Part], trip: Trip) -> List<Part> {
  claim every part in result {
    parts.any(it => identical(it, part))
      and weakest_in_part(part).severity() != weakest_in_part(trip.part(part.card)).severity()
  }

  claim every part in parts {
    stand_alike(part, trip.part(part.card)) or result.any(it => identical(it, part))
  }

  parts.filter(part => not stand_alike(part, trip.part(part.card)))
}

fn changed_backups(tried: Trip, parts: [Part], traveler: Traveler) -> List<Part> {
  proved require every part in parts { part.traveler == tried.traveler }
  claim every part in result {
    part.is_backup() and part.traveler == tried.traveler and has_changed(part, traveler)
  }

  claim every in_use in parts {
    every backup in tried.backups {
      part = in_use.for_backup(backup)
      if backup.of == in_use.card.id and has_changed(part, traveler) {
        any it in result { identical(it, part) }
      }
    }
  }

  tried.with_backups(parts).filter(part => part.is_backup() and has_changed(part, traveler))
}

// Whether its standing was different with the old chair.
fn has_changed(part: Part, traveler: Traveler) -> Bool {
  spec was = Part { ..part, traveler }
  claim result == (weakest_in_part(part).severity() != weakest_in_part(was).severity())

  not stand_alike(part, Part { ..part, traveler })
}

fn stand_alike(a: Part, b: Part) -> Bool {
  weakest_in_part(a).severity() == weakest_in_part(b).severity()
}
