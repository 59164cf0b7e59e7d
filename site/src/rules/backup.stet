// Another supplier for a card, or another room or vehicle from the same one. A backup has no kind,
// day or nights of its own, so it can't fall out of step with its card.
import json { Json }
import time { Date }
import ./card { Booking, Card, CardId, Terms }
import ./route { Route, SupplierNumbering }
import ./spots { ExtraSpot, Spot }
import ./units { Figure }

// `of` is the card in use. Each other field means what it does on a card.
pub data Backup {
  key id: CardId,
  of: CardId,
  title: Text,
  supplier: Text,
  numbering: SupplierNumbering = SupplierNumbering {},
  claimed: Text = "",
  has_no_lift: Bool = false,
  extra_spots: List<ExtraSpot> = [],
  figures: Map<Spot, Figure> = Map(),
  measured_for: Route = Route {},
  asked_on: Date? = none,
  agreed: Terms? = none,
}

pub Backup is Json { numbering as "venue" }

pub fn Backup.new(card: Card, of: CardId) -> Backup {
  Backup {
    id: card.id,
    of,
    title: card.title,
    supplier: card.supplier,
    numbering: card.numbering,
    claimed: card.claimed,
    has_no_lift: card.has_no_lift,
    extra_spots: card.extra_spots,
    figures: card.figures,
    measured_for: card.measured_for,
    asked_on: card.asked_on,
    agreed: card.agreed,
  }
}

// The card that this would be, in the place of the one in use.
pub fn Backup.as_card(self, in_use: Card) -> Card {
  claim (result.kind, result.day, result.nights) == (in_use.kind, in_use.day, in_use.nights)

  Card {
    id: @id,
    kind: in_use.kind,
    day: in_use.day,
    nights: in_use.nights,
    title: @title,
    supplier: @supplier,
    numbering: @numbering,
    claimed: @claimed,
    has_no_lift: @has_no_lift,
    extra_spots: @extra_spots,
    figures: @figures,
    measured_for: @measured_for,
    asked_on: @asked_on,
    agreed: @agreed,
  }
}

// A card loses nothing as a backup, even if cards get another field. Nor does a backup take any
// answer from the card in use.
pub proof fn each_keeps_its_own(card: Card, backup: Backup) {
  claim identical(Backup(card, backup.of).as_card(card), card)
  claim identical(Backup(backup.as_card(card), backup.of), backup)
}

pub fn Backup.booking(self) -> Booking? {
  Booking { supplier: @supplier, title: @title, terms: try @agreed }
}

// Adds each of these spots that it lacks, not measured.
pub fn Backup.with_spots(take self, spots: [ExtraSpot]) -> Backup {
  spec was = old self
  claim identical(result, Backup {
    ..was,
    extra_spots: result.extra_spots,
    figures: result.figures,
  })

  claim result.extra_spots == was.extra_spots + spots.filter(spot => not was.extra_spots.has(spot))
  claim every spot: Spot {
    is_gained = spot is :extra(own) and spots.has(own) and not was.extra_spots.has(own)
    result.figures.get(spot) == if is_gained { none } else { was.figures.get(spot) }
  }

  lacking = spots.filter(spot => not @extra_spots.has(spot))
  @figures.retain((spot, _) => not (spot is :extra(own) and lacking.has(own)))
  @extra_spots.extend(lacking)
  self
}

// The backups of a card that's switched away from go on to stand beside the one that replaces it.
pub fn Backup.following(self, leaving: CardId, coming: CardId) -> Backup {
  claim identical(result, Backup { ..self, of: if @of == leaving { coming } else { @of } })

  if @of == leaving { Backup { ..self, of: coming } } else { self }
}
