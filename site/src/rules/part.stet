// A card, held up against today's chair and today's plan. Nothing here is saved, so no verdict can
// outlive a change to either.
import time { Date }
import ./backup { Backup }
import ./card { Card, CardId, Terms }
import ./fit { Verdict, judge, suits }
import ./route { Route }
import ./spots { Spot }
import ./traveler { Traveler }
import ./units { Figure }

pub table Stage | label: Str {
  suggested     | "Suggested"
  asked         | "Asked"
  measured      | "Measured"
  confirmed     | "Confirmed"
}

pub data Finding { key spot: Spot, figure: Figure?, verdict: Verdict }

// `terms` is what the plan now needs the supplier to agree to, and `route` is where it now goes.
pub data Part {
  card: Card,
  traveler: Traveler,
  terms: Terms,
  route: Route,
  // For a backup, this is the card in use.
  backup_of: CardId? = none,
}

pub fn Part.is_backup(self) -> Bool { @backup_of is not none }

// One of this card's backups, held up against the same chair, dates and route.
pub fn Part.for_backup(self, backup: Backup) -> Part {
  claim identical(result.card, backup.as_card(@card)) and result.backup_of == @card.id
  claim result.traveler == @traveler and result.route == @route
  claim not result.is_agreed() and result.stage() != :confirmed

  Part {
    card: backup.as_card(@card),
    traveler: @traveler,
    terms: Terms { ..@terms, supplier: backup.supplier },
    route: @route,
    backup_of: @card.id,
  }
}

// The figure that counts. One for another route stays on the card, in case that route comes back.
pub fn Part.figure(self, spot: Spot) -> Figure? {
  spec goes_anywhere = @card.kind != :transfer or spot is :usual(:ramp_width) | :usual(:ramp_limit)
  claim result
    == if goes_anywhere or @card.measured_for == @route { @card.figures.get(spot) } else { none }

  if @card.is_on_route(spot) and @card.measured_for != @route { return none }
  @card.figures.get(spot)
}

pub fn Part.finding(self, spot: Spot) -> Finding {
  figure = @figure(spot)
  Finding { spot, figure, verdict: judge(@traveler, spot.gauge(), figure) }
}

pub fn Part.findings(self) -> List<Finding> {
  claim every finding in result { finding.figure == @figure(finding.spot) }

  @card.spots().map(spot => @finding(spot))
}

pub fn Part.fits(self) -> Bool {
  claim result == suits_everywhere(self)

  @findings().all(finding => finding.verdict is :fits(_))
}

pub spec fn suits_everywhere(part: Part) -> Bool {
  every spot in part.card.spots() { suits(part.traveler, spot.gauge(), part.figure(spot)) }
}

pub fn Part.has_misfit(self) -> Bool {
  claim result
    == any spot in @card.spots() { judge(@traveler, spot.gauge(), @figure(spot)) is :misfit(_) }

  @findings().any(finding => finding.verdict is :misfit(_))
}

pub fn Part.is_agreed(self) -> Bool { not @is_backup() and @card.agreed == @terms }

// Whether the supplier did confirm, but for a plan that has since changed.
pub fn Part.has_lapsed(self) -> Bool {
  not @is_backup() and @card.agreed is not none and not @is_agreed()
}

// A supplier who was switched away from may still hold this booking, even if it had lapsed.
pub fn Part.to_cancel(self) -> Terms? {
  if @is_backup() { @card.agreed } else { none }
}

// Returns the card once its supplier has been asked about the plan as it now stands. A backup's
// supplier has then been asked to cancel any booking, so its yes goes.
pub fn Part.asked(self, date: Date) -> Card {
  claim identical(result, Card { ..@card, asked_on: date, agreed: result.agreed })
  claim if @is_backup() {
    result.agreed is none
  } else if @has_lapsed() {
    result.agreed?.is_withdrawn == true
  } else {
    result.agreed == @card.agreed
  }

  var card = Card { ..@card, asked_on: date }
  if @has_lapsed() { card.withdraw_yes() }
  if @is_backup() { card.agreed = none }
  card
}

pub fn Part.stage(self) -> Stage {
  claim (result == :confirmed)
    == (@backup_of is none and suits_everywhere(self) and @card.agreed == @terms)

  claim (result is :measured | :confirmed)
    == every spot in @card.spots() { @figure(spot) is not none }

  if @fits() and @is_agreed() { return :confirmed }

  spots = @card.spots()
  if spots.all(spot => @figure(spot) is not none) { return :measured }

  has_answered = spots.any(spot => @figure(spot) is not none)
  if has_answered or @card.asked_on is not none { :asked } else { :suggested }
}

// Returns the card as it would be in another stage, or none if its facts don't allow that. A move
// can record that the supplier was asked or has agreed, but it can't measure anything.
pub fn Part.moved_to(self, stage: Stage, today: Date) -> Card? {
  claim if result is some(card) {
    identical(card, Card { ..@card, asked_on: card.asked_on, agreed: card.agreed })
  }

  claim if stage == :confirmed {
    (result is not none) == (not @is_backup() and suits_everywhere(self))
  }

  claim if stage == :asked and result is some(card) { identical(card, @asked(today)) }

  var moved = copy self
  match stage {
    :suggested => moved.card.asked_on = none
    :asked => moved.card = @asked(today)
    :measured => moved.card.agreed = none
    :confirmed => moved.card.agreed = @terms
  }

  if moved.stage() == stage { moved.card } else { none }
}
