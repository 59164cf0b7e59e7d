// A card, held up against today's chair and today's plan. Nothing here is saved, so no verdict can
// outlive a change to either.
import time { Date }
import ./card { Card, Terms }
import ./fit { Verdict, judge, suits }
import ./spots { Spot }
import ./traveler { Traveler }
import ./units { Figure }

pub table Stage | label: Str {
  suggested     | "Suggested"
  asked         | "Asked"
  measured      | "Measured"
  confirmed     | "Confirmed"
}

pub data Finding { key spot: Spot, figure: Figure?, verdict: Verdict }

// `terms` is what the plan now needs the supplier to agree to.
pub data Part { card: Card, traveler: Traveler, terms: Terms }

fn Part.finding(self, spot: Spot) -> Finding {
  figure = @card.figures.get(spot)
  Finding { spot, figure, verdict: judge(@traveler, spot.gauge(), figure) }
}

pub fn Part.findings(self) -> List<Finding> { @card.spots().map(spot => @finding(spot)) }

pub fn Part.fits(self) -> Bool {
  claim result == suits_everywhere(@traveler, @card)

  @findings().all(finding => finding.verdict is :fits(_))
}

pub spec fn suits_everywhere(traveler: Traveler, card: Card) -> Bool {
  every spot in card.spots() { suits(traveler, spot.gauge(), card.figures.get(spot)) }
}

pub fn Part.has_misfit(self) -> Bool {
  claim result == any spot in @card.spots() {
    judge(@traveler, spot.gauge(), @card.figures.get(spot)) is :misfit(_)
  }

  @findings().any(finding => finding.verdict is :misfit(_))
}

pub fn Part.is_agreed(self) -> Bool { @card.agreed == @terms }

// Whether the supplier did confirm, but for a plan that has since changed.
pub fn Part.has_lapsed(self) -> Bool { @card.agreed is not none and not @is_agreed() }

pub fn Part.stage(self) -> Stage {
  claim (result == :confirmed) == (suits_everywhere(@traveler, @card) and @card.agreed == @terms)
  claim (result is :measured | :confirmed)
    == every spot in @card.spots() { @card.figures.has(spot) }

  if @fits() and @is_agreed() { return :confirmed }

  spots = @card.spots()
  if spots.all(spot => @card.figures.has(spot)) { return :measured }

  has_answered = spots.any(spot => @card.figures.has(spot))
  if has_answered or @card.asked_on is not none { :asked } else { :suggested }
}

// Returns the card as it would be in another stage, or none if its facts don't allow that. A move
// can record that the supplier was asked or has agreed, but it can't measure anything.
pub fn Part.moved_to(self, stage: Stage, today: Date) -> Card? {
  claim if result is some(card) {
    identical(card, Card { ..@card, asked_on: card.asked_on, agreed: card.agreed })
  }

  claim if stage == :confirmed { (result is not none) == suits_everywhere(@traveler, @card) }

  var moved = copy self
  match stage {
    :suggested => moved.card.asked_on = none
    :asked => moved.card.asked_on = today
    :measured => moved.card.agreed = none
    :confirmed => moved.card.agreed = @terms
  }

  if moved.stage() == stage { moved.card } else { none }
}
