// One part of a trip, with all that its supplier has said. A card doesn't store its stage, which
// part.stet works out afresh from these facts.
import json { Json }
import time { Date }
import unicode
import ./route { Route, SupplierNumbering, Waypoint }
import ./spots { ExtraSpot, Kind, Spot, usual_spots }
import ./units { Figure }

pub const max_days = 365

pub type CardId = Int
pub type DayIndex = Int where 0 <= it < max_days
pub type Nights = Int where 1 <= it < max_days, "A stay is from 1 to 364 nights."

// One end of a transfer. Another card there, or another name or supplier, needs another yes.
pub data End { id: CardId, name: Text, supplier: Text = "" }

// What a supplier is asked to confirm. If any of it changes, the confirmation lapses.
pub data Terms {
  supplier: Text,
  first_date: Date,
  last_date: Date,
  // For a transfer, these are the cards just before and after it.
  from: End? = none,
  to: End? = none,
  // True of a yes that the supplier has since been asked to change. No plan has such terms.
  is_withdrawn: Bool = false,
}

// What a supplier may still be holding, even if their yes has lapsed or been withdrawn.
pub data Booking { supplier: Text, title: Text, terms: Terms }

pub data Card {
  key id: CardId,
  kind: Kind,
  day: DayIndex,
  title: Text = "",
  supplier: Text = "",
  numbering: SupplierNumbering = SupplierNumbering {},
  // Only a room has nights.
  nights: Nights = 1,
  // The supplier's own words, such as "fully accessible". No rule reads them.
  claimed: Text = "",
  // True once the supplier has said that no lift or boarding ramp is needed.
  has_no_lift: Bool = false,
  extra_spots: List<ExtraSpot> = [],
  // Some of these may be for an earlier route, so judge and show them by `Part.figure`.
  figures: Map<Spot, Figure> = Map(),
  measured_for: Route = Route {},
  asked_on: Date? = none,
  agreed: Terms? = none,
}

// Saved trips still have the name that this field first had.
pub Card is Json { numbering as "venue" }

// Names that share a letter are one supplier.
pub fn is_same_supplier(a: Str, b: Str) -> Bool { unicode.name_key(a) == unicode.name_key(b) }

pub fn Card.spots(self) -> List<Spot> {
  // No card can pass by having nothing to measure.
  claim any spot in result { spot.gauge() == :width }
  claim any spot in result { spot.gauge() == :step }
  claim @has_no_lift or any spot in result { spot.gauge() == :load }
  claim every spot in @extra_spots { result.has(:extra(spot)) }

  usual_spots(@kind, @has_no_lift) + @extra_spots.map(spot => Spot.extra(spot))
}

pub fn Card.is_place(self) -> Bool { @kind != :transfer }

// A driver knows a room by its hotel.
pub fn Card.as_end(self) -> End {
  End {
    id: @id,
    name: if @kind == :room and not @supplier.is_empty() { @supplier } else { @title },
    supplier: @supplier,
  }
}

pub fn Card.as_waypoint(self) -> Waypoint {
  Waypoint { id: @id, supplier_number: @numbering.number }
}

pub fn Card.is_on_route(self, spot: Spot) -> Bool { not @is_place() and not spot.is_on_vehicle() }

// A room is still in use on the morning that the traveler leaves it.
pub fn Card.last_day(self) -> Int {
  if @kind == :room { @day + @nights } else { @day }
}

// The night that follows a day has that day's index.
pub fn Card.is_bed_for(self, night: Int) -> Bool { @day <= night < @last_day() }

pub fn Card.shares_a_night_with(self, other: Card) -> Bool {
  max(@day, other.day) < min(@last_day(), other.last_day())
}

pub fn Card.booking(self) -> Booking? {
  Booking { supplier: @supplier, title: @title, terms: try @agreed }
}

pub fn Card.withdraw_yes(edit self) {
  if edit @agreed is some(terms) { terms.is_withdrawn = true }
}

// Recording none makes a spot unknown again.
pub fn Card.record(edit self, spot: Spot, figure: Figure?) {
  match figure {
    some(known) => @figures[spot] = known
    none => _ = @figures.swap_remove(spot)
  }
}
