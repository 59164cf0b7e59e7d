// A trip's cards, and the order in which the traveler meets them.
import json { Json }
import time { Date }
import unicode
import ./backup { Backup }
import ./card { Booking, Card, CardId, DayIndex, End, Terms, is_same_supplier, max_days }
import ./part { Part }
import ./route { Route }
import ./spots { Kind, Spot }
import ./traveler { Traveler }

// The bounds catch a year that's only half typed.
pub type StartDate = Date where 2000 <= it.year <= 2999, "Give a year from 2000 to 2999."
pub type DayCount = Int where 1 <= it <= max_days, "A trip is from 1 to 365 days."

pub data Details { title: Text, start: StartDate, planned_days: DayCount, agent: Text = "" }

pub type Trip {
  pub details: Details,
  pub traveler: Traveler,
  // The cards of one day are in the order that they happen.
  pub readonly cards: List<Card>,
  // These are kept apart from the cards in use, so that no rule about a day meets them.
  pub readonly backups: List<Backup> = [],
  next_id: CardId,
}
  // A confirmed transfer names its ends by their ids, so an id is never shared or used again.
  claim every card in @cards { card.id < @next_id }
  // allow(slow-guard): A trip has tens of cards.
  claim every later in 0..@cards.size {
    every earlier in 0..later { @cards[earlier].id != @cards[later].id }
  }
  // A backup keeps its id when it's put to use, so the same goes for those.
  claim every backup in @backups { backup.id < @next_id }
  // allow(slow-guard): A card has a few backups.
  claim every later in 0..@backups.size {
    every earlier in 0..later { @backups[earlier].id != @backups[later].id }
  }
  // allow(slow-guard): A card has a few backups.
  claim every backup in @backups { has_id(@cards, backup.of) and not has_id(@cards, backup.id) }

fn has_id(cards: [Card], id: CardId) -> Bool { cards.any(card => card.id == id) }

pub Trip is Json {
  is_saved = true
  version = 2

  fn upgrade(take old: TripV1) -> Trip {
    trip = Trip {
      details: old.details,
      traveler: old.traveler,
      cards: old.cards.map(card => Card { ..card, agreed: old.yes_of(card) }),
      next_id: old.next_id,
    }

    trip.measured_as_planned()
  }
}

// A trip from before cards recorded the route of their figures, or the suppliers at its ends.
type TripV1 { details: Details, traveler: Traveler, cards: List<Card>, next_id: CardId }
  claim every card in @cards { card.id < @next_id }
  // allow(slow-guard): A trip has tens of cards.
  claim every later in 0..@cards.size {
    every earlier in 0..later { @cards[earlier].id != @cards[later].id }
  }

pub TripV1 is Json

fn TripV1.yes_of(self, card: Card) -> Terms? {
  terms = try card.agreed
  Terms {
    ..terms,
    from: terms.from.map(end => @with_supplier(end)),
    to: terms.to.map(end => @with_supplier(end)),
  }
}

fn TripV1.with_supplier(self, end: End) -> End {
  // A yes that had lapsed still has, and one that stood still does.
  claim result.id == end.id and result.name == end.name
  claim every card in @cards {
    if card.id == end.id and card.as_end().name == end.name { result == card.as_end() }
  }

  card = @cards.first_where(it => it.id == end.id) else return end

  // A room went by its hotel, or else its title, so its name tells of a hotel that has since gone.
  if card.kind != :room or end.name == card.supplier {
    return End { ..end, supplier: card.supplier }
  }

  End { ..end, supplier: if end.name == card.title { "" } else { end.name } }
}

// Takes each card's figures to be for the route that it has now.
pub fn Trip.measured_as_planned(self) -> Trip {
  Trip { ..self, cards: @cards.map(card => Card { ..card, measured_for: @route(card) }) }
}

pub fn Trip.new(details: Details, traveler: Traveler) -> Trip {
  Trip { details, traveler, cards: [], next_id: 1 }
}

// The trip as saving a new chair leaves it.
pub fn Trip.with_traveler(take self, traveler: Traveler) -> Trip {
  claim result.traveler == traveler
    and result.details == old @details
    and identical(result.cards, old @cards)
    and identical(result.backups, old @backups)

  Trip { ..self, traveler }
}

pub fn Trip.card(self, id: CardId) -> Card? { @cards.first_where(card => card.id == id) }

pub fn Trip.backup(self, id: CardId) -> Backup? { @backups.first_where(backup => backup.id == id) }

// The card isn't part of the trip until it's `put` there.
pub fn Trip.blank_card(self, kind: Kind, day: DayIndex) -> Card { Card { id: @next_id, kind, day } }

// All the other cards, in their order.
spec fn without(cards: [Card], id: CardId) -> [Card] { cards.filter(card => card.id != id) }

spec fn Trip.has_on_day(self, id: CardId?, day: Int) -> Bool {
  any card in @cards { card.id == id and card.day == day }
}

// Adds a card or replaces it. One that's new to its day goes just before another, or at the end.
// Its backups get each spot of the agent's own that it has gained.
pub fn Trip.put(edit self, card: Card, before: CardId? = none) {
  require @backups.all(backup => backup.id != card.id)
  claim identical(@backups, (old self).backups_after(card))
  claim any other in @cards { identical(other, card) }
  claim identical(without(@cards, card.id), without(old @cards, card.id))

  // A card that stays on its day keeps its place.
  claim every i, other in old @cards {
    if other.id == card.id and other.day == card.day {
      identical(@cards, (old @cards).with_item_at(i, card))
    }
  }

  // Any other comes last, unless it's to go before a card of the same day.
  claim every i, placed in @cards {
    if placed.id == card.id and not (old self).has_on_day(card.id, card.day) {
      @cards.get(i + 1)?.id == if (old self).has_on_day(before, card.day) { before } else { none }
    }
  }

  claim @details == old @details and @traveler == old @traveler

  @backups = @backups_after(card)

  // The form can change a card's day after its place was picked.
  next = if @cards.any(other => other.id == before and other.day == card.day) {
    before
  } else {
    none
  }

  if @cards.find_where(other => other.id == card.id) is some(position) {
    has_moved = @cards[position].day != card.day
    @cards[position] = card
    if has_moved { @move(card.id, card.day, next) }
  } else {
    @cards.insert(@cards.find_where(other => other.id == next) else @cards.size, card)
    @next_id = max(@next_id, card.id + 1)
  }
}

fn Trip.backups_after(self, card: Card) -> List<Backup> {
  claim result.size == @backups.size
  claim every i, backup in @backups { backup.of == card.id or identical(result[i], backup) }

  // A spot that the card had already isn't handed out again, so a backup can be rid of it.
  claim every was in @cards {
    every i, backup in @backups {
      if was.id == card.id and backup.of == card.id {
        gained = card.extra_spots.filter(spot => not was.extra_spots.has(spot))
        identical(result[i], backup.with_spots(gained))
      }
    }
  }

  was = @card(card.id) else return @backups
  gained = card.extra_spots.filter(spot => not was.extra_spots.has(spot))
  @backups.map(backup => if backup.of == card.id { backup.with_spots(gained) } else { backup })
}

// Gives each of these rides the vehicle's answers that `source` has.
pub fn Trip.give_vehicle(edit self, rides: [Card], source: Card) {
  @cards = @cards.map(card => {
    if has_id(rides, card.id) { card.with_vehicle_of(source) } else { card }
  })
}

// The bookings that deleting this card or backup would drop.
pub fn Trip.bookings_lost_with(self, id: CardId) -> List<Booking> {
  doomed = @backups.filter(backup => backup.id == id or backup.of == id)
  @cards.filter(card => card.id == id).filter_map(card => card.booking())
    + doomed.filter_map(backup => backup.booking())
}

// Deletes a backup, or a card with all of its backups.
pub fn Trip.remove(edit self, id: CardId) {
  claim identical(@cards, without(old @cards, id))
  claim identical(@backups, (old @backups).filter(backup => backup.id != id and backup.of != id))

  // No yes goes without being among the bookings that the page warns of.
  spec warned_of = (old self).bookings_lost_with(id)
  claim every card in old @cards {
    if card.agreed is some(terms) and not @cards.any(it => identical(it, card)) {
      warned_of.has(Booking { supplier: card.supplier, title: card.title, terms })
    }
  }

  claim every backup in old @backups {
    if backup.agreed is some(terms) and not @backups.any(it => identical(it, backup)) {
      warned_of.has(Booking { supplier: backup.supplier, title: backup.title, terms })
    }
  }

  @backups.retain(backup => backup.id != id and backup.of != id)
  position = @cards.find_where(card => card.id == id) else return
  _ = @cards.remove(position)
}

// Puts a card just before another, or else at the end of the day.
pub fn Trip.move(edit self, id: CardId, day: DayIndex, before: CardId?) {
  claim identical(@backups, old @backups)
  claim is_permutation(@cards.map(card => card.id), (old @cards).map(card => card.id))
  claim identical(without(@cards, id), without(old @cards, id))
  claim every card in old @cards {
    if card.id == id {
      any moved in @cards { identical(moved, Card { ..card, day }) }
    }
  }

  claim every i, card in @cards {
    if card.id == id {
      @cards.get(i + 1)?.id
        == if before != id and @cards.any(other => other.id == before) { before } else { none }
    }
  }

  position = @cards.find_where(card => card.id == id) else return
  moved = Card { ..@cards.remove(position), day }
  spec others = @cards
  prove identical(others, without(old @cards, id))
  landing = @cards.find_where(card => card.id == before) else @cards.size
  proof leaves_out(others[..landing], moved, others[landing..])
  @cards.insert(landing, moved)
}

proof fn leaves_out(earlier: [Card], card: Card, later: [Card]) {
  require every other in earlier + later { other.id != card.id }
  claim identical(without(earlier + [card] + later, card.id), earlier + later)
}

// The trip grows to hold its cards, so shortening it can't hide one.
pub fn Trip.day_count(self) -> Int {
  claim result >= @details.planned_days
  claim every card in @cards { card.last_day() < result }

  max(@details.planned_days, @cards.map(card => card.last_day() + 1).max() else 0)
}

pub fn Trip.date_of(self, day: Int) -> Date {
  claim time.epoch_day(result) == time.epoch_day(@details.start) + day

  @details.start.plus_days(day) else panic("a trip ends within two years of its start")
}

// A room is met three times: on waking, where the agent planned the check-in, and at bedtime.
pub type Visit = morning | planned | evening
pub data Stop { card: Card, visit: Visit }

// Says what `Card.is_bed_for` should, without calling it.
pub spec fn sleeps_in(card: Card, night: Int) -> Bool {
  card.kind == :room and card.day <= night < card.day + card.nights
}

pub spec fn Trip.beds(self, night: Int) -> [Card] { @cards.filter(card => sleeps_in(card, night)) }

pub spec fn Trip.planned(self, day: Int) -> [Card] { @cards.filter(card => card.day == day) }

// Everywhere that the traveler goes on a day, from last night's room to tonight's.
pub fn Trip.stops(self, day: Int) -> List<Stop> {
  claim every card in @cards {
    if card.day == day or (card.kind == :room and card.day <= day <= card.day + card.nights) {
      any stop in result { identical(stop.card, card) }
    }
  }

  // Last night's room comes first, and then the day's own cards in the agent's order. Last comes
  // the way back to tonight's room, unless the traveler is there already.
  spec left = @beds(day - 1)
  spec by_day = left + @planned(day)
  spec way_back = @cards.filter(card => sleeps_in(card, day) and card.id != by_day.last()?.id)
  claim identical(result.map(stop => stop.card), by_day + way_back)
  claim every i, stop in result {
    stop.visit
      == if i < left.size { :morning } else if i < by_day.size { :planned } else { :evening }
  }

  // The traveler is never left out for the night.
  claim if not @beds(day).is_empty() { result.last() is some(stop) and sleeps_in(stop.card, day) }

  waking = @cards.filter(card => card.is_bed_for(day - 1))
  planned = @cards.filter(card => card.day == day)
  last_id = (waking + planned).last()?.id
  returning = @cards.filter(card => card.is_bed_for(day) and card.id != last_id)
  prove identical(waking, left)
  prove last_id == by_day.last()?.id
  prove identical(returning, way_back)
  visits(waking, :morning) + visits(planned, :planned) + visits(returning, :evening)
}

fn visits(cards: [Card], visit: Visit) -> List<Stop> { cards.map(card => Stop { card, visit }) }

// A card's first and last dates, in days since 1970.
spec fn Trip.dates_of(self, card: Card) -> (Int, Int) {
  first = time.epoch_day(@details.start) + card.day
  (first, first + if card.kind == :room { card.nights } else { 0 })
}

// What the plan, as it now stands, needs this card's supplier to agree to.
pub fn Trip.terms(self, card: Card) -> Terms {
  claim result.supplier == card.supplier and not result.is_withdrawn
  claim (time.epoch_day(result.first_date), time.epoch_day(result.last_date)) == @dates_of(card)
  claim names(result.from, @ends(card).0) and names(result.to, @ends(card).1)

  @terms_between(card, @ends(card))
}

fn Trip.terms_between(self, card: Card, ends: (Card?, Card?)) -> Terms {
  Terms {
    supplier: card.supplier,
    first_date: @date_of(card.day),
    last_date: @date_of(card.last_day()),
    from: ends.0?.as_end(),
    to: ends.1?.as_end(),
  }
}

fn Trip.route(self, card: Card) -> Route { route_between(@ends(card)) }

fn route_between(ends: (Card?, Card?)) -> Route {
  Route { from: ends.0?.as_waypoint(), to: ends.1?.as_waypoint() }
}

// Whether `end` is the stop at this position, or is none where there's no stop.
spec fn is_end(end: Card?, stops: [Stop], position: Int) -> Bool {
  if position < 0 or position >= stops.size { return end is none }
  end is some(card) and identical(card, stops[position].card)
}

spec fn names(end: End?, stop: Card?) -> Bool {
  card = stop else return end is none
  end is some(it)
    and it.id == card.id
    and it.name == known_as(card)
    and it.supplier == card.supplier
}

spec fn known_as(card: Card) -> [u8] {
  if card.kind == :room and card.supplier != "" { card.supplier } else { card.title }
}

// The stops on each side of a transfer. A trip's first transfer has none before it.
fn Trip.ends(self, card: Card) -> (Card?, Card?) {
  claim if card.kind != :transfer { result == (none, none) }
  claim if card.kind == :transfer {
    every i, stop in @stops(card.day) {
      if identical(stop.card, card) {
        is_end(result.0, @stops(card.day), i - 1) and is_end(result.1, @stops(card.day), i + 1)
      }
    }
  }

  if card.is_place() { return (none, none) }

  stops = @stops(card.day)
  position = stops.find_where(stop => stop.card.id == card.id) else return (none, none)
  (stops[..position].last()?.card, stops.get(position + 1)?.card)
}

// A supplier's yes is never taken for other dates, for another supplier, or for another journey,
// however the trip has changed since it was given.
pub proof fn yes_is_for_one_booking(before: Trip, agreed: Card, after: Trip, card: Card) {
  require card.agreed == before.terms(agreed)
  require after.part(card).stage() == :confirmed

  claim card.supplier == agreed.supplier
  claim after.dates_of(card) == before.dates_of(agreed)
  claim if agreed.kind == :transfer and card.kind == :transfer {
    (was, now) = (before.stops(agreed.day), after.stops(card.day))
    every i in 0..was.size {
      every j in 0..now.size {
        if identical(was[i].card, agreed) and identical(now[j].card, card) {
          are_alike(was, i - 1, now, j - 1) and are_alike(was, i + 1, now, j + 1)
        }
      }
    }
  }
}

// Either neither day has a stop there, or both have the same card, name and supplier.
spec fn are_alike(was: [Stop], i: Int, now: [Stop], j: Int) -> Bool {
  if not 0 <= i < was.size { return not 0 <= j < now.size }
  0 <= j < now.size
    and was[i].card.id == now[j].card.id
    and known_as(was[i].card) == known_as(now[j].card)
    and was[i].card.supplier == now[j].card.supplier
}

// A yes that its supplier was asked to change confirms nothing, whatever the plan becomes.
pub proof fn let_go_for_good(lapsed: Part, today: Date, after: Trip, card: Card) {
  require lapsed.has_lapsed()
  require card.agreed == lapsed.asked(today).agreed

  claim after.part(card).stage() != :confirmed
}

// A figure of one route never counts on another, however the trip has changed since it was entered.
pub proof fn figure_is_for_one_route(before: Trip, measured: Card, after: Trip, card: Card) {
  require measured.kind == :transfer and card.kind == :transfer
  require card.measured_for == before.part(measured).route
  require any spot: Spot {
    spot is :usual(:gate) | :usual(:curb) | :extra(_) and after.part(card).figure(spot) is not none
  }

  spec was = before.stops(measured.day)
  spec now = after.stops(card.day)
  claim every i in 0..was.size {
    every j in 0..now.size {
      if identical(was[i].card, measured) and identical(now[j].card, card) {
        place_at(was, i - 1) == place_at(now, j - 1)
          and place_at(was, i + 1) == place_at(now, j + 1)
      }
    }
  }
}

// Which card is there, and which of its suppliers it has.
spec fn place_at(stops: [Stop], position: Int) -> (CardId, Size)? {
  if not 0 <= position < stops.size { return none }
  (stops[position].card.id, stops[position].card.venue.number)
}

pub fn Trip.part(self, card: Card) -> Part {
  claim identical(result.card, card)
    and result.traveler == @traveler
    and result.terms == @terms(card)
    and result.route == @route(card)
    and not result.is_backup()

  ends = @ends(card)
  Part { card, traveler: @traveler, terms: @terms_between(card, ends), route: route_between(ends) }
}

// Every card, in the order of the trip.
pub fn Trip.parts(self) -> List<Part> {
  claim is_permutation(result.map(part => part.card), @cards)
  claim every part in result { identical(part, @part(part.card)) }
  claim every part in result {
    any card in @cards { identical(card, part.card) }
  }

  claim every card in @cards {
    any part in result { identical(part.card, card) }
  }

  claim every i in 1..result.size { result[i - 1].card.day <= result[i].card.day }

  in_order = @cards.sorted_by(card => card.day)
  parts = in_order.map(card => @part(card))
  prove identical(parts.map(part => part.card), in_order)
  parts
}

// It has the card's title and the agent's own spots, and isn't part of the trip until it's put
// there.
pub fn Trip.blank_backup(self, card: Card) -> Card {
  Backup {
    id: @next_id,
    of: card.id,
    title: card.title,
    supplier: "",
    extra_spots: card.extra_spots,
  }.as_card(card)
}

// Replaces a backup where it's listed, or adds it last.
pub fn Trip.put_backup(edit self, backup: Backup) {
  require has_id(@cards, backup.of) and not has_id(@cards, backup.id)
  claim identical(self, Trip { ..old self, backups: @backups, next_id: @next_id })
  claim every i, other in old @backups {
    if other.id == backup.id { identical(@backups, (old @backups).with_item_at(i, backup)) }
  }

  claim if (old @backups).all(other => other.id != backup.id) {
    identical(@backups, old @backups + [backup])
  }

  if @backups.find_where(other => other.id == backup.id) is some(position) {
    @backups[position] = backup
  } else {
    @backups.push(backup)
    @next_id = max(@next_id, backup.id + 1)
  }
}

// Whether another among a card and its backups has this one's supplier and title, so that a letter
// couldn't tell them apart. Older trips may have such twins, so it's the form that refuses them.
pub fn Trip.has_twin(self, part: Part) -> Bool {
  card = part.card
  in_use = @card(part.backup_of else card.id) else return false
  backups = @backups.filter(backup => backup.of == in_use.id).map(backup => backup.as_card(in_use))
  not card.supplier.is_empty() and ([in_use] + backups).any(other => {
    other.id != card.id
      and is_same_supplier(other.supplier, card.supplier)
      and unicode.name_key(other.title) == unicode.name_key(card.title)
  })
}

// A card's backups, in the order that they're listed.
pub fn Trip.backups_of(self, in_use: Part) -> List<Part> {
  @backups.filter(backup => backup.of == in_use.card.id).map(backup => in_use.for_backup(backup))
}

// Whether some card or backup has just this id, title, supplier, spots and answers.
spec fn Trip.holds(self, offer: Backup) -> Bool {
  @cards.any(card => identical(Backup(card, offer.of), offer))
    or @backups.any(backup => identical(Backup { ..backup, of: offer.of }, offer))
}

// The card at `position` and the backup at `slot` have traded places, and nothing else has moved.
spec fn have_traded(was: Trip, now: Trip, position: Int, slot: Int) -> Bool {
  (card, chosen) = (was.cards[position], was.backups[slot])
  now.cards.size == was.cards.size
    and now.backups.size == was.backups.size
    and identical(now.cards[position], chosen.as_card(card))
    and identical(now.backups[slot], Backup(card, chosen.id))
    and every i, other in was.cards { i == position or identical(now.cards[i], other) }
    and every i, other in was.backups {
      i == slot or identical(now.backups[i], other.following(card.id, chosen.id))
    }
}

// The trip once this backup has traded places with its card. Each takes its id along, so to the
// transfers beside it the stop has become another card.
pub fn Trip.switched_to(self, id: CardId) -> Trip {
  claim identical(result, Trip { ..self, cards: result.cards, backups: result.backups })
  claim if @backups.all(backup => backup.id != id) { identical(result, self) }
  claim every slot, chosen in @backups {
    every position, card in @cards {
      if chosen.id == id and chosen.of == card.id { have_traded(self, result, position, slot) }
    }
  }

  // No answer is lost, made up, or handed to another supplier or room.
  claim every offer: Backup { result.holds(offer) == @holds(offer) }

  chosen = @backup(id) else return self
  card = @card(chosen.of) else panic("a backup is deleted with its card")
  Trip {
    ..self,
    cards: @cards.map(other => if other.id == card.id { chosen.as_card(card) } else { other }),
    backups: @backups.map(other => {
      if other.id == id { Backup(card, id) } else { other.following(card.id, id) }
    }),
  }
}

// Switching back leaves every card, route and yes as it was.
pub proof fn switching_back_restores(trip: Trip, backup: Backup) {
  require any other in trip.backups { identical(other, backup) }

  claim identical(trip.switched_to(backup.id).switched_to(backup.of), trip)
}

// A backup with no yes on record is never confirmed by being put to use.
pub proof fn canceled_for_good(trip: Trip, backup: Backup) {
  require any other in trip.backups { identical(other, backup) }
  require backup.agreed is none

  spec after = trip.switched_to(backup.id)
  claim every card in after.cards {
    card.id != backup.id or after.part(card).stage() != :confirmed
  }
}

// Records that the supplier was asked about this card or backup.
pub fn Trip.mark_as_asked(edit self, id: CardId, today: Date) {
  // A backup's yes is then on no card and no backup, so no switch can bring it back.
  claim every i, was in old @backups {
    if was.id == id {
      now = @backups[i]
      now.agreed is none
        and now.asked_on == today
        and identical(was, Backup { ..now, asked_on: was.asked_on, agreed: was.agreed })
        and identical(@backups, (old @backups).with_item_at(i, now))
        and identical(@cards, old @cards)
    }
  }

  if @card(id) is some(card) {
    @put(@part(card).asked(today))
  } else if @backup(id) is some(backup) {
    in_use = @card(backup.of) else panic("a backup is deleted with its card")
    @put_backup(Backup(@part(in_use).for_backup(backup).asked(today), backup.of))
  }
}

// Each of these cards, followed by its backups.
pub fn Trip.with_backups(self, parts: [Part]) -> List<Part> {
  claim every part in parts {
    any it in result { identical(it, part) }
  }

  claim every part in parts {
    every backup in @backups {
      backup.of != part.card.id or any it in result { identical(it, part.for_backup(backup)) }
    }
  }

  claim every it in result {
    any part in parts {
      identical(it, part) or any backup in @backups {
        backup.of == part.card.id and identical(it, part.for_backup(backup))
      }
    }
  }

  parts.flat_map(part => [part] + @backups_of(part))
}

// Records that the supplier has agreed to the plan as it now stands.
pub fn Trip.agree(edit self, id: CardId) {
  card = @card(id) else return
  @put(Card { ..card, agreed: @terms(card) })
}

pub fn Trip.suppliers(self) -> List<Text> {
  var names = List<Text>()
  for name in @cards.map(card => card.supplier) + @backups.map(backup => backup.supplier) {
    if not name.is_empty() and not names.has(name) { names.push(name) }
  }

  names
}
