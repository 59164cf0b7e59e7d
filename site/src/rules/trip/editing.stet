// Adding, changing, moving and deleting cards.
part of trip

// The card isn't part of the trip until it's `put` there.
pub fn Trip.blank_card(self, kind: Kind, day: DayIndex) -> Card { Card { id: @next_id, kind, day } }

// All the other cards, in their order.
spec fn without(cards: [Card], id: CardId) -> [Card] { cards.filter(card => card.id != id) }

spec fn Trip.has_on_day(self, id: CardId?, day: Int) -> Bool {
  any card in @cards { card.id == id and card.day == day }
}

// Adds a card or replaces it. One that's new to its day goes just before another, or at the end.
// Its backups get each spot of the agent's own that it has gained.
pub fn Trip.put(edit self, card: Card, before: CardId? = none) {
  require @backups.all(backup => backup.id != card.id)
  claim identical(@backups, (old self).backups_after(card))
  claim any other in @cards { identical(other, card) }
  claim identical(without(@cards, card.id), without(old @cards, card.id))

  // A card that stays on its day keeps its place.
  claim every i, other in old @cards {
    if other.id == card.id and other.day == card.day {
      identical(@cards, (old @cards).with_item_at(i, card))
    }
  }

  // Any other comes last, unless it's to go before a card of the same day.
  claim every i, placed in @cards {
    if placed.id == card.id and not (old self).has_on_day(card.id, card.day) {
      @cards.get(i + 1)?.id == if (old self).has_on_day(before, card.day) { before } else { none }
    }
  }

  claim @details == old @details and @traveler == old @traveler

  @backups = @backups_after(card)

  // The form can change a card's day after its place was picked.
  next = if @cards.any(other => other.id == before and other.day == card.day) {
    before
  } else {
    none
  }

  if @cards.find_where(other => other.id == card.id) is some(position) {
    has_moved = @cards[position].day != card.day
    @cards[position] = card
    if has_moved { @move(card.id, card.day, next) }
  } else {
    @cards.insert(@cards.find_where(other => other.id == next) else @cards.size, card)
    @next_id = max(@next_id, card.id + 1)
  }
}

// Puts a card just before another, or else at the end of the day.
pub fn Trip.move(edit self, id: CardId, day: DayIndex, before: CardId?) {
  claim identical(@backups, old @backups)
  claim is_permutation(@cards.map(card => card.id), (old @cards).map(card => card.id))
  claim identical(without(@cards, id), without(old @cards, id))
  claim every card in old @cards {
    if card.id == id {
      any moved in @cards { identical(moved, Card { ..card, day }) }
    }
  }

  claim every i, card in @cards {
    if card.id == id {
      @cards.get(i + 1)?.id
        == if before != id and @cards.any(other => other.id == before) { before } else { none }
    }
  }

  position = @cards.find_where(card => card.id == id) else return
  moved = Card { ..@cards.remove(position), day }
  spec others = @cards
  prove identical(others, without(old @cards, id))
  landing = @cards.find_where(card => card.id == before) else @cards.size
  proof leaves_out(others[..landing], moved, others[landing..])
  @cards.insert(landing, moved)
}

// Deletes a backup, or a card with all of its backups.
pub fn Trip.remove(edit self, id: CardId) {
  claim identical(@cards, without(old @cards, id))
  claim identical(@backups, (old @backups).filter(backup => backup.id != id and backup.of != id))

  // No yes goes without being among the bookings that the page warns of.
  spec warned_of = (old self).bookings_lost_with(id)
  claim every card in old @cards {
    if card.agreed is some(terms) and not @cards.any(it => identical(it, card)) {
      warned_of.has(Booking { supplier: card.supplier, title: card.title, terms })
    }
  }

  claim every backup in old @backups {
    if backup.agreed is some(terms) and not @backups.any(it => identical(it, backup)) {
      warned_of.has(Booking { supplier: backup.supplier, title: backup.title, terms })
    }
  }

  @backups.retain(backup => backup.id != id and backup.of != id)
  position = @cards.find_where(card => card.id == id) else return
  _ = @cards.remove(position)
}

// The bookings that deleting this card or backup would drop.
pub fn Trip.bookings_lost_with(self, id: CardId) -> List<Booking> {
  doomed = @backups.filter(backup => backup.id == id or backup.of == id)
  @cards.filter(card => card.id == id).filter_map(card => card.booking())
    + doomed.filter_map(backup => backup.booking())
}

// Gives each of these rides the vehicle's answers that `source` has.
pub fn Trip.give_vehicle(edit self, rides: [Card], source: Card) {
  @cards = @cards.map(card => {
    if has_id(rides, card.id) { with_vehicle_of(card, source) } else { card }
  })
}

// Records that the supplier has agreed to the plan as it now stands.
pub fn Trip.agree(edit self, id: CardId) {
  card = @card(id) else return
  @put(Card { ..card, agreed: @terms(card) })
}

// Records that the supplier was asked about this card or backup.
pub fn Trip.mark_as_asked(edit self, id: CardId, today: Date) {
  // A backup's yes is then on no card and no backup, so no switch can bring it back.
  claim every i, was in old @backups {
    if was.id == id {
      now = @backups[i]
      now.agreed is none
        and now.asked_on == today
        and identical(was, Backup { ..now, asked_on: was.asked_on, agreed: was.agreed })
        and identical(@backups, (old @backups).with_item_at(i, now))
        and identical(@cards, old @cards)
    }
  }

  if @card(id) is some(card) {
    @put(@part(card).asked(today))
  } else if @backup(id) is some(backup) {
    @put_backup(Backup(@part(@card_of(backup)).for_backup(backup).asked(today), backup.of))
  }
}
