// Finding a card's backups, adding and changing them, and putting one to use.
part of trip

pub fn Trip.backup(self, id: CardId) -> Backup? { @backups.first_where(backup => backup.id == id) }

// The card in use that one of this trip's backups stands beside.
pub fn Trip.card_of(self, backup: Backup) -> Card {
  @card(backup.of) else panic("a backup is deleted with its card")
}

// A card's backups, in the order that they're listed.
pub fn Trip.backups_of(self, in_use: Part) -> List<Part> {
  @backups.filter(backup => backup.of == in_use.card.id).map(backup => in_use.for_backup(backup))
}

// Each of these cards, followed by its backups.
pub fn Trip.with_backups(self, parts: [Part]) -> List<Part> {
  claim every part in parts {
    any it in result { identical(it, part) }
  }

  claim every part in parts {
    every backup in @backups {
      backup.of != part.card.id or any it in result { identical(it, part.for_backup(backup)) }
    }
  }

  claim every it in result {
    any part in parts {
      identical(it, part) or any backup in @backups {
        backup.of == part.card.id and identical(it, part.for_backup(backup))
      }
    }
  }

  parts.flat_map(part => [part] + @backups_of(part))
}

// It has the card's title and the agent's own spots, and isn't part of the trip until it's put
// there.
pub fn Trip.blank_backup(self, card: Card) -> Card {
  Backup {
    id: @next_id,
    of: card.id,
    title: card.title,
    supplier: "",
    extra_spots: card.extra_spots,
  }.as_card(card)
}

// Replaces a backup where it's listed, or adds it last.
pub fn Trip.put_backup(edit self, backup: Backup) {
  require has_id(@cards, backup.of) and not has_id(@cards, backup.id)
  claim identical(self, Trip { ..old self, backups: @backups, next_id: @next_id })
  claim every i, other in old @backups {
    if other.id == backup.id { identical(@backups, (old @backups).with_item_at(i, backup)) }
  }

  claim if (old @backups).all(other => other.id != backup.id) {
    identical(@backups, old @backups + [backup])
  }

  if @backups.find_where(other => other.id == backup.id) is some(position) {
    @backups[position] = backup
  } else {
    @backups.push(backup)
    @next_id = max(@next_id, backup.id + 1)
  }
}

fn Trip.backups_after(self, card: Card) -> List<Backup> {
  claim result.size == @backups.size
  claim every i, backup in @backups { backup.of == card.id or identical(result[i], backup) }

  // A spot that the card had already isn't handed out again, so a backup can be rid of it.
  claim every was in @cards {
    every i, backup in @backups {
      if was.id == card.id and backup.of == card.id {
        gained = card.extra_spots.filter(spot => not was.extra_spots.has(spot))
        identical(result[i], backup.with_spots(gained))
      }
    }
  }

  was = @card(card.id) else return @backups
  gained = card.extra_spots.filter(spot => not was.extra_spots.has(spot))
  @backups.map(backup => if backup.of == card.id { backup.with_spots(gained) } else { backup })
}

// Whether some card or backup has just these facts: the id, title, supplier, spots and answers.
spec fn Trip.holds(self, facts: Backup) -> Bool {
  @cards.any(card => identical(Backup(card, facts.of), facts))
    or @backups.any(backup => identical(Backup { ..backup, of: facts.of }, facts))
}

// The card at `position` and the backup at `slot` have traded places, and nothing else has moved.
spec fn have_traded(was: Trip, now: Trip, position: Int, slot: Int) -> Bool {
  (card, chosen) = (was.cards[position], was.backups[slot])
  now.cards.size == was.cards.size
    and now.backups.size == was.backups.size
    and identical(now.cards[position], chosen.as_card(card))
    and identical(now.backups[slot], Backup(card, chosen.id))
    and every i, other in was.cards { i == position or identical(now.cards[i], other) }
    and every i, other in was.backups {
      i == slot or identical(now.backups[i], other.following(card.id, chosen.id))
    }
}

// The trip once this backup has traded places with its card. Each takes its id along, so to the
// transfers beside it the stop has become another card.
pub fn Trip.switched_to_backup(self, id: CardId) -> Trip {
  claim identical(result, Trip { ..self, cards: result.cards, backups: result.backups })
  claim if @backups.all(backup => backup.id != id) { identical(result, self) }
  claim every slot, chosen in @backups {
    every position, card in @cards {
      if chosen.id == id and chosen.of == card.id { have_traded(self, result, position, slot) }
    }
  }

  // No answer is lost, made up, or handed to another supplier or room.
  claim every facts: Backup { result.holds(facts) == @holds(facts) }

  chosen = @backup(id) else return self
  card = @card_of(chosen)
  Trip {
    ..self,
    cards: @cards.map(other => if other.id == card.id { chosen.as_card(card) } else { other }),
    backups: @backups.map(other => {
      if other.id == id { Backup(card, id) } else { other.following(card.id, id) }
    }),
  }
}
