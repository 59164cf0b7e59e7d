// A card while its form is open. Answers belong to the supplier that they came from, and the name
// can change until the card is saved. So a draft keeps them all, and works out which of them
// go with the name that it has now.
part proofs/draft

import time { Date }
import unicode
import ./card { Booking, Card, DayIndex, Nights, Terms, is_same_supplier }
import ./spots { ExtraSpot, Spot }
import ./units { Figure, Unit }

// Giving none erases an answer.
pub type Answer =
  | figure(Spot, Figure?)
  | no_lift(Bool)
  | claimed(Text)
  | asked_on(Date?)
  | agreed(Terms?)

// Whose an answer is. What the agent enters goes with whichever supplier she saves, except that
// what she entered for a newcomer never goes under the name that it was to replace. It's kept if
// she goes on to say that the newcomer is the old supplier, renamed.
type Owner = whoever | newcomer | only(name_key: Text)

data Entry { answer: Answer, owner: Owner }

pub type Draft {
  pub readonly original: Card,
  pub title: Text,
  pub supplier: Text,
  pub day: DayIndex,
  pub nights: Nights,
  extra_spots: List<ExtraSpot>,
  entries: List<Entry> = [],
  // The agent vouches for one name, so that her word doesn't pass to the next that she types.
  pub renamed_to: Text? = none,
  // Whether she has ticked that the rides which the form names share this one's vehicle.
  pub corrects_others: Bool = false,
}

pub fn Draft.new(original: Card) -> Draft {
  // Opening a card and saving it changes no answer.
  claim every topic: Topic {
    result.answer(result.naming(), topic) == answer_in(original, topic)
  }

  Draft {
    original,
    title: original.title,
    supplier: original.supplier,
    day: original.day,
    nights: original.nights,
    extra_spots: original.extra_spots,
  }
}

fn Draft.has_lost_name(self) -> Bool {
  not @original.supplier.is_empty() and not is_same_supplier(@original.supplier, @supplier)
}

pub fn Draft.could_be_renamed(self) -> Bool {
  @has_lost_name() and not unicode.trim(@supplier).is_empty()
}

pub fn Draft.is_renamed(self) -> Bool {
  @could_be_renamed() and @renamed_to is some(name) and is_same_supplier(name, @supplier)
}

// Whether the card had a supplier, and now has another or none.
pub fn Draft.replaces_supplier(self) -> Bool {
  spec name = unicode.name_key(@supplier)
  spec is_vouched_for = @renamed_to is some(vouched) and unicode.name_key(vouched) == name
  claim if @original.supplier.is_empty() or unicode.name_key(@original.supplier) == name {
    not result
  } else {
    result == (unicode.trim(@supplier).is_empty() or not is_vouched_for)
  }

  @has_lost_name() and not @is_renamed()
}

fn Draft.is_for(self, owner: Owner) -> Bool {
  match owner {
    :whoever => true
    :newcomer => @has_lost_name()
    :only(name) => name == unicode.name_key(@supplier)
      or (name == unicode.name_key(@original.supplier) and not @replaces_supplier())
  }
}

spec fn have_same_answers(a: Card, b: Card) -> Bool {
  identical(a.figures, b.figures)
    and (a.has_no_lift, a.claimed, a.asked_on, a.agreed)
      == (b.has_no_lift, b.claimed, b.asked_on, b.agreed)
}

spec fn has_answer(card: Card, answer: Answer) -> Bool {
  match answer {
    :figure(spot, figure) => card.figures.get(spot) == figure
    :no_lift(has_no_lift) => card.has_no_lift == has_no_lift
    :claimed(words) => card.claimed == words
    :asked_on(date) => card.asked_on == date
    :agreed(terms) => (card.agreed is none) == (terms is none)
  }
}

// The agent entered this answer herself, or took it from a card of the supplier that's now named.
spec fn Draft.was_given(self, answer: Answer) -> Bool {
  any entry in @entries {
    entry.answer == answer and match entry.owner {
      :only(name) => name == unicode.name_key(@supplier)
      else => true
    }
  }
}

// What an answer is about. A card has one answer on each topic.
type Topic = figure(Spot) | no_lift | claimed | asked_on | agreed

spec fn Answer.topic(self) -> Topic {
  match self {
    :figure(spot, _) => :figure(spot)
    :no_lift(_) => :no_lift
    :claimed(_) => :claimed
    :asked_on(_) => :asked_on
    :agreed(_) => :agreed
  }
}

spec fn answer_in(card: Card, topic: Topic) -> Answer {
  match topic {
    :figure(spot) => :figure(spot, card.figures.get(spot))
    :no_lift => :no_lift(card.has_no_lift)
    :claimed => :claimed(card.claimed)
    :asked_on => :asked_on(card.asked_on)
    :agreed => :agreed(card.agreed)
  }
}

// The agent can go on to type any name, and to say that it's only a renaming.
data Naming { supplier: Text, renamed_to: Text? }

spec fn Draft.naming(self) -> Naming { Naming { supplier: @supplier, renamed_to: @renamed_to } }

// The answers that would be saved under one name.
data Sheet {
  original: Card,
  name: Text,
  key: Text,
  has_new_name: Bool,
  replaces_supplier: Bool,
  original_key: Text,
}

spec fn sheet_for(original: Card, naming: Naming) -> Sheet {
  (key, original_key) = (unicode.name_key(naming.supplier), unicode.name_key(original.supplier))
  name = unicode.trim(naming.supplier)
  is_renamed =
    name != "" and naming.renamed_to is some(vouched) and unicode.name_key(vouched) == key
  has_new_name = original.supplier != "" and key != original_key
  Sheet {
    original,
    name,
    key,
    has_new_name,
    replaces_supplier: has_new_name and not is_renamed,
    original_key,
  }
}

spec fn Draft.sheet(self, naming: Naming) -> Sheet { sheet_for(@original, naming) }

// Whether the sheet is this supplier's, under their own name or a new one.
spec fn Sheet.is_of(self, key: Text) -> Bool {
  key == @key or (key == @original_key and not @replaces_supplier)
}

spec fn Sheet.counts(self, entry: Entry, topic: Topic) -> Bool {
  entry.answer.topic() == topic and match entry.owner {
    :whoever => true
    :newcomer => @has_new_name
    :only(key) => @is_of(key)
  }
}

// A confirmation is saved in the name that the card then has.
spec fn Sheet.signed(self, answer: Answer) -> Answer {
  :agreed(some(terms)) = answer else return answer
  :agreed(Terms { ..terms, supplier: @name })
}

spec fn Sheet.first_answer(self, topic: Topic) -> Answer {
  answer_in(if @replaces_supplier { Card { id: 0, kind: :room, day: 0 } } else { @original }, topic)
}

spec fn Sheet.answer_after(self, entries: [Entry], topic: Topic) -> Answer {
  entry = entries.last() else return @first_answer(topic)
  if @counts(entry, topic) { return @signed(entry.answer) }
  @answer_after(entries[..entries.size - 1], topic)
}

// What Save would store on a topic, under this name. The claims about edits cover every name, so
// they'd be false if an edit noted the wrong owner.
spec fn Draft.answer(self, naming: Naming, topic: Topic) -> Answer {
  @sheet(naming).answer_after(@entries, topic)
}

// The card with the answers of the supplier that it now names. save.stet holds it up against the
// rest of the plan, before the form shows it or Save stores it.
pub fn Draft.card(self) -> Card {
  claim every topic: Topic { answer_in(result, topic) == @answer(@naming(), topic) }

  // A new supplier is never credited with another's answer.
  claim if @replaces_supplier() {
    every spot, figure in result.figures { @was_given(:figure(spot, figure)) }
  }

  claim if @replaces_supplier() and result.has_no_lift { @was_given(:no_lift(true)) }
  claim if @replaces_supplier() and result.claimed != "" { @was_given(:claimed(result.claimed)) }
  claim if @replaces_supplier() and result.asked_on is not none {
    @was_given(:asked_on(result.asked_on))
  }

  claim if @replaces_supplier() and result.agreed is some(terms) {
    terms.supplier == result.supplier and any entry in @entries { entry.answer is :agreed(some(_)) }
  }

  // The old supplier loses nothing to a replacement that's called off, and gains nothing from it.
  claim if not @has_lost_name() and @entries.all(entry => entry.owner == :newcomer) {
    have_same_answers(result, @original)
  }

  // Nor does a renaming change any answer by itself.
  claim if @is_renamed() and @entries.is_empty() { have_same_answers(result, @original) }

  claim if @entries.last() is some(entry) and @is_for(entry.owner) {
    has_answer(result, entry.answer)
  }

  claim result.id == @original.id and result.kind == @original.kind
  claim result.title == unicode.trim(@title) and result.supplier == unicode.trim(@supplier)
  claim result.day == @day and result.nights == @nights and result.extra_spots == @extra_spots

  // The transfers beside it get a new route just when it loses its answers.
  claim (result.numbering.number != @original.numbering.number) == @replaces_supplier()
  claim if @replaces_supplier() {
    @original.numbering.replaced(@original.supplier, @supplier) returns _
      and result.numbering == @original.numbering.replaced(@original.supplier, @supplier)
  }

  claim @replaces_supplier() or result.measured_for == @original.measured_for

  blank = Card { id: @original.id, kind: @original.kind, day: @day }
  var card = Card {
    ..if @replaces_supplier() { blank } else { @original },
    title: unicode.trim(@title),
    supplier: unicode.trim(@supplier),
    numbering: if @replaces_supplier() {
      @original.numbering.replaced(@original.supplier, @supplier)
    } else {
      @original.numbering
    },
    day: @day,
    nights: @nights,
    extra_spots: @extra_spots,
  }

  spec sheet = @sheet(@naming())
  prove sheet.replaces_supplier == @replaces_supplier() and sheet.has_new_name == @has_lost_name()
  for at, entry in @entries {
    invariant card.supplier == sheet.name
    invariant every topic: Topic {
      answer_in(card, topic) == sheet.answer_after(@entries[..at], topic)
    }

    invariant at == 0
      or not sheet.counts(@entries[at - 1], @entries[at - 1].answer.topic())
      or has_answer(card, @entries[at - 1].answer)

    proof one_more_entry(sheet, @entries, at)
    counts = @is_for(entry.owner)
    prove sheet.counts(entry, entry.answer.topic()) == counts
    if not counts { continue }
    match entry.answer {
      :figure(spot, figure) => card.record(spot, figure)
      :no_lift(has_no_lift) => card.has_no_lift = has_no_lift
      :claimed(words) => card.claimed = words
      :asked_on(date) => card.asked_on = date
      // She may have ticked it before she had typed the name.
      :agreed(terms) => card.agreed = terms.map(it => Terms { ..it, supplier: card.supplier })
    }
  }

  card
}

// Replacing a stop's supplier and putting the old one straight back gives the transfers beside it
// the route that they had, whatever happened to the stop earlier.
pub proof fn going_back_restores_routes(away: Draft, back: Draft) {
  require away.replaces_supplier()
    and back.replaces_supplier()
    and identical(back.original, away.card())
  require is_same_supplier(back.supplier, away.original.supplier)
  require unicode.name_key(back.supplier) != ""

  claim back.card().as_waypoint() == away.original.as_waypoint()
}

// Whether the agent typed this spot's number herself, and didn't just copy it or pick its unit.
internal fn Draft.has_typed(self, spot: Spot) -> Bool {
  @entries.any(entry => {
    entry.answer is :figure(other, _)
      and other == spot
      and entry.owner is not :only(_)
      and @is_for(entry.owner)
  })
}

internal fn Draft.has_entered_date_asked(self) -> Bool {
  @entries.any(entry => entry.answer is :asked_on(_) and @is_for(entry.owner))
}

internal fn Draft.has_entered_yes(self) -> Bool {
  @entries.any(entry => entry.answer is :agreed(_) and @is_for(entry.owner))
}

// The booking that would go with the supplier who's being replaced or erased.
pub fn Draft.dropped_booking(self) -> Booking? {
  claim (result is not none) == (@replaces_supplier() and @original.agreed is not none)

  // Unless the agent changes the tick herself, the yes on record is either kept or warned of.
  claim if @original.agreed is some(terms) and not @has_entered_yes() {
    @card().agreed == terms
      or result == Booking { supplier: @original.supplier, title: @original.title, terms }
  }

  spec sheet = @sheet(@naming())
  proof if @entries.all(entry => not sheet.counts(entry, :agreed)) {
    last_entry_counts(sheet, @entries, -1, :agreed)
  }

  if @replaces_supplier() { @original.booking() } else { none }
}

pub fn Draft.enter(edit self, answer: Answer) {
  claim has_answer(@card(), answer)
  claim if answer is :figure(spot, _) { @has_typed(spot) }
  claim if answer is :asked_on(_) { @has_entered_date_asked() }
  claim identical(self, Draft { ..old self, entries: @entries, renamed_to: @renamed_to })

  // A tick for a name that was typed earlier can't hand a newcomer's answer to the old supplier.
  claim @renamed_to == if (old self).replaces_supplier() { none } else { old @renamed_to }

  // Only going back to the old supplier's own name can drop what the agent has entered.
  claim every naming: Naming {
    unicode.name_key(naming.supplier) == unicode.name_key(@original.supplier)
      or @answer(naming, answer.topic()) == @sheet(naming).signed(answer)
  }

  // No other answer changes, and what's entered for a new supplier never goes under the old name.
  claim every naming: Naming {
    every topic: Topic {
      @answer(naming, topic)
        == if topic != answer.topic()
            or (@replaces_supplier() and not @sheet(naming).has_new_name) {
              (old self).answer(naming, topic)
            } else {
              @sheet(naming).signed(answer)
            }
    }
  }

  @entries.push(Entry { answer, owner: if @replaces_supplier() { :newcomer } else { :whoever } })
  if @replaces_supplier() { @renamed_to = none }
}

spec fn in_unit(answer: Answer, unit: Unit) -> Answer {
  :figure(spot, some(figure)) = answer else return answer
  :figure(spot, Figure { ..figure, unit })
}

// Picking a unit isn't entering a number, so the figure keeps its owner.
pub fn Draft.change_unit(edit self, spot: Spot, unit: Unit) {
  claim identical(self, Draft { ..old self, entries: @entries })
  claim every other: Spot { @has_typed(other) == (old self).has_typed(other) }
  claim @answer(@naming(), :figure(spot))
    == in_unit((old self).answer(@naming(), :figure(spot)), unit)

  // Whichever supplier is saved, no number has come, gone or changed.
  claim every naming: Naming {
    every topic: Topic {
      (was, now) = ((old self).answer(naming, topic), @answer(naming, topic))
      now == was or (topic == :figure(spot) and now == in_unit(was, unit))
    }
  }

  shown = @card().figures.get(spot) else return
  answer = Answer.figure(spot, Figure { ..shown, unit })
  source = @entries.find_last_where(entry => {
    @is_for(entry.owner) and entry.answer is :figure(other, _) and other == spot
  })

  proof unit_is_picked(self, spot, shown, unit, source)
  match source {
    some(position) => @entries[position].answer = answer
    // It goes first, so that it covers nothing that was entered for a newcomer.
    none => @entries.insert(0, Entry { answer, owner: :only(unicode.name_key(@original.supplier)) })
  }
}

spec fn is_lent(other: Card, topic: Topic) -> Bool {
  topic == :no_lift or (topic is :figure(spot) and spot.is_on_vehicle() and other.figures.has(spot))
}

// The agent didn't enter these, so they stay with the other card's supplier.
pub fn Draft.copy_figures(edit self, other: Card) {
  claim identical(self, Draft { ..old self, entries: @entries, extra_spots: @extra_spots })

  // The vehicle's figures and the no-lift tick are copied, and only for that card's supplier.
  claim every naming: Naming {
    every topic: Topic {
      @answer(naming, topic)
        == if @sheet(naming).is_of(unicode.name_key(other.supplier)) and is_lent(other, topic) {
          answer_in(other, topic)
        } else {
          (old self).answer(naming, topic)
        }
    }
  }

  owner = Owner.only(unicode.name_key(other.supplier))
  for spot, figure in other.figures {
    invariant every naming: Naming {
      every topic: Topic {
        @answer(naming, topic)
          == if @sheet(naming).is_of(unicode.name_key(other.supplier))
              and topic is :figure(done)
              and is_lent(other, topic)
              and not _rest.has(done) {
                answer_in(other, topic)
              } else {
                (old self).answer(naming, topic)
              }
      }
    }

    if spot.is_on_vehicle() {
      @entries.push(Entry { answer: :figure(spot, figure), owner })
    }
  }

  @entries.push(Entry { answer: :no_lift(other.has_no_lift), owner })
  for spot in other.extra_spots { @add_spot(spot) }
}

// A spot that has no name, or that the card has already, is ignored.
pub fn Draft.add_spot(edit self, spot: ExtraSpot) {
  claim identical(self, Draft { ..old self, extra_spots: @extra_spots })

  trimmed = ExtraSpot { ..spot, label: unicode.trim(spot.label) }
  if not trimmed.label.is_empty() and not @extra_spots.has(trimmed) { @extra_spots.push(trimmed) }
}

pub fn Draft.remove_spot(edit self, spot: ExtraSpot) {
  claim every naming: Naming {
    every topic: Topic {
      @answer(naming, topic)
        == if topic == :figure(:extra(spot)) {
          :figure(:extra(spot), none)
        } else {
          (old self).answer(naming, topic)
        }
    }
  }

  @extra_spots.retain(other => other != spot)
  @entries.push(Entry { answer: :figure(:extra(spot), none), owner: :whoever })
}
