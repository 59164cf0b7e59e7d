// A card while its form is open. Answers belong to the supplier that they came from, and the name
// can change until the card is saved. So a draft keeps them all, and works out which of them
// go with the name that it has now.
import time { Date }
import unicode
import ./card { Card, DayIndex, Nights, Terms, is_same_supplier }
import ./spots { ExtraSpot, Spot }
import ./units { Figure }

// Giving none erases an answer.
pub type Answer =
  | figure(Spot, Figure?)
  | no_lift(Bool)
  | claimed(Text)
  | asked_on(Date?)
  | agreed(Terms?)

// Whose an answer is. What the agent enters goes with whichever supplier she saves, except that
// what she entered for a newcomer never goes back to the supplier that it was to replace.
type Owner = whoever | newcomer | only(supplier: Text)

data Entry { answer: Answer, owner: Owner }

pub type Draft {
  pub readonly original: Card,
  pub title: Text,
  pub supplier: Text,
  pub day: DayIndex,
  pub nights: Nights,
  extra_spots: List<ExtraSpot>,
  entries: List<Entry> = [],
  // The agent vouches for one name, so that her word doesn't pass to the next that she types.
  pub renamed_to: Text? = none,
}

pub fn Draft.new(original: Card) -> Draft {
  Draft {
    original,
    title: original.title,
    supplier: original.supplier,
    day: original.day,
    nights: original.nights,
    extra_spots: original.extra_spots,
  }
}

fn Draft.has_lost_name(self) -> Bool {
  not @original.supplier.is_empty() and not is_same_supplier(@original.supplier, @supplier)
}

pub fn Draft.could_be_renamed(self) -> Bool {
  @has_lost_name() and not unicode.trim(@supplier).is_empty()
}

pub fn Draft.is_renamed(self) -> Bool {
  @could_be_renamed() and @renamed_to is some(name) and is_same_supplier(name, @supplier)
}

// Whether the card had a supplier, and now has another or none.
pub fn Draft.is_swap(self) -> Bool {
  spec name = unicode.name_key(@supplier)
  spec is_vouched_for = @renamed_to is some(vouched) and unicode.name_key(vouched) == name
  claim if @original.supplier.is_empty() or unicode.name_key(@original.supplier) == name {
    not result
  } else {
    result == (unicode.trim(@supplier).is_empty() or not is_vouched_for)
  }

  @has_lost_name() and not @is_renamed()
}

fn Draft.is_for(self, owner: Owner) -> Bool {
  match owner {
    :whoever => true
    :newcomer => @is_swap()
    :only(supplier) => is_same_supplier(supplier, @supplier)
      or (is_same_supplier(supplier, @original.supplier) and not @is_swap())
  }
}

spec fn have_same_answers(a: Card, b: Card) -> Bool {
  identical(a.figures, b.figures)
    and (a.has_no_lift, a.claimed, a.asked_on, a.agreed)
      == (b.has_no_lift, b.claimed, b.asked_on, b.agreed)
}

spec fn has_answer(card: Card, answer: Answer) -> Bool {
  match answer {
    :figure(spot, figure) => card.figures.get(spot) == figure
    :no_lift(has_no_lift) => card.has_no_lift == has_no_lift
    :claimed(words) => card.claimed == words
    :asked_on(date) => card.asked_on == date
    :agreed(terms) => (card.agreed is none) == (terms is none)
  }
}

// The agent entered this answer herself, or took it from a card of the supplier that's now named.
spec fn Draft.was_given(self, answer: Answer) -> Bool {
  any entry in @entries {
    entry.answer == answer and match entry.owner {
      :only(supplier) => unicode.name_key(supplier) == unicode.name_key(@supplier)
      else => true
    }
  }
}

// The card that the form shows, and that Save stores.
pub fn Draft.card(self) -> Card {
  // A new supplier is never credited with another's answer.
  claim if @is_swap() {
    every spot, figure in result.figures { @was_given(:figure(spot, figure)) }
  }

  claim if @is_swap() and result.has_no_lift { @was_given(:no_lift(true)) }
  claim if @is_swap() and result.claimed != "" { @was_given(:claimed(result.claimed)) }
  claim if @is_swap() and result.asked_on is not none { @was_given(:asked_on(result.asked_on)) }
  claim if @is_swap() and result.agreed is some(terms) {
    terms.supplier == result.supplier and any entry in @entries { entry.answer is :agreed(some(_)) }
  }

  // The old supplier loses nothing to a swap that's called off, and gains nothing from it.
  claim if not @is_swap() and @entries.all(entry => entry.owner == :newcomer) {
    have_same_answers(result, @original)
  }

  claim if @entries.last() is some(entry) and @is_for(entry.owner) {
    has_answer(result, entry.answer)
  }

  claim result.id == @original.id and result.kind == @original.kind
  claim result.title == unicode.trim(@title) and result.supplier == unicode.trim(@supplier)
  claim result.day == @day and result.nights == @nights and result.extra_spots == @extra_spots

  blank = Card { id: @original.id, kind: @original.kind, day: @day }
  var card = Card {
    ..if @is_swap() { blank } else { @original },
    title: unicode.trim(@title),
    supplier: unicode.trim(@supplier),
    day: @day,
    nights: @nights,
    extra_spots: @extra_spots,
  }

  for entry in @entries {
    if not @is_for(entry.owner) { continue }
    match entry.answer {
      :figure(spot, figure) => card.record(spot, figure)
      :no_lift(has_no_lift) => card.has_no_lift = has_no_lift
      :claimed(words) => card.claimed = words
      :asked_on(date) => card.asked_on = date
      // She may have ticked it before she had typed the name.
      :agreed(terms) => card.agreed = terms.map(it => Terms { ..it, supplier: card.supplier })
    }
  }

  card
}

pub fn Draft.enter(edit self, answer: Answer) {
  claim has_answer(@card(), answer)

  @entries.push(Entry { answer, owner: if @is_swap() { :newcomer } else { :whoever } })
}

// Picking a unit isn't entering a number, so the figure keeps its owner.
pub fn Draft.change_unit(edit self, spot: Spot, figure: Figure) {
  answer = Answer.figure(spot, figure)
  source = @entries.find_last_where(entry => {
    @is_for(entry.owner) and entry.answer is :figure(other, _) and other == spot
  })

  match source {
    some(position) => @entries[position].answer = answer
    // It goes first, so that it covers nothing that was entered for a newcomer.
    none => @entries.insert(0, Entry { answer, owner: :only(@original.supplier) })
  }
}

// The agent didn't enter these, so they stay with the other card's supplier.
pub fn Draft.copy_figures(edit self, other: Card) {
  owner = Owner.only(other.supplier)
  for spot, figure in other.figures {
    @entries.push(Entry { answer: :figure(spot, figure), owner })
  }

  @entries.push(Entry { answer: :no_lift(other.has_no_lift), owner })
  for spot in other.extra_spots { @add_spot(spot) }
}

// A spot that has no name, or that the card has already, is ignored.
pub fn Draft.add_spot(edit self, spot: ExtraSpot) {
  trimmed = ExtraSpot { ..spot, label: unicode.trim(spot.label) }
  if not trimmed.label.is_empty() and not @extra_spots.has(trimmed) { @extra_spots.push(trimmed) }
}

pub fn Draft.remove_spot(edit self, spot: ExtraSpot) {
  @extra_spots.retain(other => other != spot)
  @entries.push(Entry { answer: :figure(:extra(spot), none), owner: :whoever })
}
