// What's still to be asked, and of whom.
import unicode
import ./card { Card, CardId, Terms }
import ./fit { judge }
import ./part { Finding, Part }
import ./spots { Spot }
import ./units { Figure }

pub type Question = measure(Spot) | alternative(Spot, Figure) | dates | cancel(Terms)

fn question_about(finding: Finding) -> Question? {
  figure = finding.figure else return :measure(finding.spot)
  if finding.verdict is :misfit(_) { :alternative(finding.spot, figure) } else { none }
}

pub fn questions(part: Part) -> List<Question> {
  // A backup with a yes on record is asked just to cancel it. Nobody else is asked to cancel.
  spec is_booked_backup = part.backup_of is not none and part.card.agreed is not none
  claim if is_booked_backup {
    part.card.agreed is some(terms) and result == [:cancel(terms)]
  } else {
    result.all(question => question is not :cancel(_))
  }

  // Every missing figure is asked for, and none that has been given. A backup that's known not to
  // fit isn't worth the trouble.
  spec is_given_up = is_booked_backup or (part.is_backup() and part.has_misfit())
  claim every spot in part.card.spots() {
    result.has(:measure(spot)) == (part.figure(spot) is none and not is_given_up)
  }

  claim if is_given_up and not is_booked_backup { result.is_empty() }

  // Nobody is asked to hold a date for a backup, or for something that's known not to fit.
  claim result.has(:dates) == not (part.is_backup() or part.is_agreed() or part.has_misfit())

  // On a card in use, another way is asked for wherever a figure doesn't fit.
  claim every spot in part.card.spots() {
    if part.figure(spot) is some(figure) {
      result.has(:alternative(spot, figure))
        == (not part.is_backup() and judge(part.traveler, spot.gauge(), figure) is :misfit(_))
    }
  }

  // No figure is quoted unless it counts.
  claim every question in result {
    if question is :alternative(spot, figure) { part.figure(spot) == figure }
  }

  if part.to_cancel() is some(terms) { return [:cancel(terms)] }
  if part.is_backup() and part.has_misfit() { return [] }

  var open = part.findings().filter_map(question_about)
  if not part.is_backup() and not part.is_agreed() and not part.has_misfit() { open.push(:dates) }
  open
}

// Cards that name no supplier may well have different ones, so each is asked about by itself.
pub type Recipient = named(Text) | unnamed(CardId)

fn recipient_of(card: Card) -> Recipient {
  if card.supplier.is_empty() { :unnamed(card.id) } else { :named(unicode.name_key(card.supplier)) }
}

pub proof fn one_recipient_a_supplier(a: Card, b: Card) {
  claim (recipient_of(a) == recipient_of(b)) == share_a_letter(a, b)
}

// One supplier's cards that have open questions.
pub data Inquiry { key recipient: Recipient, supplier: Text, parts: List<Part> }

// Two cards go in one letter if they name the same supplier.
spec fn share_a_letter(a: Card, b: Card) -> Bool {
  if a.supplier == "" or b.supplier == "" { return a.supplier == b.supplier and a.id == b.id }
  unicode.name_key(a.supplier) == unicode.name_key(b.supplier)
}

pub fn inquiries(parts: [Part]) -> List<Inquiry> {
  spec open = parts.filter(part => not questions(part).is_empty())

  // Each card with open questions has a letter, and no supplier has two.
  claim every part in open {
    any inquiry in result { inquiry.recipient == recipient_of(part.card) }
  }

  claim every later in 0..result.size {
    every earlier in 0..later { result[earlier].recipient != result[later].recipient }
  }

  // A letter has all of its supplier's open cards, in order, and no others.
  claim every inquiry in result {
    identical(inquiry.parts, open.filter(part => recipient_of(part.card) == inquiry.recipient))
  }

  claim every inquiry in result { inquiry.parts.first()?.card.supplier == inquiry.supplier }

  var found = Map<Recipient, Inquiry>()
  for at, part in parts.filter(it => not questions(it).is_empty()) {
    invariant every done in open[..at] { found.has(recipient_of(done.card)) }
    invariant every key, inquiry in found {
      inquiry.recipient == key
        and inquiry.parts.first()?.card.supplier == inquiry.supplier
        and identical(inquiry.parts, open[..at].filter(done => recipient_of(done.card) == key))
    }

    recipient = recipient_of(part.card)
    blank = Inquiry { recipient, supplier: part.card.supplier, parts: [] }
    found.get_or_insert(recipient, blank).parts.push(part)
  }

  found.values()
}

pub fn Inquiry.question_count(self) -> Int { @parts.sum(part => questions(part).size) }

pub fn Inquiry.only_cancels(self) -> Bool { @parts.all(part => part.to_cancel() is not none) }
