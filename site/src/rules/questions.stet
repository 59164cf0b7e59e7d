// What's still to be asked, and of whom.
import unicode
import ./card { Card, CardId }
import ./part { Finding, Part }
import ./spots { Spot }
import ./units { Figure }

pub type Question = measure(Spot) | alternative(Spot, Figure) | dates

fn question_about(finding: Finding) -> Question? {
  figure = finding.figure else return :measure(finding.spot)
  if finding.verdict is :misfit(_) { :alternative(finding.spot, figure) } else { none }
}

pub fn questions(part: Part) -> List<Question> {
  // Every missing figure is asked for, and none that has been given.
  claim every spot in part.card.spots() {
    result.has(:measure(spot)) == not part.card.figures.has(spot)
  }

  // Nobody is asked to hold a date for something that's known not to fit.
  claim result.has(:dates) == not (part.is_agreed() or part.has_misfit())

  var open = part.findings().filter_map(question_about)
  if not part.is_agreed() and not part.has_misfit() { open.push(:dates) }
  open
}

// Cards that name no supplier may well have different ones, so each is asked about by itself.
pub type Recipient = named(Text) | unnamed(CardId)

fn recipient_of(card: Card) -> Recipient {
  if card.supplier.is_empty() { :unnamed(card.id) } else { :named(unicode.name_key(card.supplier)) }
}

// One supplier's cards that have open questions.
pub data Inquiry { key recipient: Recipient, supplier: Text, parts: List<Part> }

pub fn inquiries(parts: [Part]) -> List<Inquiry> {
  var found = Map<Recipient, Inquiry>()
  for part in parts.filter(it => not questions(it).is_empty()) {
    recipient = recipient_of(part.card)
    blank = Inquiry { recipient, supplier: part.card.supplier, parts: [] }
    found.get_or_insert(recipient, blank).parts.push(part)
  }

  found.values()
}

pub fn Inquiry.question_count(self) -> Int { @parts.sum(part => questions(part).size) }
