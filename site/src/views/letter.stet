// Writes a supplier's questions as a message. It gives neither the traveler's name nor their own
// weight, since a supplier needs only the total.
import ../rules/fit { write_need }
import ../rules/part { Part }
import ../rules/questions { Inquiry, Question, questions }
import ../rules/spots { Spot }
import ../rules/traveler { Gauge, Traveler }
import ../rules/trip { Trip }
import ./wording { terms_text }

pub fn subject(inquiry: Inquiry) -> Text {
  if inquiry.only_cancels() { return "Canceling a booking" }
  "Measurements for a guest who uses a wheelchair"
}

pub fn write_letter(trip: Trip, inquiry: Inquiry) -> Text {
  greeting = if inquiry.supplier.is_empty() { "Hello," } else { "Dear {inquiry.supplier}," }
  var lines: List<Text> = [greeting, "", "I'm planning a trip for a client who uses a wheelchair."]
  if not inquiry.only_cancels() {
    for gauge in Gauge.all {
      if state_need(trip.traveler, gauge) is some(line) { lines.push(line) }
    }
  }

  var number = 0
  for part in inquiry.parts {
    lines.push("\n{part.card.title} ({terms_text(part.to_cancel() else part.terms)})")
    for question in questions(part) {
      number += 1
      lines.push("{number}. {ask(question, part)}")
    }
  }

  lines.push("\nThank you.")
  if not trip.details.agent.is_blank() { lines.push(trip.details.agent) }
  lines.join("\n")
}

fn state_need(traveler: Traveler, gauge: Gauge) -> Text? {
  metric = try write_need(traveler, gauge, :metric)
  imperial = try write_need(traveler, gauge, :imperial)
  need = "{metric} ({imperial})"
  match gauge {
    :width => "- Doors and ramps must be at least {need} wide."
    :step => "- No step can be higher than {need}."
    :load => "- Lifts and ramps must carry {need}, for the client and chair together."
  }
}

fn ask(question: Question, part: Part) -> Text {
  match question {
    :measure(spot) => ask_for_figure(spot)
    :alternative(spot, figure) =>
      "You gave {figure.text()} for {spot.subject()}, which won't do. Is there another way?"
    :dates if part.has_lapsed() => "Our plans have changed. Can you confirm it as given here?"
    :dates => "Can you confirm this booking as given here?"
    :cancel(terms) =>
      "Our plans have changed. Can you cancel {part.card.title} for {terms_text(terms)}?"
  }
}

fn ask_for_figure(spot: Spot) -> Text {
  match spot.gauge() {
    :width => "What is the measured clear width of {spot.subject()}?"
    :step => "What is the measured height of {spot.subject()}?"
    :load => "What is the weight limit of {spot.subject()}? If it isn't needed, please say so."
  }
}
