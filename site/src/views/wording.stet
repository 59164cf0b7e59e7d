// The page's words for what the rules have found.
import icons
import locale
import time { Date }
import ../rules/card { End, Terms }
import ../rules/fit { write_measured, write_need }
import ../rules/part { Finding, Part }
import ../rules/save { Role }
import ../rules/spots { Kind }
import ../rules/traveler { Gauge, Traveler }
import ../rules/units { System }
import ../rules/weakest { Risk, Severity }

pub table kind_icon(kind: Kind) -> icons.Drawing {
  :transfer => icons.bus_front
  :room     => icons.bed_double
  :outing   => icons.ticket
}

// This names the class that gives an element its color.
pub table tone(severity: Severity?) -> Literal {
  some(:sound)      => "tone-good"
  some(:misfit)     => "tone-bad"
  some(:not_agreed) => "tone-near"
  _                 => "tone-open"
}

pub table day_status(severity: Severity?) -> Str {
  some(:sound)      => "Confirmed"
  some(:misfit)     => "Doesn't fit"
  some(:gap)        => "Has a gap"
  some(:unknown)    => "Needs answers"
  some(:not_agreed) => "Needs dates"
  none              => "Nothing planned"
}

// Writes a date as "Mon, May 10".
pub fn short_date(date: Date) -> Text {
  "{locale.date(date, :short_weekday)}, {locale.date(date, :month_and_day)}"
}

// A backup may have the same title as its card, so this tells them apart. It's not for a letter.
pub fn full_title(part: Part) -> Text {
  if not part.is_backup() { return part.card.title }
  if part.card.supplier.is_empty() { return "{part.card.title} (backup)" }
  "{part.card.title} (backup from {part.card.supplier})"
}

// The heading of the form for a new card or backup.
pub fn new_title(kind: Kind, role: Role) -> Text {
  match role {
    :in_use(_) => "New {kind.name}"
    :backup_of(in_use) => "New backup for {in_use.card.title}"
  }
}

pub fn verdict_text(finding: Finding, system: System) -> Text {
  if finding.figure is none { return "not measured" }
  if finding.verdict == :unknown { return "needs the traveler's figures" }
  finding.verdict.text(finding.spot.gauge(), system)
}

// The figure in the agent's units, followed by the supplier's own if that's different.
pub fn figure_text(finding: Finding, system: System) -> Text {
  figure = finding.figure else return "Unknown"
  shown = write_measured(figure, finding.spot.gauge(), system)
  if shown == figure.text() { shown } else { "{shown} ({figure.text()})" }
}

pub fn need_text(traveler: Traveler, gauge: Gauge, system: System) -> Text {
  need = write_need(traveler, gauge, system) else return "Not recorded"
  bound = if gauge == :step { "or less" } else { "or more" }
  "{need} {bound}"
}

pub fn headline(risk: Risk, system: System) -> Text {
  match risk {
    :measurement(_, finding) => "{finding.spot.label()}: {verdict_text(finding, system)}"
    :no_transfer(from, to) if from.shares_a_night_with(to) => "Two rooms share a night"
    :no_transfer(_, _) => "No transfer is planned"
    :no_room => "No room for the night"
    :not_agreed(part) if part.has_lapsed() => "The plan changed, so confirm it again"
    :not_agreed(_) => "It fits, but the date isn't confirmed"
  }
}

fn end_text(end: End) -> Text {
  if end.supplier.is_empty() or end.supplier == end.name { return end.name }
  "{end.name} ({end.supplier})"
}

// Writes "May 10, 2027 to May 13, 2027" for a room, or "May 11, 2027, from A to B" for a transfer.
pub fn terms_text(terms: Terms) -> Text {
  var dates = locale.date(terms.first_date, :long)
  if terms.last_date != terms.first_date { dates.add(" to {locale.date(terms.last_date, :long)}") }

  var route = ""
  if terms.from is some(end) { route.add(" from {end_text(end)}") }
  if terms.to is some(end) { route.add(" to {end_text(end)}") }
  if route.is_empty() { dates } else { "{dates},{route}" }
}
