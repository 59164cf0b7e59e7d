// Finds the one thing that's most likely to spoil a day.
import ./card { Card }
import ./day { Day, Link }
import ./fit { judge, suits }
import ./part { Finding, Part }
import ./spots { ExtraSpot }
import ./trip { Trip }

pub type Risk =
  | measurement(part: Part, finding: Finding)
  | no_transfer(from: Card, to: Card)
  | no_room
  | not_agreed(part: Part)

// From the worst to the best.
pub type Severity = misfit | gap | unknown | not_agreed | sound

pub fn Risk.severity(self) -> Severity {
  match self {
    :measurement(_, finding) => match finding.verdict {
      :misfit(_) => :misfit
      :unknown => :unknown
      :fits(_) => :sound
    }
    :no_transfer(_, _) | :no_room => :gap
    :not_agreed(_) => :not_agreed
  }
}

const million = 1_000_000

// The margin, in millionths of the larger figure, so that a door can be ranked against a lift.
fn Risk.ease(self) -> i128 {
  :measurement(part, finding) = self else return 0
  measured = finding.figure?.ticks() else return 0
  need = part.traveler.need(finding.spot.gauge()) else return 0
  larger = max(measured, need)

  // A level floor is no risk, even to a chair that can take no step at all.
  if larger == 0 { return million }
  match finding.verdict {
    :fits(spare) => i128(spare) * million / larger
    :misfit(shortfall) => -i128(shortfall) * million / larger
    :unknown => 0
  }
}

spec fn are_sound(risks: [Risk]) -> Bool { risks.all(risk => risk.severity() == :sound) }

spec fn has_misfit(risks: [Risk]) -> Bool { risks.any(risk => risk.severity() == :misfit) }

spec fn has_any(risks: [Risk], severity: Severity) -> Bool {
  risks.any(risk => risk.severity() == severity)
}

fn measurements(part: Part) -> List<Risk> {
  part.findings().map(finding => Risk.measurement(part, finding))
}

fn risks_in_part(part: Part) -> List<Risk> {
  claim not has_any(result, :gap)
  claim part.fits() or has_any(result, :misfit) or has_any(result, :unknown)
  claim are_sound(result) == (part.stage() == :confirmed)
  claim has_misfit(result) == part.has_misfit()

  var risks = measurements(part)
  if not part.is_agreed() { risks.push(:not_agreed(part)) }
  risks
}

fn risks_in_link(link: Link) -> List<Risk> {
  claim has_any(result, :gap) == (link.stranded_at is not none)
  claim link.part.fits() or has_any(result, :misfit) or has_any(result, :unknown)
  claim are_sound(result) == (link.stranded_at is none and link.part.stage() == :confirmed)
  claim has_misfit(result) == link.part.has_misfit()

  var risks = risks_in_part(link.part)
  if link.stranded_at is some(from) { risks.push(:no_transfer(from, link.part.card)) }
  risks
}

// Of two equal risks, this picks the one that the traveler meets first.
fn worst(risks: [Risk]) -> Risk? {
  claim (result is none) == risks.is_empty()
  claim if result is some(found) {
    any risk in risks { identical(risk, found) }
  }

  claim if result is some(found) {
    every risk in risks {
      (Int(found.severity()), found.ease()) <= (Int(risk.severity()), risk.ease())
    }
  }

  risks.min_by(risk => (Int(risk.severity()), risk.ease()))
}

// A backup has no date to confirm, so its weakest point is always a measurement.
pub fn weakest_in_part(part: Part) -> Risk {
  claim (result.severity() == :sound)
    == if part.is_backup() { part.fits() } else { part.stage() == :confirmed }

  claim (result.severity() == :misfit) == part.has_misfit()

  risks = if part.is_backup() { measurements(part) } else { risks_in_part(part) }
  worst(risks) else panic("every card has something to measure")
}

// This is none for a last day that has nothing planned.
pub fn weakest_in_day(day: Day) -> Risk? {
  // The page never shows a comfortable margin while something is still open.
  claim (result?.severity() == :sound) == day.is_confirmed()

  // Nor does a missing answer hide something that's known not to fit.
  claim (result?.severity() == :misfit) == any link in day.links { link.part.has_misfit() }

  // Short of a misfit, a missing transfer or room comes before any missing answer.
  claim if result?.severity() != :misfit {
    (result?.severity() == :gap)
      == (day.lacks_room or any link in day.links { link.stranded_at is not none })
  }

  // A day is said to need only its dates when every measurement fits.
  claim if result?.severity() == :not_agreed {
    every link in day.links { link.part.fits() }
  }

  var risks = day.links.flat_map(risks_in_link)
  if day.lacks_room { risks.push(:no_room) }
  worst(risks)
}

spec fn fails_at(part: Part, spot: ExtraSpot) -> Bool {
  judge(part.traveler, spot.gauge, part.figure(:extra(spot))) is :misfit(_)
}

// If this risk is a card's misfit, returns the best of that card's backups that fit everywhere. One
// that lacks an own spot where the card fails is passed over, since nobody has measured it there.
pub fn backup_to_offer(trip: Trip, risk: Risk) -> Part? {
  claim if risk.severity() != :misfit { result is none }
  claim if risk is :measurement(part, _) and risk.severity() == :misfit {
    identical(result, roomiest(trip.backups_of(part).filter(it => has_failed_spots(it, part))))
  }

  // The page never offers a way out that's unmeasured or too tight, or that's another card's.
  claim if result is some(offered) {
    offered.fits() and risk is :measurement(part, _) and offered.backup_of == part.card.id
  }

  // Nor one that may have the very fault that the agent found on the card.
  claim if result is some(offered) and risk is :measurement(part, _) {
    every spot in part.card.extra_spots {
      not fails_at(part, spot) or suits(part.traveler, spot.gauge, offered.figure(:extra(spot)))
    }
  }

  :measurement(part, finding) = risk else return none
  if finding.verdict is not :misfit(_) { return none }
  best = try roomiest(trip.backups_of(part).filter(it => has_failed_spots(it, part)))
  prove has_failed_spots(best, part) and best.traveler == part.traveler
  prove every spot in best.card.extra_spots { best.card.spots().has(:extra(spot)) }
  prove every spot in best.card.extra_spots {
    suits(best.traveler, spot.gauge, best.figure(:extra(spot)))
  }

  best
}

fn has_failed_spots(backup: Part, in_use: Part) -> Bool {
  claim result == every spot in in_use.card.extra_spots {
    not fails_at(in_use, spot) or backup.card.extra_spots.has(spot)
  }

  in_use.card.extra_spots.all(spot => {
    backup.card.extra_spots.has(spot) or in_use.finding(:extra(spot)).verdict is not :misfit(_)
  })
}

fn tightest_fit(part: Part) -> i128 { weakest_in_part(part).ease() }

// Of those that fit, the one whose tightest fit has most to spare, and on a tie the first.
fn roomiest(parts: [Part]) -> Part? {
  spec fitting = parts.filter(part => part.fits())
  claim (result is none) == fitting.is_empty()
  claim if result is some(best) {
    any i, part in fitting {
      identical(part, best)
        and fitting.all(other => tightest_fit(other) <= tightest_fit(best))
        and fitting[..i].all(other => tightest_fit(other) < tightest_fit(best))
    }
  }

  parts.filter(part => part.fits()).max_by(tightest_fit)
}
