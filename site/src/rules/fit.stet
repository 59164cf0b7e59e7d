// Whether one measurement suits the traveler, and how to show it without flattering it.
import ./traveler { Gauge, Traveler }
import ./units { Figure, Rounding, System, Unit, ticks_meant, to_marks, usual_unit, write_marks }

// The amounts are in ticks.
pub type Verdict = fits(spare: Int) | misfit(shortfall: Int) | unknown

pub fn judge(traveler: Traveler, gauge: Gauge, figure: Figure?) -> Verdict {
  claim (result is :fits(_)) == suits(traveler, gauge, figure)
  claim if figure is none or traveler.need(gauge) is none { result == :unknown }
  claim if figure?.unit.dimension == gauge.dimension and traveler.need(gauge) is not none {
    result != :unknown
  }

  // The margin is the whole distance between the figure and the need.
  claim if figure is some(measured) and traveler.need(gauge) is some(need) {
    match result {
      :fits(spare) => spare == (measured.ticks() - need).abs()
      :misfit(shortfall) => shortfall == (measured.ticks() - need).abs()
      :unknown => true
    }
  }

  measured = figure else return :unknown
  need = traveler.need(gauge) else return :unknown
  if measured.unit.dimension != gauge.dimension { return :unknown }

  spare = if gauge == :step { need - measured.ticks() } else { measured.ticks() - need }
  if spare >= 0 { :fits(spare) } else { :misfit(-spare) }
}

// What it means to fit, said from the recorded figures and without `Traveler.need`.
pub spec fn suits(traveler: Traveler, gauge: Gauge, figure: Figure?) -> Bool {
  measured = figure else return false
  match gauge {
    :width => {
      chair = traveler.chair_width else return false
      clearance = traveler.clearance else return false
      measured.unit.dimension == :length and chair.ticks() + clearance.ticks() <= measured.ticks()
    }
    :step => {
      tolerance = traveler.step_tolerance else return false
      measured.unit.dimension == :length and measured.ticks() <= tolerance.ticks()
    }
    :load => {
      chair = traveler.chair_weight else return false
      body = traveler.body_weight else return false
      measured.unit.dimension == :weight and chair.ticks() + body.ticks() <= measured.ticks()
    }
  }
}

// Nobody is sent to a door that their chair would scrape.
pub proof fn never_wedged(traveler: Traveler, door: Figure) {
  claim if judge(traveler, :width, door) is :fits(_) {
    traveler.chair_width is some(chair) and chair.ticks() < door.ticks()
  }
}

// A door or a limit is never shown as more than it is, nor a step as less.
fn measured_rounding(gauge: Gauge) -> Rounding {
  if gauge == :step { :up } else { :down }
}

// The traveler is never shown as narrower, lighter or better at steps than they are.
fn own_rounding(gauge: Gauge) -> Rounding {
  if gauge == :step { :down } else { :up }
}

// The text is in this unit, and gives the nearest round number on that side of the true size.
spec fn is_rounded(text: [u8], ticks: Int, unit: Unit, rounding: Rounding) -> Bool {
  shown = ticks_meant(text, unit) else return false
  error = if rounding == :down { ticks - shown } else { shown - ticks }
  shown % precision(unit) == 0 and 0 <= error < precision(unit)
}

// The text says exactly this figure, in its own unit.
spec fn is_as_typed(text: [u8], figure: Figure) -> Bool {
  ticks_meant(text, figure.unit) == figure.ticks()
}

// A quarter of an inch, a tenth of a centimeter, or a whole pound or kilogram, in ticks.
spec fn precision(unit: Unit) -> Int {
  one = 10_000 * unit.ticks
  if unit == :inch { one / 4 } else if unit == :cm { one / 10 } else { one }
}

// The text is this figure in the agent's units, and is rounded only if it had to be converted.
spec fn is_written(text: [u8], figure: Figure, system: System, rounding: Rounding) -> Bool {
  shown_in = usual_unit(system, figure.unit.dimension)
  if figure.unit == shown_in { return is_as_typed(text, figure) }
  is_rounded(text, figure.ticks(), shown_in, rounding)
}

fn write_figure(figure: Figure, system: System, rounding: Rounding) -> Text {
  unit = usual_unit(system, figure.unit.dimension)
  if figure.unit == unit { figure.text() } else { write_rounded(figure.ticks(), unit, rounding) }
}

fn write_rounded(ticks: Int, unit: Unit, rounding: Rounding) -> Text {
  write_marks(to_marks(ticks, unit, rounding), unit)
}

// Writes a figure that a supplier gave.
pub fn write_measured(figure: Figure, gauge: Gauge, system: System) -> Text {
  claim is_written(result, figure, system, if gauge == :step { :up } else { :down })

  write_figure(figure, system, measured_rounding(gauge))
}

// Writes one of the traveler's own figures.
pub fn write_own(figure: Figure, gauge: Gauge, system: System) -> Text {
  claim is_written(result, figure, system, if gauge == :step { :down } else { :up })

  write_figure(figure, system, own_rounding(gauge))
}

// A width or a load is a sum, so it's always rounded. A step's need is the tolerance itself.
pub fn write_need(traveler: Traveler, gauge: Gauge, system: System) -> Text? {
  spec shown_in = usual_unit(system, gauge.dimension)
  claim (result is none) == (traveler.need(gauge) is none)
  claim if result is some(text) and traveler.need(gauge) is some(ticks) {
    if gauge == :step
        and traveler.step_tolerance is some(tolerance)
        and tolerance.unit == shown_in {
      is_as_typed(text, tolerance)
    } else {
      is_rounded(text, ticks, shown_in, if gauge == :step { :down } else { :up })
    }
  }

  if gauge == :step { return write_own(try traveler.step_tolerance, gauge, system) }
  write_rounded(try traveler.need(gauge), usual_unit(system, gauge.dimension), own_rounding(gauge))
}

// Someone who compares a figure with the need by eye, in the very words that the page shows, is
// never led to think that a misfit fits.
pub proof fn misfit_never_reads_as_fit(
  traveler: Traveler,
  gauge: Gauge,
  figure: Figure,
  system: System,
) {
  claim if judge(traveler, gauge, figure) is :misfit(_) {
    unit = usual_unit(system, gauge.dimension)
    ticks_meant(write_measured(figure, gauge, system), unit) is some(shown)
      and write_need(traveler, gauge, system) is some(need)
      and ticks_meant(need, unit) is some(wanted)
      and if gauge == :step { shown > wanted } else { shown < wanted }
  }
}

table fault(gauge: Gauge) -> Str {
  :width => "too narrow"
  :step  => "too high"
  :load  => "over the limit"
}

// Room to spare is rounded down, and a shortfall is rounded up.
pub fn Verdict.text(self, gauge: Gauge, system: System) -> Text {
  spec shown_in = usual_unit(system, gauge.dimension)
  claim match self {
    :fits(spare) => result.bytes.strip_suffix(" to spare") is some(size)
      and is_rounded(size, spare, shown_in, :down)
    :misfit(shortfall) => result.bytes.strip_suffix(" " + fault(gauge).bytes) is some(size)
      and is_rounded(size, shortfall, shown_in, :up)
    :unknown => result == "not known"
  }

  unit = usual_unit(system, gauge.dimension)
  match self {
    :fits(spare) => "{write_rounded(spare, unit, :down)} to spare"
    :misfit(shortfall) => "{write_rounded(shortfall, unit, :up)} {fault(gauge)}"
    :unknown => "not known"
  }
}
