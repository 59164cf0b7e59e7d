// Lengths and weights. They're compared in ticks, which are so small that every amount of every
// unit is a whole number of them. So a comparison never rounds, and only what's shown does.
import json { Json }
import ./amount { Amount, parts_in_one, parts_meant, point_is_read, quarter_sign }

pub type Dimension = length | weight

// `ticks` is the size of a ten-thousandth of the unit. By definition, an inch is 25.4 mm, a pound
// is 0.45359237 kg and a stone is 14 pounds.
pub table Unit | dimension: Dimension | ticks: Int {
  mm           | :length              | 10
  cm           | :length              | 100
  m            | :length              | 10_000
  inch         | :length              | 254
  kg           | :weight              | 100_000_000
  lb           | :weight              | 45_359_237
  st           | :weight              | 635_029_318
}

claim Unit.cm.ticks == 10 * Unit.mm.ticks and Unit.m.ticks == 100 * Unit.cm.ticks
claim 10 * Unit.inch.ticks == 254 * Unit.mm.ticks
claim 100_000_000 * Unit.lb.ticks == 45_359_237 * Unit.kg.ticks
claim Unit.st.ticks == 14 * Unit.lb.ticks

pub fn Unit.symbol(self) -> Str {
  if self == :inch { "in" } else { @name }
}

pub type System = metric | imperial
pub System is Json

pub table usual_unit(system: System, dimension: Dimension) -> Unit {
  :metric   | :length => :cm
  :metric   | :weight => :kg
  :imperial | :length => :inch
  :imperial | :weight => :lb
}

// A measurement, in the unit that it was given in.
pub data Figure is Json { amount: Amount, unit: Unit }

pub fn Figure.whole(amount: u16, unit: Unit) -> Figure {
  Figure { amount: Amount { parts: Int(amount) * parts_in_one }, unit }
}

pub fn Figure.ticks(self) -> Int {
  // The amount can be had back exactly, so nothing was rounded away.
  claim result % @unit.ticks == 0 and result / @unit.ticks == @amount.parts

  @amount.parts * @unit.ticks
}

// The size that a person reads in a text such as "81.5 cm". It's none for a text in another unit.
pub spec fn ticks_meant(text: [u8], unit: Unit) -> Int? {
  opaque
  number = try text.strip_suffix(" " + unit.symbol().bytes)
  (try parts_meant(number)) * unit.ticks
}

pub fn Figure.text(self) -> Text {
  claim ticks_meant(result, @unit) == @amount.parts * @unit.ticks

  "{@amount} {@unit.symbol()}"
}

pub type Rounding = down | up

// What the page works out is rounded to the marks of a tape measure or a scale.
table marks_in_one(unit: Unit) -> Int {
  :inch             => 4
  :mm or :cm or :m  => 10
  :kg or :lb or :st => 1
}

fn Unit.mark(self) -> Int { @ticks * parts_in_one / marks_in_one(self) }

// Converts to a unit's marks. There's no "nearest", so each caller has to pick the safe side.
pub fn to_marks(ticks: Int, unit: Unit, rounding: Rounding) -> Int {
  claim if rounding == :down { result * unit.mark() <= ticks < (result + 1) * unit.mark() }
  claim if rounding == :up { (result - 1) * unit.mark() < ticks <= result * unit.mark() }

  match rounding {
    :down => ticks.floor_div(unit.mark())
    :up => ticks.ceil_div(unit.mark())
  }
}

// Writes 815 marks as "81.5 cm", "203¾ in" or "815 kg".
pub fn write_marks(marks: Int, unit: Unit) -> Text {
  require marks >= 0
  claim ticks_meant(result, unit) == marks * unit.mark()

  proof point_is_read(marks, "", marks * parts_in_one)
  number = match marks_in_one(unit) {
    4 => write_quarters(marks)
    10 => write_tenths(marks)
    else => "{marks}"
  }

  "{number} {unit.symbol()}"
}

fn write_tenths(tenths: Int) -> Text {
  require tenths >= 0
  claim parts_meant(result) == tenths * parts_in_one / 10

  proof point_is_read(
    tenths / 10,
    if tenths % 10 == 0 { "" } else { signed_decimal(tenths % 10) },
    tenths * 1000,
  )
  decimal = if tenths % 10 == 0 { "" } else { ".{tenths % 10}" }
  "{tenths / 10}{decimal}"
}

fn write_quarters(quarters: Int) -> Text {
  require quarters >= 0
  claim parts_meant(result) == quarters * parts_in_one / 4

  sign = quarter_sign(quarters % 4)
  if 0 < quarters < 4 { sign } else { "{quarters / 4}{sign}" }
}
