// Short ways to write the values that tests need.
import ./amount { Amount }
import ./units { Figure, Unit }

// Reads a figure such as "31 7/8 in".
pub fn figure(text: Str) -> Figure {
  (number, symbol) = text.cut_last(' ')
  Figure {
    amount: Amount.read(number) else panic("not an amount"),
    unit: Unit.all.first_where(unit => unit.symbol() == symbol) else panic("not a unit"),
  }
}
