// Spots a figure that was probably typed under the wrong unit, where the slip would make a misfit
// look like a fit. It could still be true, so the page only asks.
import ./traveler { Gauge }
import ./units { Figure }

// A door of 680 cm is more likely one of 680 mm.
pub fn is_oddly_wide(gauge: Gauge, figure: Figure?) -> Bool {
  gauge == :width and figure is some(width) and width.ticks() > Figure.whole(3, :m).ticks()
}

// A chair of 26 cm is more likely one of 26 inches.
pub fn is_oddly_narrow(chair_width: Figure?) -> Bool {
  chair_width is some(width) and width.ticks() < Figure.whole(40, :cm).ticks()
}
