// Where a transfer goes. A route has no names or dates in it, since those can change while the
// street stays the same.
import unicode
import ./card { CardId }

// Says which of a card's suppliers it has now, by a number that outlasts a renaming. `left_as` has
// the name that each number went by when it was last replaced.
pub data Venue { number: Size = 0, left_as: List<Text> = [] } where number <= left_as.size

// The venue after one supplier has replaced another. One who comes back gets their old number.
pub fn Venue.replaced(self, leaving: Str, coming: Str) -> Venue {
  spec key = unicode.name_key(coming)
  claim unicode.name_key(leaving) == key or result.number != @number
  claim result.left_as.get(@number) == unicode.name_key(leaving)
  claim every i, name in @left_as { i == @number or result.left_as.get(i) == name }
  claim if result.left_as.has(key) {
    result.left_as.get(result.number) == key
  } else {
    result.number == result.left_as.size
  }

  var left_as = @left_as
  if @number == left_as.size { left_as.push("") }
  left_as[@number] = unicode.name_key(leaving)
  Venue { number: left_as.find(unicode.name_key(coming)) else left_as.size, left_as }
}

pub data Waypoint { id: CardId, venue: Size }

// The stops on each side of a transfer. A place has neither.
pub data Route { from: Waypoint? = none, to: Waypoint? = none }
