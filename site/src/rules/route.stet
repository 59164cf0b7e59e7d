// Where a transfer goes. A route has no names or dates in it, since those can change while the
// street stays the same.
import json { Json }
import unicode
import ./card { CardId }

// Says which of a card's suppliers it has now, by a number that outlasts a renaming. `left_as` has
// the name that each number went by when it was last replaced, or a blank once another number has
// left under that name.
pub data SupplierNumbering { number: Size = 0, left_as: List<Text> = [] }
  where number <= left_as.size

// The numbering after one supplier has replaced another. One who comes back gets the number that
// they last had.
pub fn SupplierNumbering.replaced(self, leaving: Str, coming: Str) -> SupplierNumbering {
  spec left = unicode.name_key(leaving)
  spec key = unicode.name_key(coming)
  claim left == key or result.number != @number
  claim result.left_as.get(@number) == left
  claim result.left_as.size == max(@left_as.size, @number + 1)
  claim every i, name in @left_as {
    i == @number or result.left_as.get(i) == if name == left { "" } else { name }
  }

  claim if key != "" and result.left_as.has(key) {
    result.left_as.get(result.number) == key
  } else {
    result.number == result.left_as.size
  }

  (old_name, new_name) = (unicode.name_key(leaving), unicode.name_key(coming))
  var left_as: List<Text> = @left_as.map(name => if name == old_name { "" } else { name })
  if @number == left_as.size { left_as.push("") }
  left_as[@number] = old_name

  // An older trip can have a name twice, and then the later is likelier to be the last they had.
  number = left_as.find_last_where(name => name != "" and name == new_name) else left_as.size
  SupplierNumbering { number, left_as }
}

// A stop, and which of its suppliers it has.
pub data Waypoint { id: CardId, supplier_number: Size }

pub Waypoint is Json { supplier_number as "venue" }

// The stops on each side of a transfer. A place has neither.
pub data Route { from: Waypoint? = none, to: Waypoint? = none }
