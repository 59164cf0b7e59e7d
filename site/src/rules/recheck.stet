// What a different chair would do to a trip.
import ./day { days_of }
import ./part { Part }
import ./traveler { Traveler }
import ./trip { Trip }
import ./weakest { weakest_in_part }

pub data Recheck { changed_parts: List<Part>, confirmed_days: Int }

pub fn recheck(trip: Trip, traveler: Traveler) -> Recheck {
  var tried = copy trip
  tried.traveler = traveler
  Recheck {
    changed_parts: tried.parts().filter(part => not stand_alike(part, trip.part(part.card))),
    confirmed_days: days_of(tried).count(day => day.is_confirmed()),
  }
}

fn stand_alike(a: Part, b: Part) -> Bool {
  weakest_in_part(a).severity() == weakest_in_part(b).severity()
}
