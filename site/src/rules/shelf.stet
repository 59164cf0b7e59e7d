// All of the agent's trips, one of which is open.
import json { Json }
import ./trip { Trip }

pub data Shelf { open: Trip, others: List<Trip> = [] }

pub Shelf is Json { is_saved = true }

// Opens a trip, and shelves the one that was open.
pub fn Shelf.add(edit self, take trip: Trip) {
  claim @others.size == old @others.size + 1 and identical(@others[0], old @open)

  @others.insert(0, replace(edit @open, trip))
}

pub fn Shelf.go_to(edit self, position: Size) {
  if position < @others.size { @add(@others.remove(position)) }
}

// One trip is always open, so `blank` takes the place of the last.
pub fn Shelf.delete_open(edit self, take blank: Trip) {
  @open = if @others.is_empty() { blank } else { @others.remove(0) }
}
