// The client and their wheelchair, and what those ask of a door, a step and a lift.
import json { Json }
import ./units { Dimension, Figure }

// What a measurement is held against: the room to pass, a step to climb, or a limit on the load.
pub table Gauge | dimension: Dimension {
  width         | :length
  step          | :length
  load          | :weight
}

// A width or a weight of zero would make everything fit, so only a height can be zero.
pub type Width = Figure where it.unit.dimension == :length and it.amount.parts > 0
pub type Weight = Figure where it.unit.dimension == :weight and it.amount.parts > 0
pub type Height = Figure where it.unit.dimension == :length

// Each figure is none until the agent has learned it.
pub data Traveler is Json {
  name: Text = "",
  chair_name: Text = "",
  chair_width: Width? = none,
  // The room that's wanted for hands and steering, counting both sides.
  clearance: Width? = none,
  step_tolerance: Height? = none,
  chair_weight: Weight? = none,
  body_weight: Weight? = none,
}

// Returns the narrowest opening, the highest step or the lowest limit that will do, in ticks.
pub fn Traveler.need(self, gauge: Gauge) -> Int? {
  match gauge {
    :width => (try @chair_width).ticks() + (try @clearance).ticks()
    :step => (try @step_tolerance).ticks()
    :load => (try @chair_weight).ticks() + (try @body_weight).ticks()
  }
}

pub fn Traveler.is_complete(self) -> Bool { Gauge.all.all(gauge => @need(gauge) is not none) }
