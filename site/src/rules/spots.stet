// The places that have to be measured for each kind of card, and how to ask about them.
import ./traveler { Gauge }

pub table Kind | label: Str {
  transfer     | "Transfer"
  room         | "Room"
  outing       | "Outing"
}

pub table UsualSpot | label: Str               | gauge: Gauge | subject: Str {
  gate              | "Narrowest door or gate" | :width       | "the narrowest door, gate or aisle on the way"
  curb              | "Highest step or curb"   | :step        | "the highest step or curb that has no ramp"
  ramp_width        | "Ramp or lift width"     | :width       | "the boarding ramp or lift"
  ramp_limit        | "Ramp or lift limit"     | :load        | "the boarding ramp or lift"
  entrance          | "Entrance"               | :width       | "the entrance"
  passage           | "Narrowest passage"      | :width       | "the narrowest door or passage inside"
  room_door         | "Room door"              | :width       | "the room's door"
  bathroom_door     | "Bathroom door"          | :width       | "the bathroom door"
  highest_step      | "Highest step"           | :step        | "the highest step or sill that has no ramp"
  shower_lip        | "Shower lip"             | :step        | "the lip of the shower"
  lift_door         | "Lift door"              | :width       | "the lift's door"
  lift_limit        | "Lift limit"             | :load        | "the lift"
}

table spots_on_the_level(kind: Kind) -> List<UsualSpot> {
  :transfer => [:gate, :curb]
  :room     => [:entrance, :room_door, :bathroom_door, :highest_step, :shower_lip]
  :outing   => [:entrance, :passage, :highest_step]
}

// These describe a transfer's vehicle, and any other spot on it describes the route. The page can't
// tell that one of the agent's own doesn't.
pub const vehicle_spots: List<UsualSpot> = [:ramp_width, :ramp_limit]

table spots_of_a_lift(kind: Kind) -> List<UsualSpot> {
  :transfer        => vehicle_spots
  :room or :outing => [:lift_door, :lift_limit]
}

// The agent can add spots of her own to a card, but can't take the usual ones away.
pub data ExtraSpot { label: Text, gauge: Gauge }
pub type Spot = usual(UsualSpot) | extra(ExtraSpot)

pub fn usual_spots(kind: Kind, has_no_lift: Bool) -> List<Spot> {
  var spots = spots_on_the_level(kind)
  if not has_no_lift { spots.append(spots_of_a_lift(kind)) }
  spots.map(spot => Spot.usual(spot))
}

pub fn Spot.label(self) -> Text {
  match self {
    :usual(spot) => spot.label
    :extra(spot) => spot.label
  }
}

pub fn Spot.gauge(self) -> Gauge {
  match self {
    :usual(spot) => spot.gauge
    :extra(spot) => spot.gauge
  }
}

pub fn Spot.is_on_vehicle(self) -> Bool {
  claim result == (self is :usual(:ramp_width) | :usual(:ramp_limit))

  self is :usual(spot) and vehicle_spots.has(spot)
}

// What the spot is called in the middle of a question.
pub fn Spot.subject(self) -> Text {
  match self {
    :usual(spot) => spot.subject
    :extra(spot) => "“{spot.label}”"
  }
}
