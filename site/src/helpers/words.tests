// The page's own words, which are the same on any trip.

// These are labels in a card's form.
pub const gate = "Narrowest door or gate"
pub const curb = "Highest step or curb"
pub const no_lift = "They say that no lift is needed"
pub const no_ramp = "They say that no ramp or lift is needed"
pub const renamed = "It's the same supplier, renamed"
pub const correct_too = "It's the same vehicle, so correct these too"

// These are what `status` reads on a card whose yes has lapsed, and on a ride with a new route.
pub const lapsed = "Measured, The plan changed, so confirm it again"
pub const unmeasured = "Asked, Narrowest door or gate: not measured"
