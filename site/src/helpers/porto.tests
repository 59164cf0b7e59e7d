// The names in the sample trip to Porto, and the two backups that many tests give it.
import test_tabs { BrowserTab }
import ./steps { add_backup, use_backup }

pub const hotel = "Hotel das Camélias"
pub const cruise = "Six bridges cruise"

pub const vans = [
  "Van from the airport",
  "Van to the quay",
  "Van to the museum",
  "Van to the airport",
]

pub const sample_verdicts: List<Text> = ["Confirmed", "Doesn't fit", "Has a gap", "Needs dates"]

// The page's name for the backup that `add_douro` adds.
pub const douro = "River cruise (backup from Douro Boats)"

pub const douro_figures: List<(Str, Str)> = [
  ("Entrance", "90"), ("Narrowest passage", "85"), ("Highest step", "2"), ("Lift door", "80"),
  ("Lift limit", "300"),
]

pub fn add_douro(tab: BrowserTab, figures: [(Str, Str)] = douro_figures) {
  add_backup(tab, cruise, "River cruise", "Douro Boats", figures)
}

// The page's name for Garden room after `use_sea_room`.
pub const garden = "Garden room (backup from Hotel das Camélias)"

// Gives Garden room a backup that fits, and switches to it.
pub fn use_sea_room(tab: BrowserTab) {
  add_backup(tab, "Garden room", "Sea room", "Hotel Miramar", [
    ("Entrance", "90"), ("Room door", "90"), ("Bathroom door", "90"), ("Highest step", "0"),
    ("Shower lip", "0"), ("Lift door", "90"), ("Lift limit", "400"),
  ])
  use_backup(tab, "Sea room (backup from Hotel Miramar)")
}
