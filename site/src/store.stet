// What the browser keeps. Other files can change it only through the functions here.
import storage
import ./rules/day { days_of }
import ./rules/units { System }
import ./sample { sample_trip }

live saved = storage.slot("trip", sample_trip())
live saved_system = storage.slot("units", System.metric)

pub live trip = @saved.value
pub live days = days_of(@trip)
pub live system = @saved_system.value

pub fn set_system(system: System) { @saved_system.set(system) }
