// What the browser keeps. Other files can change it only through the functions here.
import storage
import ./rules/card { Card, CardId }
import ./rules/day { days_of }
import ./rules/traveler { Traveler }
import ./rules/trip { Trip }
import ./rules/units { System }
import ./sample { sample_trip }

live saved = storage.slot("trip", sample_trip())
live saved_system = storage.slot("units", System.metric)

pub live trip = @saved.value
pub live days = days_of(@trip)
pub live confirmed_days = @days.count(day => day.is_confirmed())
pub live system = @saved_system.value

pub fn set_system(system: System) { @saved_system.set(system) }

fn change_trip(make_change: pure fn(edit Trip)) { @saved.change(it => make_change(edit it)) }

pub fn set_traveler(traveler: Traveler) { change_trip(it => it.traveler = traveler) }

pub fn put_card(card: Card, before: CardId? = none) {
  change_trip(it => it.put(card, before: before))
}
