// What the browser keeps. Other files can change it only through the functions here.
import locale
import storage
import time { Date }
import extra/undo
import ./editor
import ./rules/card { Card, CardId, DayIndex }
import ./rules/day { days_of }
import ./rules/questions
import ./rules/traveler { Traveler }
import ./rules/trip { Trip }
import ./rules/units { System }
import ./sample { sample_trip }

live saved = storage.slot("trip", sample_trip(), on.outside_change: follow_other_tab())
live saved_system = storage.slot("units", System.metric)
var history = undo.History<Trip>.new(max_steps: 100)

pub live trip = @saved.value
pub live parts = @trip.parts()
pub live inquiries = questions.inquiries(@parts)
pub live days = days_of(@trip)
pub live confirmed_days = @days.count(day => day.is_confirmed())
pub live system = @saved_system.value
pub live can_undo = @history.can_undo()
pub live can_redo = @history.can_redo()

pub fn set_system(system: System) { @saved_system.set(system) }

// An old step or an old draft would erase what the other tab has just done.
fn follow_other_tab() {
  @history.clear()
  editor.interrupt()
}

fn change_trip(make_change: pure fn(edit Trip)) {
  before = copy @saved.value
  @saved.change(it => make_change(edit it))
  if @saved.value != before { @history.record(before) }
}

pub fn step_back() {
  var value = copy @saved.value
  if @history.undo(edit value) { @saved.set(value) }
}

pub fn step_forward() {
  var value = copy @saved.value
  if @history.redo(edit value) { @saved.set(value) }
}

pub fn set_traveler(traveler: Traveler) { change_trip(it => it.traveler = traveler) }

pub fn put_card(card: Card, before: CardId? = none) {
  change_trip(it => it.put(card, before: before))
}

pub fn remove_card(id: CardId) { change_trip(it => it.remove(id)) }

pub fn move_card(id: CardId, day: DayIndex, before: CardId?) {
  change_trip(it => it.move(id, day, before))
}

pub fn today() -> Date { locale.local_date(Clock.now()) else time.date(Clock.now()) }

pub fn mark_as_asked(ids: [CardId]) {
  asked_on = today()
  change_trip(it => {
    for id in ids {
      if it.card(id) is some(card) { it.put(Card { ..card, asked_on }) }
    }
  })
}
