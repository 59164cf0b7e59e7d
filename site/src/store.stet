// What the browser keeps. Other files can change it only through the functions here.
import locale
import storage
import time { Date }
import extra/undo
import ./editor
import ./rules/card { Card, CardId, DayIndex }
import ./rules/day { days_of }
import ./rules/draft { Draft }
import ./rules/questions
import ./rules/save { Role, save_draft }
import ./rules/shelf { Shelf }
import ./rules/traveler { Traveler }
import ./rules/trip { Details, StartDate, Trip }
import ./rules/units { Figure, System }
import ./sample { sample_trip }

live saved =
  storage.slot("trips", Shelf { open: sample_trip() }, on.outside_change: follow_other_tab())

live saved_system = storage.slot("units", System.metric)
var history = undo.History<Shelf>.new(max_steps: 100)

pub live trip = @saved.value.open
pub live other_trips = @saved.value.others
pub live is_first_visit = @saved.found is none
pub live is_unreadable = @saved.is_unreadable
pub live parts = @trip.parts()
pub live parts_and_backups = @trip.with_backups(@parts)
pub live inquiries = questions.inquiries(@parts_and_backups)
pub live days = days_of(@trip)
pub live confirmed_days = @days.count(day => day.is_confirmed())
pub live system = @saved_system.value
pub live can_undo = @history.can_undo()
pub live can_redo = @history.can_redo()

pub fn set_system(system: System) { @saved_system.set(system) }

// An old step or an old draft would erase what the other tab has just done.
fn follow_other_tab() {
  @history.clear()
  editor.interrupt()
}

fn change_trip(make_change: pure fn(edit Trip)) { change_shelf(it => make_change(edit it.open)) }

fn change_shelf(make_change: pure fn(edit Shelf)) {
  before = copy @saved.value
  @saved.change(it => make_change(edit it))
  if @saved.value != before { @history.record(before) }
}

pub fn step_back() {
  var value = copy @saved.value
  if @history.undo(edit value) { @saved.set(value) }
}

pub fn step_forward() {
  var value = copy @saved.value
  if @history.redo(edit value) { @saved.set(value) }
}

pub fn set_traveler(traveler: Traveler) { change_trip(it => it = it.with_traveler(traveler)) }

pub fn put_card(card: Card) { change_trip(it => it.put(card)) }

pub fn save_card(draft: Draft, role: Role) { change_trip(it => save_draft(edit it, draft, role)) }

pub fn use_backup(id: CardId) { change_trip(it => it = it.switched_to_backup(id)) }

pub fn remove_card(id: CardId) { change_trip(it => it.remove(id)) }

pub fn move_card(id: CardId, day: DayIndex, before: CardId?) {
  change_trip(it => it.move(id, day, before))
}

pub fn today() -> Date { locale.local_date(Clock.now()) else time.date(Clock.now()) }

pub fn mark_as_asked(ids: [CardId]) {
  asked_on = today()
  change_trip(it => {
    for id in ids { it.mark_as_asked(id, asked_on) }
  })
}

pub fn set_details(details: Details) { change_trip(it => it.details = details) }

pub fn blank_details(title: Str) -> Details {
  start = StartDate.of(today()) else @trip.details.start
  Details { title, start, planned_days: 3, agent: @trip.details.agent }
}

// The clearance is the only figure that's suggested, since it's a preference and not a fact.
pub fn blank_trip(details: Details) -> Trip {
  clearance = if @system == :metric { Figure.whole(5, :cm) } else { Figure.whole(2, :inch) }
  Trip(details, Traveler { clearance })
}

pub fn add_trip(trip: Trip) { change_shelf(it => it.add(trip)) }

pub fn go_to_trip(position: Size) { change_shelf(it => it.go_to(position)) }

pub fn delete_trip() {
  blank = blank_trip(blank_details("Untitled trip"))
  change_shelf(it => it.delete_open(blank))
}
