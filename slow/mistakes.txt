# Each mistake has its file and its check, then the right code and the wrong.

# These were worked out from the tests that were added after the first planting.

src/views/board.stet, caught by dragging.tests
- if not has_agreed or store.trip.card(id) != part.card { return }
+ if not has_agreed { return }

src/rules/part.stet, caught by dragging.tests
- :measured => moved.card.agreed = none
+ :measured => moved.card.asked_on = none

src/views/figures.stet, caught by figures.tests
- :misfit(_) => :misfit
+ :misfit(_) => :fits

src/views/inquiries.stet, caught by questions.tests
- part.card.asked_on).max()
+ part.card.asked_on).min()

src/views/letter.stet, caught by questions.tests
- :dates if part.has_lapsed() =>
+ :dates if part.is_agreed() =>

src/views/letter.stet, caught by questions.tests
- if not trip.details.agent.is_blank()
+ if trip.details.agent.is_blank()

src/views/traveler_panel.stet, caught by traveler.tests
- {shown(@traveler.chair_width, :width)} chair
+ {shown(@traveler.chair_width, :step)} chair

src/rules/shelf.stet, caught by trips.tests
- { blank } else { @others.remove(0) }
+ { blank } else { _ = @others.remove(0); blank }

# These are in the views and handlers.

src/app.stet, caught by undo.tests
- :redo => store.step_forward()
+ :redo => store.step_back()

src/rules/trip/editing.stet, caught by questions.tests
- @put(@part(card).asked(today))
+ @put(Card { ..card, asked_on: today, agreed: @terms(card) })

src/store.stet, caught by questions.tests
- locale.local_date(Clock.now()) else time.date(Clock.now())
+ time.date(Clock.now())

src/store.stet, caught by trips.tests
- Figure.whole(2, :inch)
+ Figure.whole(2, :cm)

src/store.stet, caught by dragging.tests
- it.move(id, day, before)
+ it.move(id, day, none)

src/store.stet, caught by trips.tests
- it.go_to(position)
+ it.go_to(min(position, 0))

src/views/trip_menu.stet, caught by trips.tests
- if is_sure and store.trip == doomed
+ if is_sure

src/views/trip_menu.stet, caught by trips.tests
- if is_sure and store.trip == doomed
+ if is_sure or store.trip == doomed

src/views/days.stet, caught by days.tests
- if link.visit == :planned { some(link.part.card.id) } else { none }
+ some(link.part.card.id)

src/views/days.stet, caught by days.tests
- if link.part.stage() != :confirmed { <em>
+ if link.part.has_misfit() { <em>

src/views/days.stet, caught by days.tests
- words="Back to"
+ words="Wake up in"

src/views/days.stet, caught by days.tests
- class="bed {tone(weakest_in_part(link.part).severity())}"
+ class="bed {tone(some(:sound))}"

src/views/days.stet, caught by days.tests
- <span class="verdict {tone(@severity)}">
+ <span class="verdict {tone(some(:sound))}">

src/views/day_index.stet, caught by days.tests
- {short_date(day.date)}
+ {short_date(store.trip.details.start)}

src/views/part_card.stet, caught by days.tests
- class.reached={Int(stage) <= Int(part.stage())}
+ class.reached={Int(stage) <= Int(part.stage()) + 1}

src/views/part_card.stet, caught by days.tests
- {part.card.supplier}</small>
+ {part.card.claimed}</small>

src/views/part_card.stet, caught by days.tests
- data-tip={headline(measurement, store.system)}
+ data-tip={headline(@risk, store.system)}

src/views/drawings.stet, caught by weakest_link.tests
- {caption(door, :width)}
+ {caption(door, :step)}

src/views/drawings.stet, caught by weakest_link.tests
- {caption(step, :step)}
+ {caption(step, :width)}

src/views/drawings.stet, caught by weakest_link.tests
- write_own(tolerance, :step, store.system)
+ write_own(tolerance, :width, store.system)

src/views/drawings.stet, caught by weakest_link.tests
- class.unknown={door is none}
+ class.unknown={false}

src/views/figures.stet, caught by figures.tests
- :unknown   => :unknown
+ :unknown   => :fits

src/views/figures.stet, caught by figures.tests
- rows_of(part, store.system)
+ rows_of(part, :metric)

src/views/inquiries.stet, caught by questions.tests
- if inquiry.parts.all(part => part.card.asked_on is not none)
+ if inquiry.parts.any(part => part.card.asked_on is not none)

src/views/inquiries.stet, caught by questions.tests
- <p class="letter">{@text}</p>
+ <p class="letter">{subject(inquiry)}</p>

src/views/inquiries.stet, caught by questions.tests
- for part in inquiry.parts key
+ for part in inquiry.parts[..1] key

src/views/letter.stet, caught by questions.tests
- for part in inquiry.parts {
+ for part in inquiry.parts[..1] {

src/views/letter.stet, caught by questions.tests
- :step => "What is the measured height
+ :step => "What is the measured clear width

src/views/letter.stet, caught by questions.tests
- "Hello,"
+ "Hello from {trip.traveler.name},"

src/views/wording.stet, caught by figures.tests
- write_measured(figure, finding.spot.gauge(), system)
+ write_measured(figure, :width, system)

src/views/wording.stet, caught by days.tests
- some(:not_agreed) => "tone-near"
+ some(:not_agreed) => "tone-good"

src/views/weakest_link.stet, caught by weakest_link.tests
- need_text(part.traveler, finding.spot.gauge(), store.system)
+ need_text(part.traveler, finding.spot.gauge(), :metric)

src/views/weakest_link.stet, caught by days.tests
- class="weakest {tone(risk.severity())}"
+ class="weakest {tone(some(:sound))}"

src/views/traveler_panel.stet, caught by traveler.tests
- write_own(figure else return "?", gauge, store.system)
+ write_own(figure else Figure.whole(0, :kg), gauge, store.system)

src/views/workspace.stet, caught by trips.tests
- store.trip.date_of(store.days.size - 1)
+ store.trip.date_of(store.trip.details.planned_days - 1)

src/rules/save.stet, caught by cards.tests
- as_planned(trip, draft.card(), before)
+ if trip.card(draft.original.id) is none { as_planned(trip, draft.card(), before) } else { trip.part(draft.card()) }

src/forms/card_form.stet, caught by cards.tests
- has_changes={@part.card != original or not @new_spot.label.is_blank()}
+ has_changes={@part.card.title != original.title}

src/forms/card_form.stet, caught by cards.tests
- if part.has_lapsed() {
+ if part.has_lapsed() and part.has_misfit() {

src/forms/figure_field.stet, caught by cards.tests
- usual_unit(store.system, dimension)
+ usual_unit(:metric, dimension)

src/rules/vehicle.stet, caught by cards.tests
- if card.is_place() or card.figures.any(
+ if card.figures.any(

src/rules/vehicle.stet, caught by cards.tests
- and not ride.is_place()
+ and ride.id >= 0

src/rules/vehicle.stet, caught by cards.tests
- and not ride.supplier.is_empty()
+ and ride.id >= 0

src/rules/vehicle.stet, caught by cards.tests
- and is_same_supplier(ride.supplier, supplier)
+ and is_same_supplier(supplier, supplier)

src/forms/measurements.stet, caught by cards.tests
- {need_text(part.traveler, @spot.gauge(), store.system)}
+ {need_text(part.traveler, :width, store.system)}

src/forms/measurements.stet, caught by cards.tests
- tone(Risk.measurement(part, finding).severity())
+ tone(Risk.measurement(part, part.findings()[0]).severity())

src/forms/measurements.stet, caught by cards.tests
- <option value="load">"Weight limit"</option>
+ <option value="step">"Weight limit"</option>

src/forms/traveler_form.stet, caught by traveler.tests
- on.change={@draft.clearance = as_width(value)}
+ on.change={@draft.chair_width = as_width(value)}

src/forms/traveler_form.stet, caught by traveler.tests
- Height.of(try figure)
+ Height.of(try as_width(figure))

src/forms/traveler_form.stet, caught by traveler.tests
- {@outcome.confirmed_days} of
+ {min(@outcome.confirmed_days, store.confirmed_days)} of

src/forms/trip_form.stet, caught by trips.tests
- var agent = original.agent
+ var agent = ""

src/forms/trip_form.stet, caught by trips.tests
- var days: DayCount? = original.planned_days
+ var days: DayCount? = 1

src/forms/trip_form.stet, caught by trips.tests
- has_changes={@details != original}
+ has_changes={false}

src/rules/draft.stet, caught by cards.tests
- for spot in other.extra_spots {
+ for spot in other.extra_spots[..0] {

# These would spoil a printout.

styles/frame.css, caught by print.py
- .app .sortable-row { break-inside: avoid }
+ .app .sortable-row { break-inside: avoid; content-visibility: hidden }

styles/frame.css, caught by print.py
- .inquiry { break-before: page }
+ .inquiry { break-before: page; max-height: 90vh; overflow: hidden }

src/views/figures.stet, caught by print.py
- @is_printing = true
+ @is_printing = false

# These are in the rules, where a claim has to be refused.

src/rules/trip/terms.stet, caught by the proof of Trip.terms
- last_date: @date_of(card.last_day())
+ last_date: @date_of(card.day)

src/rules/trip/stops.stet, caught by the proof of Trip.ends
- stops.get(position + 1)?.card)
+ stops.last()?.card)

src/rules/trip/stops.stet, caught by the proof of Trip.stops
- card.is_bed_for(day) and card.id != last_id
+ card.is_bed_for(day) and card.day < day and card.id != last_id

src/rules/fit.stet, caught by the proof of Verdict.text
- write_rounded(spare, unit, :down)
+ write_rounded(spare, unit, :up)

src/rules/fit.stet, caught by the proof of write_need
- gauge.dimension), own_rounding(gauge))
+ gauge.dimension), measured_rounding(gauge))

src/rules/draft.stet, caught by the proof of Draft.enter
- if @replaces_supplier() { :newcomer } else { :whoever }
+ :whoever

src/rules/draft.stet, caught by the proof of Draft.copy_figures
- @entries.push(Entry { answer: :no_lift(other.has_no_lift), owner })
+ @entries.push(Entry { answer: :no_lift(other.has_no_lift), owner: :whoever })

src/rules/draft.stet, caught by the proof of Draft.change_unit
- owner: :only(unicode.name_key(@original.supplier))
+ owner: :whoever

src/rules/questions.stet, caught by the proof of one_recipient_a_supplier
- :unnamed(card.id)
+ :unnamed(0)

src/rules/recheck.stet, caught by the proof of recheck
- days_of(tried)
+ days_of(trip)

# These were real bugs.

src/rules/draft.stet, caught by suppliers.tests
- :newcomer => @has_lost_name()
+ :newcomer => @replaces_supplier()

src/forms/figure_field.stet, caught by suppliers.tests
- on.change={if @typed is not none { send() }}
+ on.change={send()}

src/views/figures.stet, caught by figures.tests
- also_shows: ["margin"]
+ also_shows: []

src/rules/trip/editing.stet, caught by the proof of Trip.put
- other.id == before and other.day == card.day
+ other.id == before

# These would confirm a changed plan on answers about the old one.

src/rules/part.stet, caught by the proof of Part.figure
- and @card.measured_for != @route { return none }
+ and @card.measured_for.from != @route.from { return none }

src/rules/card.stet, caught by the proof of figure_is_for_one_route
- supplier_number: @numbering.number }
+ supplier_number: 0 }

src/rules/draft.stet, caught by the proof of Draft.change_unit
- and entry.owner is not :only(_)
+ and entry.owner is not :newcomer

src/rules/draft.stet, caught by routes.tests
-       @original.numbering.replaced(@original.supplier, @supplier)
+       @original.numbering.replaced(@original.supplier, "")

src/rules/vehicle.stet, caught by cards.tests
- ride.figures.any((spot, _) => spot.is_on_vehicle())
+ not ride.figures.is_empty()

src/rules/trip/versions.stet, caught by old_trips.tests
- trip.measured_as_planned()
+ trip

src/rules/trip/versions.stet, caught by old_trips.tests
- if end.name == card.title { "" } else { end.name }
+ card.supplier

src/rules/card.stet, caught by the proof of Trip.terms
-     supplier: @supplier,
+     supplier: "",

src/rules/trip/editing.stet, caught by confirmations.tests
- @put(@part(card).asked(today))
+ @put(Card { ..card, asked_on: today })

src/rules/save.stet, caught by confirmations.tests
- opened.has_lapsed()
+ false

src/forms/trip_file.stet, caught by trips.tests
- if @refused.is_empty() { editor.close() }
+ if not @added.is_empty() { editor.close() }

# These would lose a backup's answers, or confirm a booking that was canceled.

src/rules/backup.stet, caught by the proof of each_keeps_its_own
- has_no_lift: @has_no_lift,
+ has_no_lift: in_use.has_no_lift,

src/rules/trip/backups.stet, caught by the proof of Trip.switched_to_backup
- { Backup(card, id) }
+ { Backup(Card { ..card, agreed: none }, id) }

src/rules/part.stet, caught by the proof of Part.asked
- if @is_backup() { card.agreed = none }
+ if @is_backup() { card.withdraw_yes() }

src/rules/part.stet, caught by rules/switching.tests
- if @is_backup() { @card.agreed } else { none }
+ if @card.agreed?.is_withdrawn == false and @is_backup() { @card.agreed } else { none }

src/rules/save.stet, caught by canceling.tests
- settle_yes(draft, settle_figures(draft, edited), opened.has_lapsed())
+ if edited.is_backup() { settle_figures(draft, edited) } else { settle_yes(draft, settle_figures(draft, edited), opened.has_lapsed()) }

src/views/letter.stet, caught by canceling.tests
- part.to_cancel() else part.terms
+ part.terms

src/forms/card_form.stet, caught by canceling.tests
- if not is_sure or store.trip != seen { return }
+ if not is_sure and store.trip == seen { return }

src/rules/save.stet, caught by backups.tests
- part.is_backup() and part.card.supplier.is_empty()
+ part.is_backup() and part.card.title.is_empty()

src/views/part_card.stet, caught by backup_letters.tests
- {full_title(part)}" on.click={editor.edit_card(part)}>
+ {full_title(part)}" on.click={editor.edit_card(part)}>{full_title(part)}

styles/frame.css, caught by print.py
- .app .days { display: block }
+ .app .days { display: grid }

# These would misread a quarter, or round a figure that was typed.

src/rules/amount.stet, caught by the proof of write_quarters
- 3    => "¾"
+ 3    => "½"

src/rules/amount.stet, caught by the proof of read_quarters
- for quarters in 1..=3 {
+ for quarters in 1..3 {

src/rules/units.stet, caught by numbers.tests
- if 0 < quarters < 4 { sign }
+ if 0 < quarters < 2 { sign }

src/rules/fit.stet, caught by the proof of write_need
- if gauge == :step { return write_own(
+ if gauge == :step and system == :metric { return write_own(

src/views/drawings.stet, caught by numbers.tests
- weight={body}
+ weight={chair}

src/views/drawings.stet, caught by numbers.tests
- write_own(weight, :load, store.system)
+ write_measured(weight, :load, store.system)

# These would misdirect a correction, drop a booking unannounced, or let two rooms share a name.

src/rules/vehicle.stet, caught by which_rides.tests
- and not ride.supplier.is_empty()
+ and ride.id >= 0

src/rules/vehicle.stet, caught by corrections.tests
- figure.ticks()
+ figure.amount.parts

src/rules/draft.stet, caught by corrections.tests
- pub corrects_others: Bool = false
+ pub corrects_others: Bool = true

src/forms/card_form.stet, caught by the proof of site/src/app.stet
- if not bookings.is_empty() {
+ if bookings.size > 1 {

src/rules/save.stet, caught by twin_titles.tests
- unicode.name_key(other.title) == unicode.name_key(card.title)
+ unicode.trim(other.title) == unicode.trim(card.title)
