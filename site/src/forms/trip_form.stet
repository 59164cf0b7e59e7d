// Starts a trip, or changes its name and dates.
import time { Date }
import ../editor
import ../rules/trip { DayCount, Details, StartDate }
import ../store
import ./form_dialog { FormDialog }

pub view NewTripForm() {
  fn create(details: Details) {
    store.add_trip(store.blank_trip(details))
    editor.open(:traveler)
  }

  var blank = store.blank_details("")

  <DetailsForm
    title="New trip"
    save_label="Next: the traveler"
    original={@blank}
    on.save={create(value)}
  />
}

pub view TripForm() {
  fn save(details: Details) {
    store.set_details(details)
    editor.close()
  }

  <DetailsForm
    key="trip"
    title="Trip details"
    original={store.trip.details}
    agreed_cards={store.parts.count(part => part.is_agreed())}
    on.save={save(value)}
  />
}

view DetailsForm(
  title: Str,
  original: Details,
  on.save: Details,
  save_label: Str = "Save",
  agreed_cards: Int = 0,
) {
  var name = original.title
  var agent = original.agent
  var start: Date? = original.start
  var days: DayCount? = original.planned_days

  live details = if @start is some(date)
      and StartDate.of(date) is some(first)
      and @days is some(planned_days) {
    some(Details { title: @name.trim(), start: first, planned_days, agent: @agent.trim() })
  } else {
    none
  }

  <FormDialog
    title={title}
    save_label={save_label}
    has_changes={@details != original}
    on.save={if @details is some(details) { on.save(details) }}
  >
    <label>"Trip's name" <input required pattern={`.*\S.*`} value={edit @name}/></label>
    <div class="field-row">
      <label>
        "First day"
        <input required type="date" min="2000-01-01" max="2999-12-31" value={edit @start}/>
      </label>
      <label>
        "Number of days"
        <input required inputmode="numeric" aria-label="Number of days" value={edit @days}/>
        <small>"It always runs at least to its last card."</small>
      </label>
    </div>
    if agreed_cards > 0 and @start != original.start {
      <p class="notice tone-open" role="status">
        "On new dates, {agreed_cards.with_noun("card", "cards")} will have to be confirmed again."
      </p>
    }
    <label>"Sign letters as" <input placeholder="Your name and agency" value={edit @agent}/></label>
  </FormDialog>
}
