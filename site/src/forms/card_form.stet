// Makes or changes a card or a backup, and shows its stage as the supplier's answers are typed.
import text_search
import widgets/combobox
import widgets/dialog
import widgets/toasts
import ../editor
import ../rules/card { Booking, Card }
import ../rules/draft { Draft }
import ../rules/part { Part, Stage }
import ../rules/save { Role, has_twin, lacks_supplier, preview }
import ../rules/spots { ExtraSpot }
import ../rules/weakest { weakest_in_part }
import ../store
import ../views/wording { new_title, short_date, terms_text, tone }
import ./form_dialog { FormDialog }
import ./measurements { Measurements }

pub view CardForm(original: Card, role: Role) {
  var draft = Draft(original)
  var new_spot = ExtraSpot { label: "", gauge: :width }

  live part = preview(store.trip, @draft, role)
  live is_twin = has_twin(store.trip, @part)
  live is_new = store.trip.card(original.id) is none and store.trip.backup(original.id) is none

  fn save() {
    if @is_twin { return Window.focus("card-title") }
    @draft.add_spot(@new_spot)

    // The field's own check misses a few kinds of white space.
    if lacks_supplier(@part) { return }
    store.save_card(@draft, role)
    editor.close()
  }

  action delete() {
    skip if running

    bookings = store.trip.bookings_lost_with(original.id)
    if not bookings.is_empty() {
      seen = copy store.trip
      is_sure = await dialog.confirm(
        "Delete {original.title}?",
        detail: bookings.map(booking_warning).join(" "),
        accept: "Delete anyway",
        decline: "Keep it",
        is_destructive: true,
      )

      // Another tab may have changed the trip while the question was showing.
      if not is_sure or store.trip != seen { return }
    }

    toasts.show("Deleted {original.title}. Undo brings it back.")
    store.remove_card(original.id)
    editor.close()
  }

  <FormDialog
    title={if @is_new { new_title(original.kind, role) } else { original.title }}
    has_changes={@part.card != original or not @new_spot.label.is_blank()}
    on.save={save()}
  >
    <Progress part={@part}/>
    <Description draft={edit @draft} part={@part} is_twin={@is_twin}/>
    <Measurements draft={edit @draft} new_spot={edit @new_spot} part={@part}/>
    <Agreement draft={edit @draft} part={@part}/>
    view other_buttons() {
      // Under the supplier's box, its list would cover this. A backup's is in `Cancellation`.
      if not @part.is_backup() and @draft.dropped_booking() is some(booking) {
        <p class="notice tone-bad" role="alert">{booking_warning(booking)}</p>
      }
      if not @is_new {
        <button type="button" class="ghost danger" on.click={delete()}>"Delete"</button>
      }
    }
  </FormDialog>
}

fn booking_warning(booking: Booking) -> Text {
  supplier: Text = if booking.supplier.is_empty() { "Its supplier" } else { booking.supplier }
  booked = "{booking.title} for {terms_text(booking.terms)}"
  "{supplier} may still hold the booking of {booked}, which is still to be canceled."
}

view Progress(part: Part) {
  <ol class="progress {tone(weakest_in_part(part).severity())}" aria-label="Stage">
    for stage in Stage.all {
      <li class.reached={Int(stage) <= Int(part.stage())} aria-current={stage == part.stage()}>
        {stage.label}
      </li>
    }
  </ol>
}

view Description(edit draft: Draft, part: Part, is_twin: Bool) {
  live suppliers = store.trip.suppliers()
    .filter(name => name != @draft.supplier and text_search.contains(name, @draft.supplier))

  <div class="field-row">
    <label>
      "Title"
      <input
        id="card-title"
        required
        pattern={`.*\S.*`}
        aria-invalid={is_twin}
        value={edit @draft.title}
      />
    </label>
    <label>
      "Supplier"
      <combobox.Combobox
        aria-label="Supplier"
        required={part.is_backup()}
        pattern={if part.is_backup() { `.*\S.*` } else { none }}
        text={@draft.supplier}
        options={@suppliers}
        no_options=""
        on.input={@draft.supplier = value}
        on.pick={@draft.supplier = value}
      >
        view row(name) { {name} }
      </combobox.Combobox>
    </label>
    if is_twin {
      <p class="notice tone-bad" role="alert">
        "Among this card and its backups, another from {part.card.supplier} has this title. "
        "The title has to tell them apart."
      </p>
    }
    <SupplierChange draft={edit @draft}/>
  </div>
  <div class="field-row">
    if not part.is_backup() { <Timing draft={edit @draft}/> }
    <label>
      "What they claim"
      <input
        placeholder="Noted, but never counted"
        value={part.card.claimed}
        on.input={@draft.enter(:claimed(value))}
      />
    </label>
  </div>
}

view Timing(edit draft: Draft) {
  <label>
    "Day"
    <select value={edit @draft.day}>
      for day in store.days {
        <option value="{day.index}">"Day {day.index + 1} · {short_date(day.date)}"</option>
      }
    </select>
  </label>
  if @draft.original.kind == :room {
    <label class="short-field">
      "Nights" <input required inputmode="numeric" value={edit @draft.nights}/>
    </label>
  }
}

view SupplierChange(edit draft: Draft) {
  if not @draft.replaces_supplier() and not @draft.is_renamed() { return }

  <div class="notice {if @draft.replaces_supplier() { "tone-open" } else { "tone-near" }}">
    <p role="status">
      if @draft.replaces_supplier() {
        "Saving drops the answers from {@draft.original.supplier}. What you enter now is kept."
      } else {
        "Saving keeps the answers from {@draft.original.supplier}, but not an earlier confirmation."
      }
    </p>
    if @draft.could_be_renamed() {
      <label>
        <input
          type="checkbox"
          checked={@draft.is_renamed()}
          on.change={@draft.renamed_to = if checked { @draft.supplier } else { none }}
        />
        "It's the same supplier, renamed"
      </label>
    }
  </div>
}

view Agreement(edit draft: Draft, part: Part) {
  <section class="agreement">
    <h3>"Dates"</h3>
    <label class="asked-on">
      "Asked on"
      <input type="date" value={part.card.asked_on} on.input={@draft.enter(:asked_on(value))}/>
    </label>
    if part.is_backup() {
      <small class="muted">
        "This is a backup for {terms_text(part.terms)}. It can't be confirmed until it's in use."
      </small>
      <Cancellation draft={@draft} part={part}/>
    } else {
      <Confirmation draft={edit @draft} part={part}/>
    }
  </section>
}

// Says what Save will do about a booking that the backup's supplier may still hold.
view Cancellation(draft: Draft, part: Part) {
  agreed = terms_text(draft.original.agreed else return)

  <small class="warning" role="status">
    if part.to_cancel() is not none {
      "Their booking for {agreed} is still to be canceled. Enter the date once you've asked them."
    } else if draft.dropped_booking() is some(booking) {
      "Saving drops the request to cancel {agreed}, so write to {booking.supplier} first."
    } else {
      "Saving records that you've asked them to cancel {agreed}."
    }
  </small>
}

view Confirmation(edit draft: Draft, part: Part) {
  <label>
    <input
      id="agreed"
      type="checkbox"
      checked={part.is_agreed()}
      on.change={@draft.enter(:agreed(if checked { part.terms } else { none }))}
    />
    "The supplier has confirmed {terms_text(part.terms)}"
  </label>
  if part.has_lapsed() {
    <small class="warning">
      "The date, route or supplier has changed since this was confirmed."
    </small>
  } else if part.is_agreed() and not part.fits() {
    <small class="warning">"The card still isn't confirmed until every measurement fits."</small>
  }
}
