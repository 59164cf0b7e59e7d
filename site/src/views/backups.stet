// A card's backups, as they're listed under it in its day.
import widgets/toasts
import ../editor
import ../rules/part { Part }
import ../rules/weakest { weakest_in_part }
import ../store
import ./wording { full_title, headline, terms_text, tone }

pub view Backups(in_use: Part) {
  live backups = store.trip.backups_of(in_use)

  if @backups.is_empty() { return }
  <div class="backups">
    for part in @backups key part.card.id { <BackupRow part={part}/> }
  </div>
}

view BackupRow(part: Part) {
  live risk = weakest_in_part(part)

  <article class="backup {tone(@risk.severity())}">
    <p class="backup-name">
      <span class="eyebrow">"Backup"</span>
      <button
        class="plain open-card"
        aria-label={full_title(part)}
        on.click={editor.edit_card(part)}
      >
        {part.card.title}
      </button>
      <small class="muted">{part.card.supplier}</small>
    </p>
    <small class="backup-stage muted">{part.stage().label}</small>
    <p class="backup-risk">{headline(@risk, store.system)}</p>
    <UseButton
      part={part}
      day={part.card.day}
      class="link"
      aria-label="Use this one: {full_title(part)}"
    />
    if part.to_cancel() is some(terms) {
      <p class="to-cancel tone-open">"Still to be canceled: {terms_text(terms)}"</p>
    }
  </article>
}

// The button goes when it's pressed, so the focus passes to the day that it's shown in.
pub view UseButton(part: Part, day: Int, ...button) {
  fn use() {
    toasts.show("Switched to {part.card.title}.")
    store.use_backup(part.card.id)
    Window.focus("day-{day + 1}")
  }

  <button on.click={use()} ...>"Use this one"</button>
}
