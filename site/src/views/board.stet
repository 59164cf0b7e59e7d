// The cards in a column for each stage. A card can be dragged only as far as its facts allow.
import extra/sortable
import widgets/dialog
import widgets/toasts
import ../rules/card { CardId }
import ../rules/part { Part, Stage }
import ../rules/weakest { weakest_in_part }
import ../store
import ./part_card { PartCard }
import ./wording { headline, terms_text }

table meaning(stage: Stage) -> Str {
  :suggested => "Only their word so far"
  :asked     => "Waiting for figures"
  :measured  => "Every figure is in"
  :confirmed => "It fits, and the date is agreed"
}

pub view Board() {
  live lists = Stage.all.map(stage => store.parts.filter(part => part.stage() == stage))
  live board = sortable.board(
    @lists,
    part => part.card.id,
    part => part.card.title,
    on.move: move_card(value.id, Stage.all[value.to.list]),
  )

  <div class="board">
    for index, stage in Stage.all key stage {
      <section class="lane" id="lane-{stage.name}">
        <header>
          <h2>{stage.label} <span class="lane-count">"{@lists[index].size}"</span></h2>
          <small>{meaning(stage)}</small>
        </header>
        <sortable.Column board={@board} index={index} label={stage.label}>
          view row(part) {
            <span class="eyebrow">"Day {part.card.day + 1}"</span>
            <PartCard part={part}><BackupCount id={part.card.id}/></PartCard>
          }
        </sortable.Column>
      </section>
    }
  </div>
}

view BackupCount(id: CardId) {
  live count = store.trip.backups.count(backup => backup.of == id)

  if @count > 0 {
    <small class="backup-count muted">{@count.with_noun("backup", "backups")}</small>
  }
}

action move_card(id: CardId, stage: Stage) {
  skip if running

  part = store.trip.part(store.trip.card(id) else return)
  if part.stage() == stage { return }
  moved = part.moved_to(stage, store.today()) else {
    toasts.show(refusal(part, stage), kind: :warning, duration: 8s)
    return
  }

  if stage == :confirmed {
    detail = "{part.card.title}: {terms_text(part.terms)}."
    has_agreed = await dialog.confirm(
      "Has the supplier confirmed this?",
      detail: detail,
      accept: "They have",
      decline: "Not yet",
    )

    // Another tab may have changed the card while the question was open.
    if not has_agreed or store.trip.card(id) != part.card { return }
  }

  store.put_card(moved)
}

fn refusal(part: Part, stage: Stage) -> Text {
  if Int(stage) < Int(part.stage()) {
    return "{part.card.title} already has figures. Open it and erase them to move it back."
  }

  "{part.card.title} can't be {stage.name} yet. {headline(weakest_in_part(part), store.system)}."
}
